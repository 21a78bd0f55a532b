// A sawtooth chart of the brushed span.
import ../charts/axis
import ../charts/sawtooth { Sawtooth }
import ../dashboard
import ../failure
import ../pointer { Chart }
import ../rules/clock
import ../rules/period { Span }

// `peak` is the largest loss that has to fit, and `loss` is the one at the moment of failure.
// `planned` is the outline with a plan, which is never higher.
pub view Plot(
  chart: Chart,
  label: Str,
  shape: Sawtooth,
  target: Int,
  peak: Int,
  loss: Int,
  planned: Text? = none,
) {
  live span = dashboard.span
  live top = max(F64(peak) * 1.08, F64(target) * 1.4)

  <div
    class="plot"
    on.pointerdown={pointer.press(chart, event)}
    on.pointermove={pointer.move(chart, event)}
    on.pointerleave={pointer.leave(chart)}
    on.pointerup={pointer.release(event)}
    on.pointercancel={pointer.cancel_drag()}
  >
    <svg
      role="img"
      aria-label={label}
      viewBox="{@span.from} {-@top} {@span.length()} {@top}"
      preserveAspectRatio="none"
    >
      for tick in axis.ticks(@span) {
        <line class="grid" x1={tick.minute} x2={tick.minute} y1="0" y2={-@top}/>
      }
      <Outline shape={shape}/>
      <Excesses shape={shape}/>
      if planned is some(outline) {
        <path class="planned" class.dense={@span.length() > 2 * clock.day} d={outline}/>
      }
      <TargetLine span={@span} height={target}/>
    </svg>
    for gap in dashboard.filter.period.gaps() key gap.1 {
      <Band class="skipped" span={@span} from={gap.0} to={gap.1}/>
    }
    <div class="cursor" style.left="{axis.percent(@span, failure.minute)}%">
      <span style.bottom="{F64(loss) * 100.0 / @top}%"></span>
    </div>
    if pointer.marquee is some(marquee) {
      <Band class="marquee" span={@span} from={marquee.from} to={marquee.to}/>
    }
  </div>
}

pub view Outline(shape: Sawtooth) { <path class="outline" d={shape.outline}/> }

pub view Excesses(shape: Sawtooth) {
  for excess in shape.excesses {
    <path class="excess via-{excess.link.name}" d={excess.path}/>
  }
}

pub view TargetLine(span: Span, height: Int) {
  <line class="target" x1={span.from} x2={span.to} y1={-height} y2={-height}/>
}

// A box over some minutes of a chart that shows `span`.
pub view Band(span: Span, from: Int, to: Int, ...div) {
  live left = axis.percent(span, max(from, span.from))
  live right = axis.percent(span, min(to, span.to))

  <div class="band" style.left="{@left}%" style.width="{@right - @left}%" ...></div>
}

pub view Axis(span: Span) {
  <div class="axis" aria-hidden="true">
    for tick in axis.ticks(span) {
      <span class.midnight={tick.is_midnight} style.left="{axis.percent(span, tick.minute)}%">
        {tick.label}
      </span>
    }
  </div>
}
