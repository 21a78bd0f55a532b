// A sawtooth chart of the brushed span.
import ../charts/axis
import ../charts/sawtooth { Sawtooth }
import ../dashboard
import ../rules/period { Span }

// `peak` is the largest loss that has to fit.
pub view Plot(label: Str, shape: Sawtooth, target: Int, peak: Int) {
  live span = dashboard.span
  live top = max(F64(peak) * 1.08, F64(target) * 1.4)

  <div class="plot">
    <svg
      role="img"
      aria-label={label}
      viewBox="{@span.from} {-@top} {@span.length()} {@top}"
      preserveAspectRatio="none"
    >
      for tick in axis.ticks(@span) {
        <line class="grid" x1={tick.minute} x2={tick.minute} y1="0" y2={-@top}/>
      }
      <Teeth shape={shape}/>
      <line class="target" x1={@span.from} x2={@span.to} y1={-target} y2={-target}/>
    </svg>
  </div>
}

pub view Teeth(shape: Sawtooth) {
  <path class="outline" d={shape.outline}/>
  for excess in shape.excesses {
    <path class="excess via-{excess.link.name}" d={excess.path}/>
  }
}

pub view Axis(span: Span) {
  <div class="axis" aria-hidden="true">
    for tick in axis.ticks(span) {
      <span class.midnight={tick.is_midnight} style.left="{axis.percent(span, tick.minute)}%">
        {tick.label}
      </span>
    }
  </div>
}
