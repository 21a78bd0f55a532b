// Ways to move the brush without dragging it.
import icons { Icon }
import widgets/range_slider { Range }
import ../charts/brush
import ../commands { Action }
import ../dashboard
import ../rules/clock
import ../rules/period { Span, shortest_span, whole_week }

pub view Toolbar() {
  live span = dashboard.span

  <div class="tools">
    <Tool does={:earlier} disabled={@span.from == 0}><Icon name={icons.chevron_left}/></Tool>
    <Tool does={:later} disabled={@span.to == clock.week}><Icon name={icons.chevron_right}/></Tool>
    <Tool does={:zoom_in} disabled={@span.length() == shortest_span}>
      <Icon name={icons.zoom_in}/>
    </Tool>
    <Tool does={:zoom_out} disabled={@span == whole_week}><Icon name={icons.zoom_out}/></Tool>
    <Tool does={:whole_week} disabled={@span == whole_week}>"Whole week"</Tool>
  </div>
}

view Tool(does: Action, children: view(), ...button) {
  <button
    class="ghost small"
    aria-label={does.label}
    data-tip={does.label}
    data-tip-keys={does.keys.upper_ascii()}
    on.click={commands.run(does)}
    ...
  >
    children()
  </button>
}

// A thumb can only rest on a step, so it may be a little way from the edge that it stands for.
fn thumbs_for(span: Span) -> Range {
  Range { low: nearest_step(span.from), high: nearest_step(span.to) }
}

fn nearest_step(minute: Int) -> Int { (minute + shortest_span / 2) / shortest_span * shortest_span }

pub view SpanSlider() {
  var range = thumbs_for(dashboard.span)

  fn follow_brush() { @range = thumbs_for(dashboard.span) }

  fn move_brush() {
    before = thumbs_for(dashboard.span)
    if @range.low != before.low {
      dashboard.show_span(brush.with_start(dashboard.span, @range.low))
    }

    if @range.high != before.high {
      dashboard.show_span(brush.with_end(dashboard.span, @range.high))
    }

    follow_brush()
  }

  task keep_up {
    restart on dashboard.span

    follow_brush()
  }

  <range_slider.Slider
    class="span-slider"
    aria-label="Span"
    low_label="Start, in minutes from Monday"
    high_label="End, in minutes from Monday"
    max={clock.week}
    step={shortest_span}
    value={edit @range}
    on.input={move_brush()}
  />
}
