// Ways to move the brush without dragging it.
import icons { Icon }
import widgets/range_slider { Range }
import ../charts/brush
import ../commands { Action }
import ../dashboard
import ../rules/clock
import ../rules/period { shortest_span, whole_week }

pub view Toolbar() {
  live span = dashboard.span

  <div class="tools">
    <Tool does={:earlier} disabled={@span.from == 0}><Icon name={icons.chevron_left}/></Tool>
    <Tool does={:later} disabled={@span.to == clock.week}><Icon name={icons.chevron_right}/></Tool>
    <Tool does={:zoom_in} disabled={@span.length() == shortest_span}>
      <Icon name={icons.zoom_in}/>
    </Tool>
    <Tool does={:zoom_out} disabled={@span == whole_week}><Icon name={icons.zoom_out}/></Tool>
    <Tool does={:whole_week} disabled={@span == whole_week}>"Whole week"</Tool>
  </div>
}

view Tool(does: Action, children: view(), ...button) {
  <button
    class="ghost small"
    aria-label={does.label}
    data-tip={does.label}
    data-tip-keys={does.keys.upper_ascii()}
    on.click={commands.run(does)}
    ...
  >
    children()
  </button>
}

pub view SpanSlider() {
  var range = Range { low: dashboard.span.from, high: dashboard.span.to }

  fn follow_brush() {
    @range = Range { low: dashboard.span.from, high: dashboard.span.to }
  }

  task keep_up {
    restart on dashboard.span

    follow_brush()
  }

  <range_slider.Slider
    class="span-slider"
    aria-label="Span"
    low_label="Start, in minutes from Monday"
    high_label="End, in minutes from Monday"
    max={clock.week}
    step={shortest_span}
    value={edit @range}
    on.input={
      dashboard.show_span(brush.fit(@range.low, @range.high - @range.low))
      follow_brush()
    }
  />
}
