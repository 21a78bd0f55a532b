// The drag that's under way on a chart, if there is one.
import ./charts/axis
import ./charts/brush { Grip }
import ./dashboard
import ./failure
import ./rules/clock
import ./rules/period { Span, whole_week }

const click_pixels = 4.0
const edge_pixels = 8.0

// A pixel of the week's chart is several minutes wide, so it picks round ones.
const week_step = 10

// The week's chart moves the brush as it's dragged. A lane would move under the pointer if it did
// that, so it waits for the release.
pub type Chart = week | lane

// `selected` is none until the pointer has gone too far for this to be a click.
data Drag {
  chart: Chart,
  pointer: Int,
  start_x: F64,
  grip: Grip,
  before: Span,
  selected: Span? = none,
}

var drag: Drag? = none

// What the lanes will zoom to when the pointer is released.
pub live marquee = if @drag is some(drag) and drag.chart == :lane { drag.selected } else { none }

pub fn minute_under(chart: Chart, event: PointerEvent) -> Int {
  axis.minute_at(if chart == :week { whole_week } else { dashboard.span }, event.x / event.width)
}

// Where an edge of the brush would go.
fn edge_under(chart: Chart, event: PointerEvent) -> Int {
  match chart {
    :week => axis.edge_near(whole_week, event.x / event.width, step: week_step)
    :lane => axis.edge_near(dashboard.span, event.x / event.width)
  }
}

// What a press here would take hold of.
pub fn grip_under(chart: Chart, event: PointerEvent) -> Grip {
  minute = edge_under(chart, event)
  if chart == :lane { return :resize(minute) }
  reach = (edge_pixels * F64(clock.week) / event.width).to_int_clamped(0, clock.day)
  brush.grip_at(dashboard.span, minute, reach)
}

pub fn press(chart: Chart, event: PointerEvent) {
  if event.button != 0 { return }

  // A second finger takes over from the first.
  cancel()
  grip = grip_under(chart, event)
  @drag = Drag { chart, pointer: event.id, start_x: event.x, grip, before: dashboard.span }
}

pub fn move(event: PointerEvent) {
  held = copy (@drag else return)
  if held.pointer != event.id { return }
  if held.selected is none and (event.x - held.start_x).abs() < click_pixels { return }

  selected = held.grip.dragged_to(edge_under(held.chart, event))
  @drag = Drag { ..held, selected }
  if held.chart == :week { dashboard.show_span(selected) }
}

pub fn release(event: PointerEvent) {
  held = copy (@drag else return)
  if held.pointer != event.id { return }

  @drag = none
  minute = minute_under(held.chart, event)
  if held.selected is some(selected) {
    dashboard.show_span(selected)
  } else if held.chart == :week {
    dashboard.show_span(brush.day_of(minute))
  } else {
    failure.pin(minute)
  }
}

// Puts the brush back where it was.
pub fn cancel() {
  if @drag.take() is some(held) { dashboard.show_span(held.before) }
}
