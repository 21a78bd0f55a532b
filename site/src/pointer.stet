// What the pointer does on a chart: pointing previews a minute, a click picks one, and a drag
// selects a span.
import ./charts/axis
import ./charts/brush { Grip }
import ./dashboard
import ./failure
import ./rules/clock
import ./rules/network { Service, System }
import ./rules/period { Span, whole_week }

const click_pixels = 4.0
const edge_pixels = 8.0

// A pixel of the week's chart is several minutes wide, so it picks round ones.
const week_step = 10

// The week's chart moves the brush as it's dragged. A lane would move under the pointer if it did
// that, so it waits for the release.
pub type Chart = week | service_lane(Service) | system_lane(Service, System)

// `selected` is none until the pointer has gone too far for this to be a click.
data Drag {
  chart: Chart,
  pointer: Int,
  start_x: F64,
  grip: Grip,
  before: Span,
  selected: Span? = none,
}

var drag: Drag? = none

// The lanes that a pointer is on. A mouse and a finger can be on different ones.
var entered: List<Chart> = []

// What the lanes will zoom to when the pointer is released.
pub live marquee = if @drag is some(drag) and drag.chart != :week { drag.selected } else { none }

fn minute_under(chart: Chart, event: PointerEvent) -> Int {
  axis.minute_at(if chart == :week { whole_week } else { dashboard.span }, event.x / event.width)
}

// Where an edge of the brush would go.
fn edge_under(chart: Chart, event: PointerEvent) -> Int {
  if chart == :week {
    return axis.edge_near(whole_week, event.x / event.width, step: week_step)
  }

  axis.edge_near(dashboard.span, event.x / event.width)
}

// What a press here would take hold of.
pub fn grip_under(chart: Chart, event: PointerEvent) -> Grip {
  minute = edge_under(chart, event)
  if chart != :week { return :resize(minute) }
  reach = (edge_pixels * F64(clock.week) / event.width).to_int_clamped(0, clock.day)
  brush.grip_at(dashboard.span, minute, reach)
}

pub fn press(chart: Chart, event: PointerEvent) {
  enter(chart)
  if event.button != 0 { return }

  // A second finger takes over from the first.
  cancel_drag()
  grip = grip_under(chart, event)
  @drag = Drag { chart, pointer: event.id, start_x: event.x, grip, before: dashboard.span }
}

pub fn move(chart: Chart, event: PointerEvent) {
  enter(chart)
  continue_drag(event)
  if chart != :week and not event.touch { failure.hover(minute_under(chart, event)) }
}

fn enter(chart: Chart) {
  if chart != :week and not @entered.has(chart) { @entered.push(chart) }
}

pub fn leave(chart: Chart) {
  @entered.retain(other => other != chart)
  failure.end_hover()
}

fn continue_drag(event: PointerEvent) {
  held = copy (@drag else return)
  if held.pointer != event.id { return }
  if held.selected is none and (event.x - held.start_x).abs() < click_pixels { return }

  selected = held.grip.dragged_to(edge_under(held.chart, event))
  @drag = Drag { ..held, selected }
  if held.chart == :week { dashboard.show_span(selected) }
}

pub fn release(event: PointerEvent) {
  held = copy (@drag else return)
  if held.pointer != event.id { return }

  @drag = none
  minute = minute_under(held.chart, event)
  if held.selected is some(selected) {
    dashboard.show_span(selected)
  } else if held.chart == :week {
    dashboard.show_span(brush.day_of(minute))
  } else {
    failure.pin(minute)
  }
}

// Puts the brush back where it was.
pub fn cancel_drag() {
  if @drag.take() is some(held) { dashboard.show_span(held.before) }
}

fn has_closed(chart: Chart) -> Bool {
  chart is :system_lane(service, system) and not dashboard.has_lane_for(service, system)
}

// A lane that closes never hears the pointer leave it, or its drag end.
task let_go_of_closed_lane {
  run while @entered.any(chart => has_closed(chart))

  @entered.retain(chart => not has_closed(chart))
  failure.end_hover()
  cancel_drag()
}
