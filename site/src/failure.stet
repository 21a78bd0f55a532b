// The moment at which the main site is imagined to fail.
import ./address
import ./dashboard

const replay_tick = 60ms
const replay_steps = 360

pub var pinned = address.read_view().pinned
var hovered: Int? = none

// Until a moment in the span is picked, it's the worst one there.
pub live minute = in_span(@hovered)
  else in_span(@pinned)
  else dashboard.worst?.reading.minute
  else dashboard.span.from

fn in_span(moment: Int?) -> Int? {
  if dashboard.span.has(try moment) { moment } else { none }
}

fn nearest_in_span(moment: Int) -> Int { moment.clamp(dashboard.span.from, dashboard.span.to - 1) }

pub fn hover(moment: Int) {
  if not replay.running { @hovered = nearest_in_span(moment) }
}

pub fn end_hover() { @hovered = none }

pub fn pin(moment: Int) {
  replay.stop()
  @hovered = none
  @pinned = nearest_in_span(moment)
}

// For when the view moves on. A chart that's being pointed at still sets the moment.
pub fn clear_pin() {
  replay.stop()
  @pinned = none
}

// What the Unpin button and its key do. The pointer may still be resting where it pinned the
// minute, so its preview ends too.
pub fn unpin() {
  if @pinned is none { return }
  clear_pin()
  end_hover()
}

pub fn toggle_replay() {
  if replay.running { replay.stop() } else { replay() }
}

// Sweeps the moment across the span, going on from where it was pinned or paused.
pub action replay() {
  skip if running

  span = copy dashboard.span
  last = span.to - 1
  step = span.length().ceil_div(replay_steps)
  var moment = if @pinned == last { span.from } else { in_span(@pinned) else span.from }
  @hovered = none
  while dashboard.span == span {
    @pinned = moment
    if moment == last { return }
    await sleep(replay_tick)
    moment = min(moment + step, last)
  }
}
