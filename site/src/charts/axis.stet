// Where minutes fall across a chart, and which of them get a label.
import ../rules/clock
import ../rules/period { Span, whole_week }

const most_ticks = 8
const steps = [5, 10, 15, 30, 60, 120, 180, 360, 720]

pub data Tick { key minute: Int, label: Text, is_midnight: Bool }

pub fn percent(span: Span, minute: Int) -> F64 {
  F64(minute - span.from) * 100.0 / F64(span.length())
}

// Returns the minute that's drawn a fraction of the way across a span. Each reaches up to the next.
pub fn minute_at(span: Span, fraction: F64) -> Int {
  span.from + (fraction * F64(span.length())).floor().to_int_clamped(0, span.length() - 1)
}

// Returns the multiple of `step` that's nearest to a fraction of the way across a span.
pub fn edge_near(span: Span, fraction: F64, step: Int = 1) -> Int {
  count = span.length() / step
  span.from + (fraction * F64(count)).round().to_int_clamped(0, count) * step
}

pub fn ticks(span: Span) -> List<Tick> {
  step = steps.first_where(size => span.length() <= size * most_ticks) else clock.day
  var found = List<Tick>()
  for minute in span.from.ceil_div(step) * step..span.to by step {
    is_midnight = minute % clock.day == 0
    label = if is_midnight { clock.day_name(minute) } else { clock.time_of_day(minute) }
    found.push(Tick { minute, label, is_midnight })
  }

  found
}

expect [-1.0, 0.254, 9.0].map(it => minute_at(Span { from: 100, to: 300 }, it)) == [100, 150, 299]
expect [-1.0, 0.25, 9.0].map(it => edge_near(Span { from: 100, to: 300 }, it)) == [100, 150, 300]
expect percent(Span { from: 100, to: 300 }, 150) == 25.0
expect ticks(whole_week).map(tick => tick.label).join(" ") == "Mon Tue Wed Thu Fri Sat Sun"

expect ticks(Span { from: 1395, to: 1530 }).map(tick => tick.label).join(" ")
  == "23:30 Tue 00:30 01:00"
