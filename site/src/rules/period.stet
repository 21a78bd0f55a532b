// Which minutes are being counted.
//
// The claims spell out a day as 1440 minutes and an hour as 60, and don't use clock.stet for those,
// so that one slip there can't change both the code and what it's checked against.
import ./clock { Hour }

pub const shortest_span = 30

// A part of the week, from `from` up to, but not including, `to`.
pub data Span { from: Int, to: Int }
  where 0 <= from and from <= to - shortest_span and to <= clock.week

pub const whole_week = Span { from: 0, to: clock.week }

pub fn Span.length(self) -> Int { @to - @from }

pub fn Span.has(self, minute: Int) -> Bool { @from <= minute < @to }

pub fn Span.reaches(self, hour: Hour) -> Bool {
  claim result == any minute in @from..@to { minute % 1440 / 60 == hour }

  for minute in @from..@to {
    if clock.hour_of(minute) == hour { return true }
  }

  false
}

pub fn Span.label(self) -> Text { clock.range_label(@from, @to) }

// The minutes of a span that fall in some hours of the day. With no hours, it's all of them.
pub data Period { span: Span = whole_week, hours: List<Hour> = [] }

pub fn Period.has(self, minute: Int) -> Bool {
  claim result
    == (@span.from <= minute < @span.to
      and (@hours.is_empty() or any hour in @hours { hour * 60 <= minute % 1440 < hour * 60 + 60 }))

  @span.has(minute) and (@hours.is_empty() or @hours.has(clock.hour_of(minute)))
}

pub fn Period.is_empty(self) -> Bool {
  claim result == not any minute in 0..clock.week { @has(minute) }

  for minute in @span.from..@span.to {
    if @has(minute) { return false }
  }

  true
}

// Returns where each part of the span that isn't counted begins and ends.
pub fn Period.gaps(self) -> List<(Int, Int)> {
  var gaps = List<(Int, Int)>()
  for hour in @span.from / clock.hour..@span.to.ceil_div(clock.hour) {
    (from, to) = (max(hour * clock.hour, @span.from), min((hour + 1) * clock.hour, @span.to))
    if @has(from) { continue }
    if gaps.last()?.1 == from { gaps[gaps.size - 1].1 = to } else { gaps.push((from, to)) }
  }

  gaps
}

expect Period {}.gaps().is_empty()
expect Period { span: Span { from: 30, to: 250 }, hours: [2] }.gaps() == [(30, 120), (180, 250)]
