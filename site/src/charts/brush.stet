// How a pointer or a button turns into a span. However far either goes, it stays within the week.
import ../rules/clock
import ../rules/period { Span, shortest_span, whole_week }

// A drag draws a new span, resizes one by an edge, or slides one along.
pub type Grip = draw(anchor: Int) | resize(anchor: Int) | slide(span: Span, grabbed: Int)

// Returns the span of this length that begins as near to `from` as it can.
pub fn fit(from: Int, length: Int) -> Span {
  claim result.length() == length.clamp(shortest_span, clock.week)
  claim if 0 <= from <= clock.week - result.length() { result.from == from }

  kept = length.clamp(shortest_span, clock.week)
  start = from.clamp(0, clock.week - kept)
  Span { from: start, to: start + kept }
}

pub fn shifted(span: Span, minutes: Int) -> Span {
  claim result.length() == span.length()
  claim if 0 <= span.from + minutes and span.to + minutes <= clock.week {
    result.from == span.from + minutes
  }

  fit(span.from + minutes, span.length())
}

// These two move one edge as near to `minute` as it can go.
pub fn with_start(span: Span, minute: Int) -> Span {
  claim result.to == span.to
  claim if 0 <= minute <= span.to - shortest_span { result.from == minute }

  Span { ..span, from: minute.clamp(0, span.to - shortest_span) }
}

pub fn with_end(span: Span, minute: Int) -> Span {
  claim result.from == span.from
  claim if span.from + shortest_span <= minute <= clock.week { result.to == minute }

  Span { ..span, to: minute.clamp(span.from + shortest_span, clock.week) }
}

// Returns the first, the middle or the last half of a span, whichever best shows `minute`.
pub fn halved(span: Span, minute: Int) -> Span {
  claim span.from <= result.from and result.to <= span.to
  claim if span.has(minute) { result.has(minute) }
  claim result.length() == max(span.length() / 2, shortest_span)

  length = max(span.length() / 2, shortest_span)
  third = span.length() / 3
  if minute < span.from + third { return fit(span.from, length) }
  if minute >= span.to - third { return fit(span.to - length, length) }
  fit(span.from + (span.length() - length) / 2, length)
}

pub fn doubled(span: Span) -> Span { fit(span.from - span.length() / 2, span.length() * 2) }

pub fn day_of(minute: Int) -> Span { fit(minute.floor_div(clock.day) * clock.day, clock.day) }

// Returns whole hours that show something with its lead-up and its recovery.
pub fn around(from: Int, to: Int) -> Span {
  start = (from.floor_div(clock.hour) - 1) * clock.hour
  fit(start, (to.ceil_div(clock.hour) + 1) * clock.hour - start)
}

// What a press on the week's chart takes hold of. `reach` is how near to an edge it has to be.
pub fn grip_at(span: Span, minute: Int, reach: Int) -> Grip {
  // The edges of a narrow brush mostly reach outward, so that its middle can still be grabbed.
  inward = min(reach, span.length() / 4)
  if span.from - reach <= minute <= span.from + inward { return :resize(span.to) }
  if span.to - inward <= minute <= span.to + reach { return :resize(span.from) }
  if span.has(minute) and span != whole_week { :slide(span, minute) } else { :draw(minute) }
}

pub fn Grip.dragged_to(self, minute: Int) -> Span {
  match self {
    :slide(span, grabbed) => shifted(span, minute - grabbed)
    :draw(anchor) | :resize(anchor) => {
      length = max((minute.clamp(0, clock.week) - anchor).abs(), shortest_span)
      fit(if minute < anchor { anchor - length } else { anchor }, length)
    }
  }
}
