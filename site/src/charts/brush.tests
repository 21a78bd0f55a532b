const span = Span { from: 1000, to: 2000 }

test "a press grabs the nearest edge, or the middle, or starts afresh" {
  expect grip_at(span, 990, 20).dragged_to(500) == Span { from: 500, to: 2000 }
  expect grip_at(span, 1990, 20).dragged_to(2500) == Span { from: 1000, to: 2500 }
  expect grip_at(span, 1500, 20).dragged_to(1600) == Span { from: 1100, to: 2100 }
  expect grip_at(span, 3000, 20).dragged_to(2800) == Span { from: 2800, to: 3000 }
}

test "the whole week can't slide, so a drag in it starts afresh" {
  expect grip_at(whole_week, 1000, 20).dragged_to(2000) == span
}

test "the middle of a narrow brush can be grabbed" {
  expect grip_at(Span { from: 100, to: 140 }, 120, 80) is :slide(_, _)
}

test "an edge can be dragged across the other" {
  expect grip_at(span, 1000, 20).dragged_to(2400) == Span { from: 2000, to: 2400 }
}

test "a drag past either end of the week stops there" {
  expect Grip.resize(100).dragged_to(-900) == Span { from: 0, to: 100 }
  expect Grip.slide(span, 1500).dragged_to(99_999) == Span { from: 9080, to: 10_080 }
}

test "any drag gives a span" (start: Span, pressed: i16, released: i16) {
  expect grip_at(start, pressed, 60).dragged_to(released).length() >= 30
}

expect around(130, 250) == Span { from: 60, to: 360 }
expect [1100, 1500, 1900].map(minute => halved(span, minute).from) == [1000, 1250, 1500]
expect day_of(clock.week) == Span { from: 8640, to: 10_080 }
