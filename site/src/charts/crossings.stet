// Draws each transfer as a line from the main site, at the top, to the recovery site, at the
// bottom. A slow copy leans further, and a failed one stops halfway.
import ../rules/transfers { Outcome, Transfer }

pub const height = 2

pub fn path(log: [Transfer], outcome: Outcome) -> Text {
  reached = if outcome == :arrived { height } else { height / 2 }
  log
    .filter(sent => sent.outcome == outcome)
    .map(sent => "M{sent.taken} 0L{sent.ended} {reached}")
    .join("")
}

test "a line runs from when a copy was taken to when it ended" {
  log = [
    Transfer { system: :blood, taken: 5, ended: 9 },
    Transfer { system: :blood, taken: 25, ended: 28, outcome: :failed },
  ]
  expect path(log, :arrived) == "M5 0L9 2"
  expect path(log, :failed) == "M25 0L28 1"
}
