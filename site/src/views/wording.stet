// How figures are worded. When no minute is counted, a 0 would look as though targets were met, so
// each of these says so in its place.
import ../dashboard
import ../rules/scores { Score }

pub fn minutes(count: Int) -> Text {
  if dashboard.counts_nothing { "not counted" } else { "{count.with_commas()} min" }
}

pub fn is_met(score: Score) -> Bool { score.missed == 0 and not dashboard.counts_nothing }

pub fn verdict(score: Score) -> Text {
  if is_met(score) { "met" } else { minutes(score.missed) }
}

// One of the summary's large figures.
pub fn headline(figure: Str) -> Text {
  if dashboard.counts_nothing { "Not counted" } else { figure }
}

// What a table says in place of its rows.
pub fn why_empty(reason: Str) -> Text {
  if dashboard.counts_nothing { "None of the chosen hours is in this span." } else { reason }
}
