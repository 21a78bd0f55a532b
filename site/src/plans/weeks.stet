// A plan tried in a whole week, for the table of them all.
import ../bookmark { WeekNumber }
import ../invented/replication { invent_week }
import ../rules/clock { Hour }
import ../rules/network { Service }
import ../rules/period { Period }
import ../rules/report { Filter }
import ./plan { Plan }
import ./trial { missed, tracks_with }

// All that a week's totals depend on. The span and what's out of view play no part.
pub data Question { plan: Plan, hours: List<Hour>, service: Service? }

// Minutes over target.
pub data Totals { happened: Int, with_plan: Int }

pub fn Totals.won(self) -> Int { @happened - @with_plan }

pub fn totals(number: WeekNumber, asked: Question) -> Totals {
  week = invent_week(number)
  filter = Filter { period: Period { hours: asked.hours }, service: asked.service }
  happened = missed(tracks_with(week, []), filter)
  if asked.plan.is_empty() { return Totals { happened, with_plan: happened } }
  Totals { happened, with_plan: missed(tracks_with(week, asked.plan.repairs), filter) }
}

pub fn add_up(weeks: [Totals]) -> Totals {
  Totals { happened: weeks.sum(it => it.happened), with_plan: weeks.sum(it => it.with_plan) }
}
