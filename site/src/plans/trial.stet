// What a plan would have won in one week. It's measured by the same rules as what happened.
import ../invented/replication { Week }
import ../rules/blame { Blame }
import ../rules/clock
import ../rules/exposure { Track, measure_all }
import ../rules/network { System }
import ./extra_copies { log_with }
import ./plan { Repair }

pub fn tracks_with(week: Week, repairs: [Repair]) -> List<Track> {
  measure_all(log_with(week, repairs), clock.week)
}

// The minutes that a system was responsible for, and those that it would be with the plan.
pub data Compared { system: System, minutes: Int, with_plan: Int }

// Puts two rankings side by side. A system that's responsible only with the plan comes last.
pub fn compare(happened: [Blame], planned: [Blame]) -> List<Compared> {
  newly_blamed = planned.filter(it => not happened.any(other => other.system == it.system))
  (happened + newly_blamed).map(it => Compared {
    system: it.system,
    minutes: minutes_of(it.system, happened),
    with_plan: minutes_of(it.system, planned),
  })
}

fn minutes_of(system: System, ranking: [Blame]) -> Int {
  ranking.first_where(it => it.system == system)?.minutes else 0
}
