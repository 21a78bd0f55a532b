// What a plan would have won in one week. It's measured by the same rules as what happened.
import ../invented/replication { Week }
import ../rules/clock
import ../rules/exposure { Track, measure_all }
import ../rules/period { Period }
import ../rules/report { Filter, find_misses, total_missed }
import ../rules/transfers { Transfer }
import ./extra_copies { log_with, sent_by }
import ./plan { Plan, Repair }

pub fn tracks_with(week: Week, repairs: [Repair]) -> List<Track> {
  measure_all(log_with(week, repairs), clock.week)
}

pub fn missed(tracks: [Track], filter: Filter) -> Int {
  claim result == total_missed(tracks, filter)

  find_misses(tracks, filter).size
}

// The week with the whole plan, and each repair's part in it.
pub data Trial { tracks: List<Track>, parts: List<Part> }

// Returns none for a plan with no repairs, which is the same as having no plan.
pub fn try_out(plan: Plan, week: Week) -> Trial? {
  if plan.is_empty() { return none }
  Trial {
    tracks: tracks_with(week, plan.repairs),
    parts: plan.repairs.map(repair => part_of(plan, repair, week)),
  }
}

// One repair's copies, and the week with the rest of the plan. No filter changes these.
pub data Part { repair: Repair, copies: List<Transfer>, without: List<Track> }

pub fn part_of(plan: Plan, repair: Repair, week: Week) -> Part {
  Part {
    repair,
    copies: sent_by(repair, week.incidents),
    without: tracks_with(week, plan.without(repair).repairs),
  }
}

// How many more minutes would be missed without this repair. `planned` has the whole plan.
pub fn Part.worth(self, planned: [Track], filter: Filter) -> Int {
  missed(@without, filter) - missed(planned, filter)
}

// The counted minutes in which one of its copies is on its way. No two ever are at once.
pub fn Part.link_time(self, period: Period) -> Int {
  var minutes = 0
  for sent in @copies {
    for minute in sent.taken..sent.ended {
      if period.has(minute) { minutes += 1 }
    }
  }

  minutes
}
