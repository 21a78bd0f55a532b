// What a plan would have won in one week. It's measured by the same rules as what happened.
import ../invented/replication { Week }
import ../rules/blame { Blame }
import ../rules/clock
import ../rules/exposure { Track, measure_all }
import ../rules/network { System }
import ../rules/period { Period }
import ../rules/report { Filter, Report, find_misses, is_ranked, total_missed }
import ../rules/transfers { Transfer }
import ./extra_copies { log_with, sent_by }
import ./plan { Plan, Repair }

pub fn tracks_with(week: Week, repairs: [Repair]) -> List<Track> {
  measure_all(log_with(week, repairs), clock.week)
}

pub fn missed(tracks: [Track], filter: Filter) -> Int {
  claim result == total_missed(tracks, filter)

  find_misses(tracks, filter).size
}

// One repair's copies, and the week with the rest of the plan. No filter changes these.
pub data Part { repair: Repair, copies: List<Transfer>, without: List<Track> }

pub fn part_of(plan: Plan, repair: Repair, week: Week) -> Part {
  Part {
    repair,
    copies: sent_by(repair, week.incidents),
    without: tracks_with(week, plan.without(repair).repairs),
  }
}

// How many more minutes would be missed without this repair. `planned` has the whole plan.
pub fn Part.worth(self, planned: [Track], filter: Filter) -> Int {
  missed(@without, filter) - missed(planned, filter)
}

// The counted minutes in which one of its copies is on its way. No two ever are at once.
pub fn Part.link_time(self, period: Period) -> Int {
  var minutes = 0
  for sent in @copies {
    for minute in sent.taken..sent.ended {
      if period.has(minute) { minutes += 1 }
    }
  }

  minutes
}

// The minutes that a system was responsible for, and those that it would be with the plan.
pub data Compared { system: System, minutes: Int, with_plan: Int }

// Puts two rankings side by side. A system that's responsible only with the plan comes last.
pub fn compare(happened: [Blame], planned: [Blame]) -> List<Compared> {
  claim result.size >= happened.size and every at, it in happened { result[at].system == it.system }
  claim every it in result {
    it.minutes == minutes_of(it.system, happened) and it.with_plan == minutes_of(it.system, planned)
  }

  claim every system: System {
    result.count(it => it.system == system)
      == if happened.any(it => it.system == system) {
        happened.count(it => it.system == system)
      } else {
        planned.count(it => it.system == system)
      }
  }

  newly_blamed = planned.filter(it => not happened.any(other => other.system == it.system))
  (happened + newly_blamed).map(it => Compared {
    system: it.system,
    minutes: minutes_of(it.system, happened),
    with_plan: minutes_of(it.system, planned),
  })
}

fn minutes_of(system: System, ranking: [Blame]) -> Int {
  ranking.first_where(it => it.system == system)?.minutes else 0
}

// The comparison has each system that's in view and behind a miss, once, with all of its minutes.
pub proof fn compares_every_minute(happened: Report, planned: Report, hidden: [System]) {
  require is_ranked(happened, hidden) and is_ranked(planned, hidden)

  spec rows = compare(happened.ranking, planned.ranking)
  claim every system: System { rows.count(it => it.system == system) <= 1 }
  claim every it in rows { not hidden.has(it.system) }
  claim every miss in happened.misses {
    hidden.has(miss.system) or rows.any(it => it.system == miss.system)
  }

  claim every miss in planned.misses {
    hidden.has(miss.system) or rows.any(it => it.system == miss.system)
  }

  claim every it in rows {
    it.minutes == happened.misses.count(miss => miss.system == it.system)
  }

  claim every it in rows {
    it.with_plan == planned.misses.count(miss => miss.system == it.system)
  }

  // Looking a system up in a ranking gives all of its minutes, even if that's none.
  prove every it in rows {
    minutes_of(it.system, planned.ranking) == planned.misses.count(miss => miss.system == it.system)
  } by {
    finds_its_minutes(it.system, planned, hidden)
  }
}

proof fn finds_its_minutes(system: System, found: Report, hidden: [System]) {
  require is_ranked(found, hidden) and not hidden.has(system)
  claim minutes_of(system, found.ranking) == found.misses.count(miss => miss.system == system)
}
