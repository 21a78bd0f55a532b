// What the dashboard shows for a filter, and the fourth rule: filtering a system out of view never
// makes a service look safer.
import ./blame { Blame, Miss, is_in_order, is_miss_of, misses_in, rank }
import ./exposure { Track, has_each_service }
import ./network { Service, System }
import ./period { Period }
import ./scores { Score, score }

// With no `service`, they're all included.
pub data Filter { period: Period = Period {}, service: Service? = none, hidden: List<System> = [] }

pub fn Filter.includes(self, service: Service) -> Bool {
  claim result == if @service is some(chosen) { chosen == service } else { true }

  @service is none or @service == service
}

// Every service has a score, and the rest is about the services that the filter includes. A hidden
// system's minutes leave the ranking for `out_of_view`, and nothing else changes.
pub data Report { scores: List<Score>, misses: List<Miss>, ranking: List<Blame>, out_of_view: Int }

// A system's minutes in the ranking, which are 0 if it isn't there.
pub fn Report.minutes_of(self, system: System) -> Int {
  @ranking.first_where(it => it.system == system)?.minutes else 0
}

// The minutes that fixing only this system would win back, as alone.stet proves.
pub fn Report.alone(self, system: System) -> Int {
  @misses.count(miss => miss.system == system and miss.is_alone)
}

// Each system that's in view and behind a miss is ranked once, with all of its minutes.
pub spec fn is_ranked(found: Report, hidden: [System]) -> Bool {
  (every system: System { found.ranking.count(it => it.system == system) <= 1 })
    and (every it in found.ranking {
      not hidden.has(it.system)
        and it.minutes == found.misses.count(miss => miss.system == it.system)
    })
    and (every miss in found.misses {
      hidden.has(miss.system) or found.ranking.any(it => it.system == miss.system)
    })
    and found.out_of_view == found.misses.count(miss => hidden.has(miss.system))
}

pub spec fn total_missed(tracks: [Track], filter: Filter) -> Int {
  tracks.sum(track => if filter.includes(track.service) {
    blame.minutes_over(track, filter.period)
  } else {
    0
  })
}

spec fn minutes_due_to(system: System, track: Track, filter: Filter) -> Int {
  if filter.includes(track.service) {
    blame.minutes_due_to(system, track, filter.period)
  } else {
    0
  }
}

pub spec fn minutes_due_only_to(system: System, track: Track, filter: Filter) -> Int {
  if filter.includes(track.service) {
    blame.minutes_due_only_to(system, track, filter.period)
  } else {
    0
  }
}

spec fn is_selected(miss: Miss, tracks: [Track], filter: Filter) -> Bool {
  filter.includes(miss.service) and any track in tracks { is_miss_of(miss, track, filter.period) }
}

pub fn report(tracks: [Track], filter: Filter) -> Report {
  claim result.scores == tracks.map(track => score(track, filter.period))

  // Each missed minute is reported once, and no other minute is.
  claim every miss: Miss { result.misses.has(miss) == is_selected(miss, tracks, filter) }
  claim if has_each_service(tracks) { is_in_order(result.misses) }
  claim result.misses.size == total_missed(tracks, filter)

  // The ranking has just the responsible systems that are in view, with the most minutes first.
  claim is_ranked(result, filter.hidden)
  claim every it in result.ranking {
    it.minutes > 0 and it.minutes == tracks.sum(track => minutes_due_to(it.system, track, filter))
  }

  claim every i in 1..result.ranking.size {
    result.ranking[i - 1].minutes >= result.ranking[i].minutes
  }

  // "Alone" counts the minutes in which no other system was late.
  claim every system: System {
    result.alone(system) == tracks.sum(track => minutes_due_only_to(system, track, filter))
  }

  misses = find_misses(tracks, filter)
  Report {
    scores: tracks.map(track => score(track, filter.period)),
    misses,
    ranking: rank(misses.filter(miss => not filter.hidden.has(miss.system))),
    out_of_view: misses.count(miss => filter.hidden.has(miss.system)),
  }
}

// The chart of hours and a plan's totals call this by itself, so it has the rule about misses too.
pub fn find_misses(tracks: [Track], filter: Filter) -> List<Miss> {
  claim every miss: Miss { result.has(miss) == is_selected(miss, tracks, filter) }
  claim if has_each_service(tracks) { is_in_order(result) }
  claim result.size == total_missed(tracks, filter)

  // The rest are steps, for the proofs about the ranking and its file.
  claim every system: System {
    result.count(miss => miss.system == system)
      == tracks.sum(track => minutes_due_to(system, track, filter))
  }

  claim every system: System {
    result.count(miss => miss.system == system and miss.is_alone)
      == tracks.sum(track => minutes_due_only_to(system, track, filter))
  }

  claim if has_each_service(tracks) {
    every service: Service {
      result.filter(miss => miss.service == service)
        == if filter.includes(service) {
          misses_in(tracks[Int(service)], filter.period)
        } else {
          []
        }
    }
  }

  var misses = List<Miss>()
  for done, track in tracks {
    invariant if has_each_service(tracks) {
      every service: Service {
        misses.filter(miss => miss.service == service)
          == if Int(service) < done and filter.includes(service) {
            misses_in(tracks[Int(service)], filter.period)
          } else {
            []
          }
      }
    }

    if filter.includes(track.service) { misses.append(misses_in(track, filter.period)) }
  }

  misses
}

// The lanes and the ranking each account for all of the summary's minutes.
pub proof fn the_parts_add_up_to_the_total(tracks: [Track], filter: Filter) {
  spec found = report(tracks, filter)
  claim found.scores.sum(it => if filter.includes(it.service) { it.missed } else { 0 })
    == found.misses.size
  claim found.ranking.sum(it => it.minutes) + found.out_of_view == found.misses.size
}

pub proof fn hiding_makes_nothing_safer(tracks: [Track], filter: Filter, hidden: List<System>) {
  spec before = report(tracks, filter)
  spec after = report(tracks, Filter { ..filter, hidden })
  claim after.scores == before.scores
  claim after.misses == before.misses
  claim find_misses(tracks, Filter { ..filter, hidden }) == find_misses(tracks, filter)
}
