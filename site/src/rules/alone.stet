// The ranking's "Alone" is the minutes won back by fixing only that system. This compares the
// report on a log with the report on any log in which that system is fixed.
import ./blame { minutes_over }
import ./exposure { Track, is_late, measure, measure_all }
import ./network { Service, System }
import ./period { Period }
import ./report { Filter, minutes_due_only_to, report, total_missed }
import ./transfers { Transfer }

// In `fixed`, the other systems sent just what they did, and this one is never late for a service
// that relies on it.
spec fn fixes_only(fixed: [Transfer], log: [Transfer], system: System, minutes: Int) -> Bool {
  (every sent: Transfer {
    if sent.system != system { fixed.has(sent) == log.has(sent) }
  })
    and every service: Service {
      if service.systems().has(system) {
        every minute in 0..minutes { not is_late(fixed, system, minute, service.target) }
      }
    }
}

pub proof fn fixing_a_system_wins_back_alone(
  log: [Transfer],
  fixed: [Transfer],
  system: System,
  minutes: Size,
  filter: Filter,
) {
  require fixes_only(fixed, log, system, minutes)

  spec before = report(measure_all(log, minutes), filter)
  spec after = report(measure_all(fixed, minutes), filter)
  claim before.misses.size - after.misses.size == before.alone(system)

  spec tracks = measure_all(log, minutes)
  spec fixed_tracks = measure_all(fixed, minutes)
  prove every at, track in tracks { wins_back(track, fixed_tracks[at], system, filter.period) } by {
    in_one_service(log, fixed, system, minutes, track.service, filter.period)
  }

  in_total(tracks, fixed_tracks, system, filter)
}

spec fn wins_back(before: Track, after: Track, system: System, period: Period) -> Bool {
  after.service == before.service
    and minutes_over(before, period) - minutes_over(after, period)
      == blame.minutes_due_only_to(system, before, period)
}

proof fn in_total(before: [Track], after: [Track], system: System, filter: Filter) {
  require before.size == after.size
  require every at, track in before { wins_back(track, after[at], system, filter.period) }
  claim total_missed(before, filter) - total_missed(after, filter)
    == before.sum(track => minutes_due_only_to(system, track, filter))

  if before.size > 0 {
    in_total(before[..before.size - 1], after[..after.size - 1], system, filter)
  }
}

proof fn in_one_service(
  log: [Transfer],
  fixed: [Transfer],
  system: System,
  minutes: Size,
  service: Service,
  period: Period,
) {
  require fixes_only(fixed, log, system, minutes)

  spec before = measure(log, service, minutes)
  spec after = measure(fixed, service, minutes)
  claim wins_back(before, after, system, period)

  prove every minute, reading in before.readings {
    (after.readings[minute].loss > service.target)
      == (reading.loss > service.target
        and not (reading.stalest == system and reading.late_systems == 1))
  } by {
    in_one_minute(log, fixed, system, minutes, service, minute)
  }
}

proof fn in_one_minute(
  log: [Transfer],
  fixed: [Transfer],
  system: System,
  minutes: Size,
  service: Service,
  minute: Int,
) {
  require fixes_only(fixed, log, system, minutes) and 0 <= minute < minutes

  spec before = measure(log, service, minutes).readings[minute]
  spec after = measure(fixed, service, minutes).readings[minute]
  claim (after.loss > service.target)
    == (before.loss > service.target
      and not (before.stalest == system and before.late_systems == 1))

  prove every other in service.systems() {
    is_late(fixed, other, minute, service.target)
      == (other != system and is_late(log, other, minute, service.target))
  }
}
