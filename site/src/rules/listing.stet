// The part of the transfer log that a filter selects.
import ./clock
import ./network { System }
import ./report { Filter }
import ./transfers { Transfer, restore_points }

spec fn is_covered(system: System, filter: Filter) -> Bool {
  not filter.hidden.has(system)
    and (if filter.service is some(service) { service.systems().has(system) })
}

// At `minute`, the copy has fully arrived, and no newer one of its system has.
spec fn is_newest(sent: Transfer, log: [Transfer], minute: Int) -> Bool {
  sent.outcome == :arrived and sent.ended <= minute and every other in log {
    if other.system == sent.system and other.outcome == :arrived and other.ended <= minute {
      other.taken <= sent.taken
    }
  }
}

spec fn is_listed(sent: Transfer, log: [Transfer], filter: Filter) -> Bool {
  is_covered(sent.system, filter) and any minute in 0..clock.week {
    filter.period.has(minute)
      and (sent.taken <= minute <= sent.ended or is_newest(sent, log, minute))
  }
}

// The systems that the chosen service relies on. With none chosen, that's all of them.
fn relied_on(filter: Filter) -> List<System> {
  claim every system: System {
    result.count(it => it == system) == Int(is_covered(system, Filter { ..filter, hidden: [] }))
  }

  if filter.service is some(service) { service.systems() } else { System.all }
}

// A transfer is listed if, in some counted minute, it was taken, on its way or ending, or was its
// system's newest copy at the recovery site.
pub fn select(log: [Transfer], filter: Filter) -> List<Transfer> {
  // None is missing, extra or repeated, and they keep the log's order.
  claim result == log.filter(sent => is_listed(sent, log, filter))

  covered = relied_on(filter).filter(system => not filter.hidden.has(system))
  prove every system: System { covered.has(system) == is_covered(system, filter) }
  points = System.all.map(system => restore_points(log, system, clock.week))
  prove every sent in log {
    every minute, point in points[Int(sent.system)] {
      is_newest(sent, log, minute)
        == (sent.outcome == :arrived and sent.ended <= minute and point <= sent.taken)
    }
  }

  prove every sent in log {
    (touches(sent, filter) or is_restored_from(sent, points[Int(sent.system)], filter))
      == any minute in 0..clock.week {
        filter.period.has(minute)
          and (sent.taken <= minute <= sent.ended or is_newest(sent, log, minute))
      }
  }

  log.filter(
    sent => covered.has(sent.system)
      and (touches(sent, filter) or is_restored_from(sent, points[Int(sent.system)], filter))
  )
}

fn touches(sent: Transfer, filter: Filter) -> Bool {
  claim result == any minute in sent.taken..=sent.ended { filter.period.has(minute) }

  for minute in sent.taken..=sent.ended {
    if filter.period.has(minute) { return true }
  }

  false
}

// Whether a failure in some counted minute would go back to this copy. `points` are its system's.
fn is_restored_from(sent: Transfer, points: [Int], filter: Filter) -> Bool {
  require points.size == clock.week
  proved require every later, point in points {
    every earlier in 0..later { points[earlier] <= point }
  }

  claim result
    == (sent.outcome == :arrived and any minute in 0..clock.week {
      filter.period.has(minute) and sent.ended <= minute and points[minute] <= sent.taken
    })

  if sent.outcome == :failed { return false }
  span = filter.period.span
  for minute in max(sent.ended, span.from)..span.to {
    // Once a newer copy has arrived, this one is never the newest again.
    if points[minute] > sent.taken { return false }
    if filter.period.has(minute) { return true }
  }

  false
}

// What's listed backs up the figures: it gives the same restore points as the whole log does.
pub proof fn listing_gives_the_same_restore_point(
  log: [Transfer],
  filter: Filter,
  system: System,
  minute: Int,
) {
  require is_covered(system, filter) and filter.period.has(minute)
  claim restore_points(select(log, filter), system, clock.week)[minute]
    == restore_points(log, system, clock.week)[minute]
}

// The systems that would be covered if they were in view, in alphabetical order.
pub fn out_of_view(filter: Filter) -> List<System> {
  claim every system: System {
    result.has(system)
      == (filter.hidden.has(system)
        and is_covered(system, Filter { ..filter, hidden: [] })
        and not filter.period.is_empty())
  }

  claim every system: System { result.count(it => it == system) <= 1 }
  claim every i in 1..result.size { result[i - 1].label <= result[i].label }

  if filter.period.is_empty() { return [] }
  named = relied_on(filter).filter(system => filter.hidden.has(system))
  prove every system: System { named.count(it => it == system) <= 1 }
  named.sorted_by(system => system.label)
}

// Hiding drops no transfer silently: it's still listed, or else its system is named.
pub proof fn each_transfer_is_listed_or_its_system_named(log: [Transfer], filter: Filter) {
  claim every sent in select(log, Filter { ..filter, hidden: [] }) {
    select(log, filter).has(sent) != out_of_view(filter).has(sent.system)
  }
}
