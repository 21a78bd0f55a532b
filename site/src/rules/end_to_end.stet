// The harm that the rules are there to prevent: a late system that goes unreported, a false alarm,
// or a minute that's counted twice. It's stated of the log itself, and not of any reading.
import ./blame { Miss, is_in_order, is_miss_of }
import ./exposure { is_late, measure_all }
import ./network { Service }
import ./report { Filter, report }
import ./transfers { Transfer }

// Whatever is out of view, a counted minute is reported exactly once if any of the service's
// systems was late in it, however many were, and otherwise not at all.
pub proof fn a_late_minute_is_reported_once(
  log: [Transfer],
  minutes: Size,
  filter: Filter,
  service: Service,
  minute: Int,
) {
  require minute < minutes and filter.period.has(minute) and filter.includes(service)

  spec misses = report(measure_all(log, minutes), filter).misses
  spec was_late = any system in service.systems() { is_late(log, system, minute, service.target) }
  claim misses.count(miss => miss.service == service and miss.minute == minute) == Int(was_late)

  spec track = measure_all(log, minutes)[Int(service)]
  spec reading = track.readings[minute]
  spec expected = Miss {
    service,
    minute,
    loss: reading.loss,
    system: reading.stalest,
    is_alone: reading.late_systems == 1,
  }

  prove track.service == service
  prove was_late == (reading.loss > service.target)
  prove is_miss_of(expected, track, filter.period) == was_late
  prove misses.has(expected) == was_late
  prove every miss in misses {
    if miss.service == service and miss.minute == minute { miss == expected }
  }

  appears_once(misses, service, minute)
}

proof fn appears_once(misses: [Miss], service: Service, minute: Int) {
  require is_in_order(misses)
  claim misses.count(miss => miss.service == service and miss.minute == minute)
    == Int(any miss in misses { miss.service == service and miss.minute == minute })

  if misses.size > 0 { appears_once(misses[..misses.size - 1], service, minute) }
}
