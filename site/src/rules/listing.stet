// The part of the transfer log that a filter selects.
import csv
import ./clock
import ./report { Filter }
import ./transfers { Transfer }

// A transfer is listed if it was taken, on its way or ending in one of the period's minutes.
pub fn select(log: [Transfer], filter: Filter) -> List<Transfer> {
  // None that bears on a counted minute is left out, whether it arrived or failed.
  claim every sent in log {
    if not filter.hidden.has(sent.system)
        and (if filter.service is some(service) { service.systems().has(sent.system) })
        and (any minute in sent.taken..=sent.ended { filter.period.has(minute) }) {
      result.has(sent)
    }
  }

  relied_on = filter.service.map(service => service.systems())
  log.filter(
    sent => not filter.hidden.has(sent.system)
      and (relied_on?.has(sent.system) else true)
      and touches(sent, filter)
  )
}

fn touches(sent: Transfer, filter: Filter) -> Bool {
  for minute in sent.taken..=sent.ended {
    if filter.period.has(minute) { return true }
  }

  false
}

pub fn to_csv(log: [Transfer]) -> Text {
  var writer = csv.Writer.for_programs(',')
  writer.write_row(["system", "link", "taken", "ended", "outcome", "taken_minute", "ended_minute"])
  for sent in log {
    Transfer { system, taken, ended, outcome } = sent
    writer.write_row([
      system.label,
      system.link.label,
      clock.day_and_time(taken),
      clock.day_and_time(ended),
      outcome.name,
      "{taken}",
      "{ended}",
    ])
  }

  writer.take_text()
}
