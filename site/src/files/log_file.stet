// The transfer log as a CSV file.
import csv
import ../rules/clock
import ../rules/listing { out_of_view, select }
import ../rules/report { Filter }
import ../rules/transfers { Transfer }

pub fn to_csv(log: [Transfer], filter: Filter) -> Text {
  var writer = csv.Writer.for_programs(',')
  writer.write_row(["system", "link", "taken", "ended", "outcome", "taken_minute", "ended_minute"])
  for system in out_of_view(filter) {
    writer.write_row([system.label, system.link.label, "", "", "out of view", "", ""])
  }

  for sent in select(log, filter) {
    Transfer { system, taken, ended, outcome } = sent
    writer.write_row([
      system.label,
      system.link.label,
      clock.day_and_time(taken),
      clock.day_and_time(ended),
      outcome.name,
      "{taken}",
      "{ended}",
    ])
  }

  writer.take_text()
}

test "a transfer's line has its times in words and in minutes" {
  log = [
    Transfer { system: :blood, taken: 0, ended: 59 },
    Transfer { system: :images, taken: 10, ended: 200 },
    Transfer { system: :blood, taken: 50, ended: 60, outcome: :failed },
  ]
  expect to_csv(log, Filter {}).lines()[3]
    == "Blood bank,Internet VPN,Mon 00:50,Mon 01:00,failed,50,60"
}
