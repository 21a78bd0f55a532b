import ../rules/exposure
import ../rules/network { System }
import ../testing/samples
import ../rules/transfers { Transfer }

// Returns the lines below the headings. `extra` has the copies that a plan adds.
fn lines(filter: Filter, extra: List<Transfer> = []) -> List<Text> {
  tracks = exposure.measure_all(samples.log() + extra, samples.minutes)
  planned = if extra.is_empty() { none } else { report.report(tracks, filter) }
  file = to_csv(1, filter, report.report(samples.tracks(), filter), planned)
  file.lines()[2..].map(line => "{line}")
}

// With this, Intensive care waits on the records from minute 41, and never on the monitors.
const monitors_copy = Transfer { system: :monitors, taken: 30, ended: 30 }

test "each system's minutes are split by service, and each line ends in CR LF" {
  expect to_csv(7, Filter {}, report.report(samples.tracks(), Filter {}), none)
    == "Week 7,Mon 00:00 to Sun 24:00,All hours\r\n"
      + "System,Intensive care,Emergency,Surgery,Pharmacy,Laboratory,Imaging,Billing,Minutes,Alone\r\n"
      + "Patient records,20,19,4,0,0,0,0,43,43\r\n"
      + "Bedside monitors,19,0,0,0,0,0,0,19,10\r\n"
      + "Blood bank,0,0,4,0,0,0,0,4,4\r\n"
      + "Total,39,19,8,0,0,0,0,66,\r\n"
}

test "systems that are out of view share a line, and stay in the total" {
  expect lines(Filter { hidden: [:monitors, :blood] }) == [
    "Patient records,20,19,4,0,0,0,0,43,43",
    "Out of view,19,0,4,0,0,0,0,23,",
    "Total,39,19,8,0,0,0,0,66,",
  ]
  expect lines(Filter { service: :surgery, hidden: System.all })
    == ["Out of view,8,8,", "Total,8,8,"]
}

test "hiding a system that has no minutes adds no line" {
  expect lines(Filter { service: :emergency, hidden: [:monitors] })
    == ["Patient records,19,19,19", "Total,19,19,"]
}

test "a plan adds a column, and changes no other" {
  expect lines(Filter { service: :intensive_care }, [monitors_copy])
    == ["Patient records,20,20,20,29", "Bedside monitors,19,19,10,0", "Total,39,39,,29"]
  expect lines(Filter { service: :intensive_care, hidden: [:records] }, [monitors_copy])
    == ["Bedside monitors,19,19,10,0", "Out of view,20,20,,29", "Total,39,39,,29"]
}

expect hours_label([23, 0, 9, 9]) == "Hours 00 09 23"
