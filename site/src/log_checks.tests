// Reads the transfer log back from the page and from its file.
import ./rules/network { System }
import ./rules/transfers { Outcome, Transfer }

pub fn read_file(file: Str) -> List<Transfer> {
  file.lines()[1..].map(line => {
    [label, _, _, _, outcome, taken, ended] = line.split(',').list() else panic("a row has 7 cells")
    Transfer {
      system: System.all.first_where(it => it.label == label) else panic("no such system"),
      taken: taken.to_int() else panic("a minute is a number"),
      ended: ended.to_int() else panic("a minute is a number"),
      outcome: Outcome.from_name(outcome) else panic("no such outcome"),
    }
  })
}
