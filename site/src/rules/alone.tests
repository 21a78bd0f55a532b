import ../testing/samples

// Returns what "Alone" says of a system, and the minutes that are won back by copying it each
// minute.
fn promised_and_won(system: System) -> (Int, Int) {
  fixed = samples.log().filter(sent => sent.system != system)
    + List.filled_by(samples.minutes, minute => Transfer { system, taken: minute, ended: minute })
  before = report(samples.tracks(), Filter {})
  after = report(measure_all(fixed, samples.minutes), Filter {})
  (before.alone(system), before.misses.size - after.misses.size)
}

// The monitors are behind 19 minutes, but the records were late in 9 of those too.
test promised_and_won {
  :monitors => (10, 10)
  :records  => (43, 43)
  :blood    => (4, 4)
  :images   => (0, 0)
}
