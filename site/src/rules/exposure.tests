import ../testing/samples
import ./transfers { Outcome, log_start }

test "a service is as stale as its stalest system" {
  readings = samples.track(:intensive_care).readings
  expect readings[35] == Reading { minute: 35, loss: 25, stalest: :monitors, late_systems: 1 }
  expect readings[49] == Reading { minute: 49, loss: 39, stalest: :monitors, late_systems: 2 }
  expect readings[50] == Reading { minute: 50, loss: 30, stalest: :records, late_systems: 1 }
  expect readings[70].loss == 0
}

test "a system that the service doesn't use has no effect on it" {
  expect samples.track(:pharmacy).readings.all(reading => reading.loss == 0)
}

test "a loss that's exactly on target isn't a miss" {
  track = samples.track(:intensive_care)
  expect track.readings[30].loss == 20 and not track.misses(track.readings[30])
  expect track.misses(track.readings[31])
}

test "a tie goes to the system that the service lists first" {
  log = [Transfer { system: :triage, taken: 0, ended: 0 }]
  expect measure(log, :emergency, 1).readings[0].stalest == :records
}

test "a system's readings come from its own copies alone" {
  ages = system_readings(samples.log(), :records, 20, samples.minutes).map(it => it.loss)
  expect [20, 21, 49, 69, 70].map(minute => ages[minute]) == [0, 1, 29, 49, 0]
}

type Few = Int where 0 <= it <= 12
type Position = Int where 0 <= it < 3

test "matches a search of the whole log at each minute" (
  rows: List<(Position, Few, Few, Outcome)>,
) {
  systems = Service.emergency.systems()
  log = rows.map(((position, start, delay, outcome)) => Transfer {
    system: systems[position],
    taken: start - 4,
    ended: start - 4 + delay,
    outcome,
  })

  for reading in measure(log, :emergency, 16).readings {
    arrived = log.filter(sent => sent.outcome == :arrived and sent.ended <= reading.minute)
    newest = systems.map(
      system => arrived.filter(sent => sent.system == system).map(sent => sent.taken).max()
        else log_start
    )
    expect newest.min() == reading.restore_point()
  }
}
