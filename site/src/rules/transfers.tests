fn records(taken: Int, ended: Int, outcome: Outcome = :arrived) -> Transfer {
  Transfer { system: :records, taken, ended, outcome }
}

test "a copy counts from the minute that it arrives, and holds the work up to when it was taken" {
  expect restore_points([records(-5, -2), records(1, 4)], :records, 6) == [-5, -5, -5, -5, 1, 1]
}

test "a failed copy never counts" {
  expect restore_points([records(0, 0), records(1, 2, :failed)], :records, 4) == [0, 0, 0, 0]
}

test "an old copy that arrives late doesn't replace a newer one" {
  log = [records(2, 3), records(1, 4), records(0, 0)]
  expect restore_points(log, :records, 6) == [0, 0, 0, 2, 2, 2]
}

test "of two copies that arrive together, the newer counts" {
  expect restore_points([records(-1, 0), records(-9, 0)], :records, 1) == [-1]
}

test "a system with no copies of its own is as old as the log" {
  expect restore_points([records(0, 0)], :blood, 2) == [log_start, log_start]
  expect restore_points([], :blood, 1) == [log_start]
}

test "a copy is on its way from the minute it's taken until the one it arrives in" {
  expect [0, 1, 3, 4].map(minute => records(1, 4).is_in_flight(minute))
    == [false, true, true, false]
}
