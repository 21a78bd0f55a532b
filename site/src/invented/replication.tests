fn copies_of(system: System, incident: Incident) -> List<Transfer> {
  var rng = random.new(1)
  replicate(system, [incident], edit rng)
}

test "a week's number decides its log" {
  expect invent_week(1) == invent_week(1)
  expect invent_week(1).log != invent_week(2).log
}

test "nothing arrives over a link while it's cut, and no more than two copies wait for it" {
  log = copies_of(:records, Incident { story: :fiber_cut, from: 100, to: 200 })
  expect not log.any(sent => 100 < sent.ended <= 200)
  expect log.count(sent => sent.taken < 200 < sent.ended) == 2
}

test "a cut leaves the other links alone" {
  log = copies_of(:triage, Incident { story: :fiber_cut, from: 100, to: 200 })
  expect log.count(sent => 100 <= sent.taken < 200 and sent.ended - sent.taken <= 4) == 5
}

test "a stalled system takes no copies, and then starts again" {
  log = copies_of(:orders, Incident { story: :full_disk, from: 100, to: 200 })
  expect log.count(sent => 100 <= sent.taken < 200) == 0
  expect log.count(sent => 200 <= sent.taken < 300) == 10
}

test "a corrupted system's copies all fail" {
  log = copies_of(:blood, Incident { story: :wrong_key, from: 300, to: 400 })
  expect log.filter(sent => 300 <= sent.taken < 400).map(sent => sent.outcome == :failed)
    == List.filled(5, true)
}

test "the nightly backups slow the VPN to a quarter" {
  expect finish_time(:vpn, 0, 500, []) == 5
  expect finish_time(:vpn, 60, 500, []) == 80
}

test "a system takes at most one copy in a minute, in every week" {
  for number in 1..=52 {
    log = invent_week(number).log
    expect Set.of(log.map(sent => (sent.system, sent.taken))).size == log.size
  }
}
