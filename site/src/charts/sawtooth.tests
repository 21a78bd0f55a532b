fn readings_of(rows: [(Int, System)]) -> List<Reading> {
  List.filled_by(rows.size, minute => Reading {
    minute,
    loss: rows[minute].0,
    stalest: rows[minute].1,
    late_systems: 0,
  })
}

test "the outline climbs, and drops when a copy arrives" {
  drawn = draw(readings_of([(2, :blood), (3, :blood), (4, :blood), (1, :blood), (2, :blood)]), 4)
  expect drawn == Sawtooth { outline: "M0 0V-2L3 -4V-1L5 -2V0", excesses: [] }
}

test "just the minutes over target are filled, by the link of their stalest system" {
  drawn = draw(readings_of([(2, :blood), (3, :blood), (4, :blood), (5, :index), (1, :index)]), 3)
  expect drawn.excesses == [
    Excess { link: :vpn, path: "M2 0V-4L3 -4V0Z" },
    Excess { link: :fiber, path: "M3 0V-5L4 -5V0Z" },
  ]
}

type Loss = Int where 0 <= it <= 4

test "the teeth give back every reading" (rows: List<(Loss, Bool)>) {
  expected =
    rows.map(((loss, is_blood)) => (Int(loss), if is_blood { System.blood } else { System.index }))
  var found = List<(Int, System)>()
  for tooth in find_teeth(readings_of(expected)) {
    expect tooth.from == found.size
    for minute in tooth.from..tooth.to { found.push((tooth.loss_at(minute), tooth.stalest)) }
  }

  expect found == expected
}
