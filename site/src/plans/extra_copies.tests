import random
import ../invented/incidents { invent }
import ../invented/replication { invent_week }
import ../testing/plan_oracle
import ../rules/network { Link, System }
import ./plan { Interval }

// Returns when each copy between two minutes was taken, and when it ended.
fn times(repair: Repair, incidents: [Incident], from: Int, to: Int) -> List<(Int, Int)> {
  sent_by(repair, incidents).filter(it => from <= it.taken < to).map(it => (it.taken, it.ended))
}

test "the first turn is when the log opens, and each copy needs the usual crossing time" {
  repair = Repair { system: :monitors, link: :fiber, interval: 7 }
  expect times(repair, [], -1440, -1420) == [(-1440, -1437), (-1433, -1430), (-1426, -1423)]
  expect times(repair, [], 0, 7) == [(2, 5)]
}

test "a turn is skipped while the last copy is on its way, but not as it ends" {
  expect times(Repair { system: :bookings, link: :fiber, interval: 5 }, [], 0, 25)
    == [(0, 10), (10, 20), (20, 30)]
}

test "the storm slows a copy to 50 minutes, and the next is taken as it arrives" {
  repair = Repair { system: :monitors, link: :microwave, interval: 5 }
  noon = 4 * clock.day + 12 * clock.hour
  expect times(repair, invent_week(4).incidents, noon + 5, noon + 60)
    == [(noon + 5, noon + 55), (noon + 55, noon + 105)]
}

test "it's the chosen link's busy hours and incidents that slow a copy, and not its system's own" {
  cut = [Incident { story: :fiber_cut, from: 60, to: 100 }]
  expect times(Repair { system: :records, link: :vpn, interval: 60 }, cut, 60, 61) == [(60, 72)]
  expect times(Repair { system: :blood, link: :fiber, interval: 60 }, cut, 60, 61) == [(60, 104)]
}

test "a stalled system takes no extra copies, over any link" {
  upgrade = [Incident { story: :upgrade, from: 600, to: 640 }]
  repair = Repair { system: :index, link: each(Link.all), interval: 20 }
  expect times(repair, upgrade, 580, 660).map(it => it.0) == [580, 640]
}

test "the copies that are taken during Bad copies fail, even one that ends after it" {
  week = invent_week(4)
  copies = sent_by(Repair { system: :images, link: :fiber, interval: 30 }, week.incidents)
  failed = copies.filter(it => it.outcome == :failed)
  expect failed.map(it => it.taken)
    == List.filled_by(7, it => clock.day + 14 * clock.hour + it * 30)
  expect week.incidents.any(
    it => it.story == :checksums and failed[6].taken < it.to < failed[6].ended
  )
}

test "any repair sends what it does when it's played out a minute at a time" (
  seed: u16,
  system: System,
  link: Link,
  interval: Interval,
) {
  var rng = random.new(seed)
  incidents = invent(edit rng)
  repair = Repair { system, link, interval }
  expect sent_by(repair, incidents) == plan_oracle.copies(repair, incidents)
}
