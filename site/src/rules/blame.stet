// The third rule: each minute over target counts once for each service, and is attributed to that
// service's stalest system.
import ./exposure { Reading, Track }
import ./network { Service, System }
import ./period { Period }

// One minute that one service spent over its target. `is_alone` says that the service's other
// systems were all within it.
pub data Miss { service: Service, minute: Int, loss: Int, system: System, is_alone: Bool }

pub data Blame { system: System, minutes: Int }

pub spec fn minutes_over(track: Track, period: Period) -> Int {
  track.readings.count(it => period.has(it.minute) and it.loss > track.service.target)
}

// The minutes in which a service was over target, and `system` was its stalest.
pub spec fn minutes_due_to(system: System, track: Track, period: Period) -> Int {
  track.readings.count(
    it => period.has(it.minute) and it.loss > track.service.target and it.stalest == system
  )
}

// Those of them in which no other system was late.
pub spec fn minutes_due_only_to(system: System, track: Track, period: Period) -> Int {
  track.readings.count(
    it => period.has(it.minute)
      and it.loss > track.service.target
      and it.stalest == system
      and it.late_systems == 1
  )
}

// The miss is one of the period's minutes over target, and says just what that minute's reading
// does.
pub spec fn is_miss_of(miss: Miss, track: Track, period: Period) -> Bool {
  reading = track.readings.get(miss.minute) else return false
  miss.service == track.service
    and period.has(miss.minute)
    and reading.loss > track.service.target
    and miss.loss == reading.loss
    and miss.system == reading.stalest
    and miss.is_alone == (reading.late_systems == 1)
}

spec fn comes_before(miss: Miss, other: Miss) -> Bool {
  Int(miss.service) < Int(other.service)
    or (miss.service == other.service and miss.minute < other.minute)
}

// By service and then by minute, with no ties, so a service's minute can appear only once.
pub spec fn is_in_order(misses: [Miss]) -> Bool {
  every later in 0..misses.size {
    every earlier in 0..later { comes_before(misses[earlier], misses[later]) }
  }
}

pub fn misses_in(track: Track, period: Period) -> List<Miss> {
  spec over = track.readings.filter(it => period.has(it.minute) and it.loss > track.service.target)
  claim result == over.map(reading => miss_at(reading, track.service))
  claim every miss: Miss { result.has(miss) == is_miss_of(miss, track, period) }
  claim is_in_order(result)
  claim every system: System {
    result.count(miss => miss.system == system) == minutes_due_to(system, track, period)
  }

  claim every system: System {
    result.count(miss => miss.system == system and miss.is_alone)
      == minutes_due_only_to(system, track, period)
  }

  var misses = List<Miss>()
  for reading in track.readings {
    if track.misses(reading) and period.has(reading.minute) {
      misses.push(miss_at(reading, track.service))
    }
  }

  misses
}

fn miss_at(reading: Reading, service: Service) -> Miss {
  Reading { minute, loss, stalest, late_systems } = reading
  Miss { service, minute, loss, system: stalest, is_alone: late_systems == 1 }
}

// Returns each system that's behind a miss, with the most responsible first.
pub fn rank(misses: [Miss]) -> List<Blame> {
  claim result.sum(blame => blame.minutes) == misses.size
  claim every blame in result {
    0 < blame.minutes and blame.minutes == misses.count(miss => miss.system == blame.system)
  }

  claim every miss in misses { result.any(blame => blame.system == miss.system) }
  claim every system: System { result.count(blame => blame.system == system) <= 1 }
  claim every i in 1..result.size { result[i - 1].minutes >= result[i].minutes }

  everyone =
    System.all.map(system => Blame { system, minutes: misses.count(miss => miss.system == system) })
  proof each_miss_has_one_system(misses)
  prove everyone.sum(blame => blame.minutes) == misses.size
  prove every miss in misses {
    everyone[Int(miss.system)].system == miss.system and everyone[Int(miss.system)].minutes > 0
  }

  prove every system: System {
    everyone.count(blame => blame.system == system) == System.all.count(it => it == system)
  }

  prove every system: System { System.all.count(it => it == system) == 1 }
  prove every system: System {
    everyone.filter(blame => blame.minutes > 0).count(blame => blame.system == system) <= 1
  }

  everyone.filter(blame => blame.minutes > 0).sorted_by(blame => -blame.minutes)
}

proof fn each_miss_has_one_system(misses: [Miss]) {
  claim System.all.sum(system => misses.count(miss => miss.system == system)) == misses.size

  if misses.size > 0 { each_miss_has_one_system(misses[..misses.size - 1]) }
}
