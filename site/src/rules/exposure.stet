// The second rule: a service can recover only to the oldest of its systems' newest copies.
import ./network { Service, System }
import ./period { Span }
import ./transfers { Transfer, is_safe, restore_points }

// Had the main site failed at `minute`, the service would have lost its last `loss` minutes of
// work. `late_systems` is how many of its systems were each stale enough to miss the target.
pub data Reading { minute: Int, loss: Int, stalest: System, late_systems: Int }

pub fn Reading.restore_point(self) -> Int { @minute - @loss }

// A service has exactly one reading for each minute, so no minute can be counted twice.
pub type Track { pub readonly service: Service, pub readonly readings: List<Reading> }
  claim every minute, reading in @readings { reading.minute == minute }

// A loss that's exactly on target still meets it.
pub fn Track.misses(self, reading: Reading) -> Bool { reading.loss > @service.target }

pub fn Track.peak(self, span: Span) -> Int {
  claim every minute in span.from..span.to { @readings[minute].loss <= result }
  claim any minute in span.from..span.to { @readings[minute].loss == result }

  @readings[span.from..span.to].max_by(it => it.loss)?.loss else panic("a span is never empty")
}

// Every system can be restored to the reading's point, and its stalest can't go a minute further.
pub spec fn is_true(reading: Reading, service: Service, log: [Transfer]) -> Bool {
  point = reading.minute - reading.loss
  reading.loss >= 0
    and (every system in service.systems() { is_safe(log, system, reading.minute, point) })
    and service.systems().has(reading.stalest)
    and not is_safe(log, reading.stalest, reading.minute, point + 1)
}

// Each system that the service lists before its stalest is fresher, so a tie goes to the first.
pub spec fn blames_first(reading: Reading, service: Service, log: [Transfer]) -> Bool {
  systems = service.systems()
  any position, system in systems {
    system == reading.stalest and every earlier in 0..position {
      is_safe(log, systems[earlier], reading.minute, reading.minute - reading.loss + 1)
    }
  }
}

// A failure at `minute` would lose more of the system's work than `target` allows.
pub spec fn is_late(log: [Transfer], system: System, minute: Int, target: Int) -> Bool {
  not is_safe(log, system, minute, minute - target)
}

// This takes no filter, so nothing that's done to the view can change a reading.
pub fn measure(log: [Transfer], service: Service, minutes: Size) -> Track {
  claim result.service == service and result.readings.size == minutes
  claim every reading in result.readings { is_true(reading, service, log) }
  claim every reading in result.readings { blames_first(reading, service, log) }
  claim every reading in result.readings {
    (reading.late_systems > 0) == (reading.loss > service.target)
  }

  claim every reading in result.readings {
    reading.late_systems
      == service.systems().count(system => is_late(log, system, reading.minute, service.target))
  }

  systems = service.systems()
  points = systems.map(system => restore_points(log, system, minutes))
  var readings = List<Reading>()
  for minute in 0..minutes {
    ages = points.map(of_system => minute - of_system[minute])
    stalest = first_oldest(ages)
    late_systems = ages.count(age => age > service.target)
    readings.push(Reading { minute, loss: ages[stalest], stalest: systems[stalest], late_systems })
  }

  Track { service, readings }
}

// Each service has exactly one track, so none can be counted twice or left out.
pub spec fn has_each_service(tracks: [Track]) -> Bool {
  tracks.size == Service.all.size
    and every position, track in tracks { Int(track.service) == position }
}

pub fn measure_all(log: [Transfer], minutes: Size) -> List<Track> {
  claim has_each_service(result)
  claim every track in result { track == measure(log, track.service, minutes) }

  Service.all.map(service => measure(log, service, minutes))
}

// The readings that a service would have if it relied on this system alone.
pub fn system_readings(
  log: [Transfer],
  system: System,
  target: Int,
  minutes: Size,
) -> List<Reading> {
  claim result.size == minutes
  claim every minute, reading in result { reading.minute == minute and reading.stalest == system }
  claim every minute, reading in result {
    is_safe(log, system, minute, minute - reading.loss)
      and not is_safe(log, system, minute, minute - reading.loss + 1)
  }

  points = restore_points(log, system, minutes)
  List.filled_by(minutes, minute => {
    loss = minute - points[minute]
    Reading { minute, loss, stalest: system, late_systems: Int(loss > target) }
  })
}

// An opened service's lanes agree with its own: none is higher, and its stalest system's is as
// high.
pub proof fn loss_is_the_highest_age(
  log: [Transfer],
  service: Service,
  system: System,
  minutes: Size,
) {
  require service.systems().has(system)

  spec ages = system_readings(log, system, service.target, minutes)
  spec losses = measure(log, service, minutes).readings
  claim every minute, reading in losses { ages[minute].loss <= reading.loss }
  claim every minute, reading in losses {
    if reading.stalest == system { ages[minute].loss == reading.loss }
  }
}

fn first_oldest(ages: [Int]) -> Int {
  require ages.size > 0
  claim 0 <= result < ages.size
  claim every age in ages { age <= ages[result] }
  claim every earlier in 0..result { ages[earlier] < ages[result] }

  var oldest = 0
  for position, age in ages {
    if age > ages[oldest] { oldest = position }
  }

  oldest
}
