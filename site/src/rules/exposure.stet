// The second rule: a service can recover only to the oldest of its systems' newest copies.
import ./network { Service, System }
import ./period { Span }
import ./transfers { Transfer, is_safe, restore_points }

// Had the main site failed at `minute`, the service would have lost its last `loss` minutes of
// work. `late_systems` is how many of its systems were each stale enough to miss the target.
pub data Reading { minute: Int, loss: Int, stalest: System, late_systems: Int }

pub fn Reading.restore_point(self) -> Int { @minute - @loss }

// A service has exactly one reading for each minute, so no minute can be counted twice.
pub type Track { pub readonly service: Service, pub readonly readings: List<Reading> }
  claim every minute, reading in @readings { reading.minute == minute }

// A loss that's exactly on target still meets it.
pub fn Track.misses(self, reading: Reading) -> Bool { reading.loss > @service.target }

pub fn Track.peak(self, span: Span) -> Int {
  @readings[span.from..span.to].max_by(it => it.loss)?.loss else panic("a span is never empty")
}

// Every system can be restored to the reading's point, and its stalest can't go a minute further.
pub spec fn is_true(reading: Reading, service: Service, log: [Transfer]) -> Bool {
  point = reading.minute - reading.loss
  reading.loss >= 0
    and (every system in service.systems() { is_safe(log, system, reading.minute, point) })
    and service.systems().has(reading.stalest)
    and not is_safe(log, reading.stalest, reading.minute, point + 1)
}

// This takes no filter, so nothing that's done to the view can change a reading.
pub fn measure(log: [Transfer], service: Service, minutes: Size) -> Track {
  claim result.service == service and result.readings.size == minutes
  claim every reading in result.readings { is_true(reading, service, log) }
  claim every reading in result.readings {
    (reading.late_systems > 0) == (reading.loss > service.target)
  }

  systems = service.systems()
  points = systems.map(system => restore_points(log, system, minutes))
  var readings = List<Reading>()
  for minute in 0..minutes {
    ages = points.map(of_system => minute - of_system[minute])
    stalest = first_oldest(ages)
    late_systems = ages.count(age => age > service.target)
    readings.push(Reading { minute, loss: ages[stalest], stalest: systems[stalest], late_systems })
  }

  Track { service, readings }
}

// The readings that a service would have if it relied on this system alone.
pub fn system_readings(
  log: [Transfer],
  system: System,
  target: Int,
  minutes: Size,
) -> List<Reading> {
  points = restore_points(log, system, minutes)
  List.filled_by(minutes, minute => {
    loss = minute - points[minute]
    Reading { minute, loss, stalest: system, late_systems: Int(loss > target) }
  })
}

fn first_oldest(ages: [Int]) -> Int {
  require ages.size > 0
  claim 0 <= result < ages.size
  claim every age in ages { age <= ages[result] }
  claim every earlier in 0..result { ages[earlier] < ages[result] }

  var oldest = 0
  for position, age in ages {
    if age > ages[oldest] { oldest = position }
  }

  oldest
}
