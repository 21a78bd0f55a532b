// A log that's small enough to work out by hand, for the tests of each rule.
//
// Every system is copied each minute with no delay, apart from three gaps.
//   Bedside monitors   nothing new from minute 10 until 50
//   Patient records    nothing new from minute 20 until 70
//   Blood bank         nothing new from minute 60 until 110
//
// So these are the minutes over target, and the stalest system in each.
//   Intensive care (20)   31 to 49, monitors (19)   50 to 69, records (20)
//   Emergency (30)        51 to 69, records (19)
//   Surgery (45)          66 to 69, records (4)     106 to 109, blood (4)
import ../rules/exposure { Track, measure, measure_all }
import ../rules/network { Service, System }
import ../rules/transfers { Transfer }

pub const minutes = 120

table is_in_gap(system: System, minute: Int) -> Bool {
  :monitors | 11..=49  => true
  :records  | 21..=69  => true
  :blood    | 61..=109 => true
  _         | _        => false
}

pub fn log() -> List<Transfer> {
  var sent = List<Transfer>()
  for minute in 0..minutes {
    for system in System.all {
      if not is_in_gap(system, minute) {
        sent.push(Transfer { system, taken: minute, ended: minute })
      }
    }
  }

  sent
}

pub fn track(service: Service) -> Track { measure(log(), service, minutes) }

pub fn tracks() -> List<Track> { measure_all(log(), minutes) }
