// The transfer log, and the first rule: a copy protects nothing until it has fully arrived.
import ./clock
import ./network { System }

// The log opens a day before the week does, with both sites holding the same data.
pub const log_start = -clock.day

pub type Outcome = arrived | failed

// A copy holds the work that was done up to `taken`. At `ended` it had fully arrived, or failed.
pub data Transfer { system: System, taken: Int, ended: Int, outcome: Outcome = :arrived }
  where log_start <= taken <= ended

pub fn Transfer.is_in_flight(self, minute: Int) -> Bool { @taken <= minute < @ended }

fn Transfer.delivers(self, system: System) -> Bool { @system == system and @outcome == :arrived }

// A copy that arrived before the week began counts from the week's first minute.
fn Transfer.first_minute(self) -> Int { max(@ended, 0) }

// Whether, at `minute`, the recovery site holds all of the system's work up to `point`.
pub spec fn is_safe(log: [Transfer], system: System, minute: Int, point: Int) -> Bool {
  point <= log_start or any sent in log {
    sent.system == system
      and sent.outcome == :arrived
      and sent.ended <= minute
      and sent.taken >= point
  }
}

// Returns, for each minute from 0, when the system's newest copy at the recovery site was taken.
// The log can be in any order.
pub fn restore_points(log: [Transfer], system: System, minutes: Size) -> List<Int> {
  claim result.size == minutes
  claim every minute, point in result { log_start <= point <= minute }
  claim every minute, point in result { is_safe(log, system, minute, point) }
  claim every minute, point in result { not is_safe(log, system, minute, point + 1) }

  var points = List<Int>(), newest = log_start
  for taken in newest_arrivals(log, system, minutes) {
    // An old copy that arrives late doesn't replace a newer one.
    newest = max(newest, taken)
    points.push(newest)
  }

  points
}

// Returns, for each minute, when the newest of the copies that arrive in it was taken.
fn newest_arrivals(log: [Transfer], system: System, minutes: Size) -> List<Int> {
  claim result.size == minutes
  claim every minute, taken in result { is_safe(log, system, minute, taken) }
  claim every sent in log {
    if sent.delivers(system) and sent.first_minute() < minutes {
      sent.taken <= result[sent.first_minute()]
    }
  }

  var newest = List.filled(minutes, log_start)
  for sent in log {
    minute = sent.first_minute()
    if sent.delivers(system) and minute < minutes {
      newest[minute] = max(newest[minute], sent.taken)
    }
  }

  newest
}
