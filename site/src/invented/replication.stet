// Invents a week's transfer log. The rules see only the log, and know nothing of what's behind it.
import random { Rng }
import ../rules/clock
import ../rules/network { Link, System }
import ../rules/transfers { Transfer, log_start }
import ./incidents { Incident, Trouble, invent }

pub const full_speed = 100
const most_in_flight = 2
const chance_of_failure = 0.003

pub data Week { incidents: List<Incident>, log: List<Transfer> }

// The same number always gives the same week.
pub fn invent_week(number: Int) -> Week {
  var rng = random.new(number), log = List<Transfer>()
  incidents = invent(edit rng)
  for system in System.all { log.append(replicate(system, incidents, edit rng)) }
  log.sort_by(sent => sent.taken)
  Week { incidents, log }
}

fn replicate(system: System, incidents: [Incident], edit rng: Rng) -> List<Transfer> {
  var log = List<Transfer>(), in_flight = List<Int>()
  first = log_start + rng.below(system.interval)
  for taken in first..clock.week by system.interval {
    in_flight.retain(ended => ended > taken)
    if in_flight.size >= most_in_flight or suffers(incidents, :stalled(system), taken) { continue }

    work = system.transit * rng.between(full_speed * 7 / 10, full_speed * 13 / 10)
    ended = finish_time(system.link, taken, work, incidents)
    is_lost = rng.chance(chance_of_failure) or suffers(incidents, :corrupted(system), taken)
    log.push(Transfer { system, taken, ended, outcome: if is_lost { :failed } else { :arrived } })
    in_flight.push(ended)
  }

  log
}

pub fn suffers(incidents: [Incident], trouble: Trouble, minute: Int) -> Bool {
  incidents.any(incident => incident.covers(minute) and incident.story.trouble == trouble)
}

// A link gets through as much work each minute as its speed.
pub fn finish_time(link: Link, start: Int, work: Int, incidents: [Incident]) -> Int {
  var minute = start, left = work
  while left > 0 {
    left -= speed(link, minute, incidents)
    minute += 1
  }

  minute
}

fn speed(link: Link, minute: Int, incidents: [Incident]) -> Int {
  for incident in incidents {
    if incident.covers(minute)
        and incident.story.trouble is :slowed(slowed, percent)
        and slowed == link {
      return percent
    }
  }

  usual_speed(link, clock.hour_of(minute), 0 <= minute < 5 * clock.day)
}

table usual_speed(link: Link, hour: clock.Hour, is_weekday: Bool) -> Int {
  :vpn   | 1..=2  | _    => 25  // The nightly backups share this link.
  :trunk | 9..=11 | true => 36  // The morning clinics are scanning.
  _      | _      | _    => full_speed
}
