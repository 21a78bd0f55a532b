// Slow, plain answers for the page tests. They come straight from the log, and share no code with
// the rules.
import ./invented/replication
import ./rules/network { Service, System }
import ./rules/transfers { Transfer }

pub const friday = 4 * 1440
pub const saturday = 5 * 1440

pub data Exposed { service: Service, minute: Int, loss: Int, system: System, next_oldest: Int }

// Returns each service's loss in each minute. No invented outage is as long as the margin here.
pub fn losses(week: Int, from: Int, to: Int) -> List<Exposed> {
  log = replication.invent_week(week).log
    .filter(sent => sent.outcome == :arrived and from - 600 <= sent.taken < to)
  logs = System.all.map(system => log.filter(sent => sent.system == system))
  var found = List<Exposed>()
  for minute in from..to {
    ages = logs.map(own => age(own, minute))
    for service in Service.all {
      by_age = service.systems().sorted_by(it => -ages[Int(it)])
      (system, next_oldest) = (by_age[0], ages[Int(by_age[1])])
      found.push(Exposed { service, minute, loss: ages[Int(system)], system, next_oldest })
    }
  }

  found
}

fn age(log: [Transfer], minute: Int) -> Int {
  var newest = -1440
  for sent in log {
    if sent.ended <= minute { newest = max(newest, sent.taken) }
  }

  minute - newest
}

pub fn misses(week: Int, from: Int, to: Int) -> List<Exposed> {
  losses(week, from, to).filter(it => it.loss > it.service.target)
}
