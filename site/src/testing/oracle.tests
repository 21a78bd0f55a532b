// Slow, plain answers for the page tests. They come straight from the log, and share no code with
// the rules.
import ../invented/replication
import ../plans/plan { Repair }
import ../rules/network { Service, System }
import ../rules/transfers { Transfer }

pub const friday = 4 * 1440
pub const saturday = 5 * 1440

pub data Exposed { service: Service, minute: Int, loss: Int, system: System, next_oldest: Int }

// Returns each service's loss in each minute.
pub fn losses(week: Int, from: Int, to: Int) -> List<Exposed> {
  losses_in(replication.invent_week(week).log, from, to)
}

pub fn losses_in(log: [Transfer], from: Int, to: Int) -> List<Exposed> {
  logs = System.all.map(system => log.filter(sent => sent.system == system and sent.taken < to))
  var found = List<Exposed>()
  for minute in from..to {
    ages = logs.map(own => age(own, minute))
    for service in Service.all {
      by_age = service.systems().sorted_by(it => -ages[Int(it)])
      (system, next_oldest) = (by_age[0], ages[Int(by_age[1])])
      found.push(Exposed { service, minute, loss: ages[Int(system)], system, next_oldest })
    }
  }

  found
}

// Returns the losses that a service would have if it relied on one system alone.
pub fn ages(week: Int, service: Service, system: System, from: Int, to: Int) -> List<Exposed> {
  own = replication.invent_week(week).log.filter(sent => sent.system == system)
  List.filled_by(to - from, it => Exposed {
    service,
    minute: from + it,
    loss: age(own, from + it),
    system,
    next_oldest: 0,
  })
}

pub fn age(log: [Transfer], minute: Int) -> Int {
  var newest = -1440
  for sent in log {
    if sent.outcome == :arrived and sent.ended <= minute { newest = max(newest, sent.taken) }
  }

  minute - newest
}

pub fn misses(week: Int, from: Int, to: Int) -> List<Exposed> {
  losses(week, from, to).filter(it => it.loss > it.service.target)
}

// What a person has chosen to look at.
pub data Selection {
  week: Int,
  from: Int,
  to: Int,
  hours: List<Int> = [],
  service: Service? = none,
  hidden: List<System> = [],
  plan: List<Repair> = [],
}

pub fn Selection.services(self) -> List<Service> {
  Service.all.filter(it => it == (@service else it))
}

pub fn Selection.has_hour_of(self, minute: Int) -> Bool {
  @hours.is_empty() or @hours.has(minute / 60 % 24)
}

pub fn Selection.counted_minutes(self) -> List<Int> {
  List.filled_by(@to - @from, it => @from + it).filter(minute => @has_hour_of(minute))
}

// The systems whose transfers belong in the transfer log.
pub fn Selection.covered_systems(self) -> List<System> {
  System.all.filter(
    system => not @hidden.has(system) and @services().any(it => it.systems().has(system))
  )
}

// Each counted minute calls for the copies that are crossing in it, and the newest that's arrived.
pub fn listed(chosen: Selection) -> List<Transfer> {
  log = replication.invent_week(chosen.week).log
  var wanted = Set<Transfer>()
  for system in chosen.covered_systems() {
    own = log.filter(sent => sent.system == system and sent.taken < chosen.to)
    for minute in chosen.counted_minutes() {
      var newest: Transfer? = none
      for sent in own {
        if sent.taken <= minute <= sent.ended { wanted.add(sent) }
        if sent.outcome == :arrived and sent.ended <= minute {
          if sent.taken >= (newest?.taken else sent.taken) { newest = sent }
        }
      }

      if newest is some(sent) { wanted.add(sent) }
    }
  }

  log.filter(sent => wanted.has(sent))
}

// Returns each system that's behind a miss and its minutes, with the most first.
pub fn ranking(missed: [Exposed]) -> List<(System, Int)> {
  counts = System.all.map(system => (system, missed.count(it => it.system == system)))
  counts.filter(it => it.1 > 0).sorted_by(it => -it.1)
}

// A stretch begins at each miss that has none in the minute before it.
pub fn stretches(missed: [Exposed]) -> List<List<Exposed>> {
  by_minute = Map.of(missed, it => ((it.service, it.minute), it))
  missed.filter(it => not by_minute.has((it.service, it.minute - 1))).map(first => {
    var stretch = List<Exposed>()
    while by_minute.get((first.service, first.minute + stretch.size)) is some(next) {
      stretch.push(next)
    }

    stretch
  })
}
