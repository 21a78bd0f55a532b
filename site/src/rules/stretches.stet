// Joins missed minutes into unbroken stretches.
import ./blame { Miss, is_in_order, rank }
import ./network { Service, System }

// `systems` are those that were the stalest in it, with the most responsible first.
pub data Stretch { service: Service, from: Int, minutes: Int, peak: Miss, systems: List<System> }

spec fn covers(stretch: Stretch, miss: Miss) -> Bool {
  miss.service == stretch.service and stretch.from <= miss.minute < stretch.from + stretch.minutes
}

spec fn is_missed(service: Service, minute: Int, misses: [Miss]) -> Bool {
  any miss in misses { miss.service == service and miss.minute == minute }
}

// Its own service missed every minute of it.
spec fn is_unbroken(stretch: Stretch, misses: [Miss]) -> Bool {
  stretch.minutes > 0 and every minute in stretch.from..stretch.from + stretch.minutes {
    is_missed(stretch.service, minute, misses)
  }
}

// It couldn't begin a minute sooner, or end a minute later.
spec fn is_whole(stretch: Stretch, misses: [Miss]) -> Bool {
  not is_missed(stretch.service, stretch.from - 1, misses)
    and not is_missed(stretch.service, stretch.from + stretch.minutes, misses)
}

spec fn has_its_peak(stretch: Stretch, misses: [Miss]) -> Bool {
  misses.has(stretch.peak) and covers(stretch, stretch.peak) and every miss in misses {
    if covers(stretch, miss) { miss.loss <= stretch.peak.loss }
  }
}

spec fn names_its_systems(stretch: Stretch, misses: [Miss]) -> Bool {
  every system: System {
    stretch.systems.has(system)
      == any miss in misses { covers(stretch, miss) and miss.system == system }
  }
}

spec fn is_true(stretch: Stretch, misses: [Miss]) -> Bool {
  opaque

  is_unbroken(stretch, misses)
    and is_whole(stretch, misses)
    and has_its_peak(stretch, misses)
    and names_its_systems(stretch, misses)
}

// The misses have to be in order, as a report's are proved to be.
pub fn join(misses: [Miss]) -> List<Stretch> {
  claim result.sum(stretch => stretch.minutes) == misses.size
  claim if is_in_order(misses) {
    every stretch in result { is_true(stretch, misses) }
  }

  claim if is_in_order(misses) {
    every miss in misses { result.count(stretch => covers(stretch, miss)) == 1 }
  }

  var stretches = List<Stretch>(), start = 0
  for position, miss in misses {
    invariant stretches.sum(stretch => stretch.minutes) == start
    invariant start <= position and (position < misses.size or start == position)
    invariant if position < misses.size { is_run(misses[start..position + 1]) }
    invariant is_break(misses, start)
    invariant if is_in_order(misses) {
      every stretch in stretches { is_true(stretch, misses) }
    }

    invariant if is_in_order(misses) {
      every at, other in misses {
        stretches.count(stretch => covers(stretch, other)) == Int(at < start)
      }
    }

    if misses.get(position + 1) is some(next) and follows(next, miss) { continue }
    stretches.push(stretch_of(misses, start, position + 1))
    start = position + 1
  }

  stretches
}

fn follows(next: Miss, miss: Miss) -> Bool {
  next.service == miss.service and next.minute == miss.minute + 1
}

// One service's minutes, one after another.
spec fn is_run(run: [Miss]) -> Bool {
  every at, miss in run {
    miss.service == run[0].service and miss.minute == run[0].minute + at
  }
}

// No run goes on from the miss before `at` into the one there.
spec fn is_break(misses: [Miss], at: Int) -> Bool {
  if 0 < at < misses.size {
    misses[at].service != misses[at - 1].service or misses[at].minute != misses[at - 1].minute + 1
  }
}

// This takes all the misses, so that it can claim that none outside the run belongs to the stretch.
fn stretch_of(misses: [Miss], start: Int, end: Int) -> Stretch {
  proved require 0 <= start < end <= misses.size
  proved require is_run(misses[start..end]) and is_break(misses, start) and is_break(misses, end)
  claim if is_in_order(misses) {
    every at, miss in misses { covers(result, miss) == (start <= at < end) }
  }

  claim if is_in_order(misses) { is_true(result, misses) }

  run = misses[start..end]
  peak = run.max_by(miss => miss.loss) else panic("a stretch has at least one minute")
  systems = rank(run).map(it => it.system)
  stretch = Stretch { service: peak.service, from: run[0].minute, minutes: run.size, peak, systems }
  prove if is_in_order(misses) {
    every at, miss in misses { covers(stretch, miss) == (start <= at < end) }
  }

  prove every minute in stretch.from..stretch.from + stretch.minutes {
    misses[start + minute - stretch.from].minute == minute
      and is_missed(stretch.service, minute, misses)
  }

  prove is_unbroken(stretch, misses)
  prove if is_in_order(misses) { is_whole(stretch, misses) }
  prove if is_in_order(misses) { has_its_peak(stretch, misses) }
  prove if is_in_order(misses) { names_its_systems(stretch, misses) }
  stretch
}
