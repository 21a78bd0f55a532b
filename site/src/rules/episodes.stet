// Joins missed minutes into unbroken stretches.
import ./blame { Miss, is_in_order, rank }
import ./network { Service, System }

// `systems` are those that were the stalest in it, with the most responsible first.
pub data Episode { service: Service, from: Int, minutes: Int, peak: Miss, systems: List<System> }

spec fn covers(episode: Episode, miss: Miss) -> Bool {
  miss.service == episode.service and episode.from <= miss.minute < episode.from + episode.minutes
}

spec fn is_missed(service: Service, minute: Int, misses: [Miss]) -> Bool {
  any miss in misses { miss.service == service and miss.minute == minute }
}

// Its own service missed every minute of it.
spec fn is_unbroken(episode: Episode, misses: [Miss]) -> Bool {
  episode.minutes > 0 and every minute in episode.from..episode.from + episode.minutes {
    is_missed(episode.service, minute, misses)
  }
}

// It couldn't begin a minute sooner, or end a minute later.
spec fn is_whole(episode: Episode, misses: [Miss]) -> Bool {
  not is_missed(episode.service, episode.from - 1, misses)
    and not is_missed(episode.service, episode.from + episode.minutes, misses)
}

spec fn has_its_peak(episode: Episode, misses: [Miss]) -> Bool {
  misses.has(episode.peak) and covers(episode, episode.peak) and every miss in misses {
    if covers(episode, miss) { miss.loss <= episode.peak.loss }
  }
}

spec fn names_its_systems(episode: Episode, misses: [Miss]) -> Bool {
  every system: System {
    episode.systems.has(system)
      == any miss in misses { covers(episode, miss) and miss.system == system }
  }
}

spec fn is_true(episode: Episode, misses: [Miss]) -> Bool {
  opaque

  is_unbroken(episode, misses)
    and is_whole(episode, misses)
    and has_its_peak(episode, misses)
    and names_its_systems(episode, misses)
}

// The misses have to be in order, as a report's are proved to be.
pub fn join(misses: [Miss]) -> List<Episode> {
  claim result.sum(episode => episode.minutes) == misses.size
  claim if is_in_order(misses) {
    every episode in result { is_true(episode, misses) }
  }

  claim if is_in_order(misses) {
    every miss in misses { result.count(episode => covers(episode, miss)) == 1 }
  }

  var episodes = List<Episode>(), start = 0
  for position, miss in misses {
    invariant episodes.sum(episode => episode.minutes) == start
    invariant start <= position and (position < misses.size or start == position)
    invariant if position < misses.size { is_run(misses[start..position + 1]) }
    invariant is_break(misses, start)
    invariant if is_in_order(misses) {
      every episode in episodes { is_true(episode, misses) }
    }

    invariant if is_in_order(misses) {
      every at, other in misses {
        episodes.count(episode => covers(episode, other)) == Int(at < start)
      }
    }

    if misses.get(position + 1) is some(next) and follows(next, miss) { continue }
    episodes.push(episode_of(misses, start, position + 1))
    start = position + 1
  }

  episodes
}

fn follows(next: Miss, miss: Miss) -> Bool {
  next.service == miss.service and next.minute == miss.minute + 1
}

// One service's minutes, one after another.
spec fn is_run(run: [Miss]) -> Bool {
  every at, miss in run {
    miss.service == run[0].service and miss.minute == run[0].minute + at
  }
}

// No run goes on from the miss before `at` into the one there.
spec fn is_break(misses: [Miss], at: Int) -> Bool {
  if 0 < at < misses.size {
    misses[at].service != misses[at - 1].service or misses[at].minute != misses[at - 1].minute + 1
  }
}

// This takes all the misses, so that it can claim that none outside the run belongs to the episode.
fn episode_of(misses: [Miss], start: Int, end: Int) -> Episode {
  proved require 0 <= start < end <= misses.size
  proved require is_run(misses[start..end]) and is_break(misses, start) and is_break(misses, end)
  claim if is_in_order(misses) {
    every at, miss in misses { covers(result, miss) == (start <= at < end) }
  }

  claim if is_in_order(misses) { is_true(result, misses) }

  run = misses[start..end]
  peak = run.max_by(miss => miss.loss) else panic("an episode has at least one minute")
  systems = rank(run).map(it => it.system)
  episode = Episode { service: peak.service, from: run[0].minute, minutes: run.size, peak, systems }
  prove if is_in_order(misses) {
    every at, miss in misses { covers(episode, miss) == (start <= at < end) }
  }

  prove every minute in episode.from..episode.from + episode.minutes {
    misses[start + minute - episode.from].minute == minute
      and is_missed(episode.service, minute, misses)
  }

  prove is_unbroken(episode, misses)
  prove if is_in_order(misses) { is_whole(episode, misses) }
  prove if is_in_order(misses) { has_its_peak(episode, misses) }
  prove if is_in_order(misses) { names_its_systems(episode, misses) }
  episode
}
