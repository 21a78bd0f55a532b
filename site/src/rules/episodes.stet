// Joins missed minutes into unbroken stretches.
import ./blame { Miss, rank }
import ./network { Service, System }

// `systems` are those that were the stalest in it, with the most responsible first.
pub data Episode { service: Service, from: Int, minutes: Int, peak: Miss, systems: List<System> }

// Each service's misses have to be together, and in order, as they are in a report.
pub fn join(misses: [Miss]) -> List<Episode> {
  claim result.sum(episode => episode.minutes) == misses.size

  var episodes = List<Episode>(), start = 0
  for position, miss in misses {
    invariant episodes.sum(episode => episode.minutes) == start
    invariant start <= position and (position < misses.size or start == position)

    if misses.get(position + 1) is some(next) and follows(next, miss) { continue }
    episodes.push(episode_of(misses[start..position + 1]))
    start = position + 1
  }

  episodes
}

fn follows(next: Miss, miss: Miss) -> Bool {
  next.service == miss.service and next.minute == miss.minute + 1
}

fn episode_of(run: [Miss]) -> Episode {
  peak = run.max_by(miss => miss.loss) else panic("an episode has at least one minute")
  systems = rank(run).map(it => it.system)
  Episode { service: peak.service, from: run[0].minute, minutes: run.size, peak, systems }
}
