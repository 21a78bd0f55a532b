// Slow, plain answers about a plan. They come from README.md's rules, and share no code with the
// page's.
import ../invented/incidents { Incident, Story }
import ../invented/replication
import ./oracle { Exposed, Selection }
import ../plans/plan { Repair }
import ../rules/network { Link }
import ../rules/transfers { Outcome, Transfer }

// Returns each service's loss in each minute of the span, had these repairs been in place.
pub fn losses(chosen: Selection, repairs: [Repair]) -> List<Exposed> {
  week = replication.invent_week(chosen.week)
  var log = week.log
  for repair in repairs { log += copies(repair, week.incidents) }
  oracle.losses_in(log, chosen.from, chosen.to)
}

pub fn misses(chosen: Selection, repairs: [Repair]) -> List<Exposed> {
  services = chosen.services()
  losses(chosen, repairs).filter(
    it => it.loss > it.service.target and services.has(it.service) and chosen.has_hour_of(it.minute)
  )
}

// Plays a repair out a minute at a time, until its last copy has ended.
pub fn copies(repair: Repair, incidents: [Incident]) -> List<Transfer> {
  var sent = List<Transfer>(), left = 0, minute = -1440
  while minute < 10_080 or left > 0 {
    stories = incidents.filter(it => it.from <= minute < it.to).map(it => it.story)
    is_stalled =
      stories.any(it => (it, repair.system) is (:full_disk, :orders) | (:upgrade, :index))
    is_spoiled =
      stories.any(it => (it, repair.system) is (:checksums, :images) | (:wrong_key, :blood))
    if (minute + 1440) % repair.interval == 0 and left <= 0 and not is_stalled {
      outcome: Outcome = if is_spoiled { :failed } else { :arrived }
      sent.push(Transfer { system: repair.system, taken: minute, ended: minute, outcome })
      left = repair.system.transit * 100
    }

    if left > 0 {
      left -= percent_speed(repair.link, minute, stories)
      sent[sent.size - 1].ended = minute + 1
    }

    minute += 1
  }

  sent
}

fn percent_speed(link: Link, minute: Int, stories: [Story]) -> Int {
  hour = (minute + 1440) / 60 % 24
  match link {
    :fiber if stories.has(:fiber_cut) => 0
    :microwave if stories.has(:storm) => 6
    :trunk if stories.has(:research) => 15
    :trunk if 9 <= hour < 12 and 0 <= minute < 7200 => 36
    :vpn if stories.has(:certificate) => 0
    :vpn if 1 <= hour < 3 => 25
    else => 100
  }
}
