// The copies that a repair would have sent. They meet the week's incidents as the logged ones did,
// but have none of their luck, and are assumed to slow no other copy.
import ../invented/incidents { Incident }
import ../invented/replication { Week, finish_time, full_speed, suffers }
import ../rules/clock
import ../rules/transfers { Transfer, log_start }
import ./plan { Repair }

// The claims in this file say 1440, and not log_start, so that one slip can't move both the first
// turn and what it's checked against. That turn is last Sunday at 00:00, or minute -1440.

// The repair has a turn at `minute`, and no incident is stopping its system from taking copies.
spec fn can_copy(repair: Repair, incidents: [Incident], minute: Int) -> Bool {
  (minute + 1440) % repair.interval == 0 and not any it in incidents {
    it.from <= minute < it.to and it.story.trouble == :stalled(repair.system)
  }
}

pub fn sent_by(repair: Repair, incidents: [Incident]) -> List<Transfer> {
  claim every sent in result {
    sent.system == repair.system and can_copy(repair, incidents, sent.taken)
  }

  claim every later, sent in result {
    every earlier in 0..later { result[earlier].ended <= sent.taken }
  }

  claim every minute in -1440..clock.week {
    if can_copy(repair, incidents, minute) {
      any sent in result { sent.taken == minute or sent.taken < minute < sent.ended }
    }
  }

  claim every sent in result {
    (sent.outcome == :failed) == any it in incidents {
      it.from <= sent.taken < it.to and it.story.trouble == :corrupted(repair.system)
    }
  }

  Repair { system, link, interval } = repair
  var copies = List<Transfer>(), free_from = log_start
  for taken in log_start..clock.week {
    invariant every sent in copies { sent.ended <= free_from }
    invariant free_from == log_start
      or any sent in copies { sent.taken < taken and sent.ended == free_from }

    is_turn = (taken - log_start) % interval == 0
    if not is_turn or taken < free_from or suffers(incidents, :stalled(system), taken) { continue }

    ended = finish_time(link, taken, system.transit * full_speed, incidents)
    is_spoiled = suffers(incidents, :corrupted(system), taken)
    copies.push(Transfer {
      system,
      taken,
      ended,
      outcome: if is_spoiled { :failed } else { :arrived },
    })

    free_from = ended
  }

  copies
}

// The log as it would have been. The rules can read a log in any order.
pub fn log_with(week: Week, repairs: [Repair]) -> List<Transfer> {
  claim every sent: Transfer {
    result.has(sent)
      == (week.log.has(sent) or any repair in repairs { sent_by(repair, week.incidents).has(sent) })
  }

  week.log + repairs.flat_map(repair => sent_by(repair, week.incidents))
}
