// The copies that a repair would have sent. They meet the week's incidents as the logged ones did,
// but have none of their luck, and are assumed to slow no other copy.
import ../invented/incidents { Incident }
import ../invented/replication { Week, finish_time, full_speed, suffers }
import ../rules/clock
import ../rules/transfers { Transfer, log_start }
import ./plan { Repair }

pub fn sent_by(repair: Repair, incidents: [Incident]) -> List<Transfer> {
  Repair { system, link, interval } = repair
  var copies = List<Transfer>(), free_from = log_start
  for taken in log_start..clock.week by interval {
    if taken < free_from or suffers(incidents, :stalled(system), taken) { continue }

    ended = finish_time(link, taken, system.transit * full_speed, incidents)
    is_spoiled = suffers(incidents, :corrupted(system), taken)
    copies.push(Transfer {
      system,
      taken,
      ended,
      outcome: if is_spoiled { :failed } else { :arrived },
    })

    free_from = ended
  }

  copies
}

// The log as it would have been. The rules can read a log in any order.
pub fn log_with(week: Week, repairs: [Repair]) -> List<Transfer> {
  week.log + repairs.flat_map(repair => sent_by(repair, week.incidents))
}
