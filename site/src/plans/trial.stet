// What a plan would have won in one week. It's measured by the same rules as what happened.
import ../invented/replication { Week }
import ../rules/clock
import ../rules/exposure { Track, measure_all }
import ./extra_copies { log_with }
import ./plan { Repair }

pub fn tracks_with(week: Week, repairs: [Repair]) -> List<Track> {
  measure_all(log_with(week, repairs), clock.week)
}
