// What must hold of any plan, in any week: a repair does no harm, and order doesn't matter.
import ../invented/replication { Week }
import ../rules/clock
import ../rules/exposure { Track, measure, measure_all }
import ../rules/network { Service, System }
import ../rules/report { Filter, total_missed }
import ../rules/transfers { Transfer, is_safe }
import ./extra_copies { log_with }
import ./plan { Plan, Repair }
import ./trial { missed, part_of, tracks_with }

spec fn is_no_worse(after: Track, before: Track) -> Bool {
  after.service == before.service
    and after.readings.size == before.readings.size
    and every minute, reading in before.readings { after.readings[minute].loss <= reading.loss }
}

// No service loses more at any minute.
spec fn are_no_worse(after: [Track], before: [Track]) -> Bool {
  after.size == before.size and every at, track in before { is_no_worse(after[at], track) }
}

// Plan.add proves that this is the new list, unless the repair replaces one or is refused.
pub proof fn adding_a_repair_raises_no_loss(
  week: Week,
  repairs: List<Repair>,
  added: Repair,
  more: List<Repair>,
) {
  require more == repairs + [added]
  claim are_no_worse(tracks_with(week, more), tracks_with(week, repairs))

  more_copies_are_no_worse(log_with(week, repairs), log_with(week, more))
}

// So the minutes won are never negative.
pub proof fn a_plan_is_no_worse_than_what_happened(week: Week, plan: Plan, filter: Filter) {
  spec happened = measure_all(week.log, clock.week)
  spec planned = tracks_with(week, plan.repairs)
  claim are_no_worse(planned, happened)
  claim missed(planned, filter) <= missed(happened, filter)

  more_copies_are_no_worse(week.log, log_with(week, plan.repairs))
  misses_no_more(planned, happened, filter)
}

pub proof fn worth_is_never_negative(week: Week, plan: Plan, repair: Repair, filter: Filter) {
  spec planned = tracks_with(week, plan.repairs)
  claim part_of(plan, repair, week).worth(planned, filter) >= 0

  spec others = plan.without(repair).repairs
  more_copies_are_no_worse(log_with(week, others), log_with(week, plan.repairs))
  misses_no_more(planned, tracks_with(week, others), filter)
}

// Each of a plan's figures comes from its tracks and its parts.
pub proof fn order_changes_nothing(week: Week, plan: Plan, shuffled: Plan, repair: Repair) {
  require every it: Repair { plan.repairs.has(it) == shuffled.repairs.has(it) }
  claim tracks_with(week, plan.repairs) == tracks_with(week, shuffled.repairs)
  claim part_of(plan, repair, week) == part_of(shuffled, repair, week)

  same_copies_read_the_same(log_with(week, plan.repairs), log_with(week, shuffled.repairs))
  same_copies_read_the_same(
    log_with(week, plan.without(repair).repairs),
    log_with(week, shuffled.without(repair).repairs),
  )
}

proof fn more_copies_are_no_worse(log: [Transfer], more: [Transfer]) {
  require every sent in log { more.has(sent) }
  claim are_no_worse(measure_all(more, clock.week), measure_all(log, clock.week))
}

proof fn same_copies_read_the_same(log: [Transfer], other: [Transfer]) {
  require every sent: Transfer { log.has(sent) == other.has(sent) }
  claim measure_all(log, clock.week) == measure_all(other, clock.week)

  prove every service: Service {
    measure(log, service, clock.week) == measure(other, service, clock.week)
  } by {
    same_track(log, other, service, clock.week)
  }
}

proof fn same_track(log: [Transfer], other: [Transfer], service: Service, minutes: Size) {
  require every sent: Transfer { log.has(sent) == other.has(sent) }

  spec one = measure(log, service, minutes)
  spec two = measure(other, service, minutes)
  claim one == two

  prove every minute, reading in one.readings { reading == two.readings[minute] } by {
    same_reading(log, other, service, minutes, minute)
  }
}

proof fn same_reading(
  log: [Transfer],
  other: [Transfer],
  service: Service,
  minutes: Size,
  minute: Int,
) {
  require every sent: Transfer { log.has(sent) == other.has(sent) }
  require 0 <= minute < minutes

  spec one = measure(log, service, minutes).readings[minute]
  spec two = measure(other, service, minutes).readings[minute]
  claim one == two

  prove every system: System {
    every point: Int {
      is_safe(log, system, minute, point) == is_safe(other, system, minute, point)
    }
  }

  prove one.stalest == two.stalest
  prove one.late_systems == two.late_systems
}

proof fn misses_no_more(after: [Track], before: [Track], filter: Filter) {
  require are_no_worse(after, before)
  claim total_missed(after, filter) <= total_missed(before, filter)

  if before.size > 0 {
    misses_no_more(after[..after.size - 1], before[..before.size - 1], filter)
  }
}
