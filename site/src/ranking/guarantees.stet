// What must hold of the ranking and of its file, with or without a plan. The rules come first, and
// the steps in their proofs are at the end.
import ../rules/blame { Miss }
import ../rules/exposure { Track, has_each_service }
import ../rules/network { Service, System }
import ../rules/report { Filter, Report, is_ranked, report, total_missed }
import ./sheet { split }
import ./standings { Standing, compare }

// `report` proves this of its results.
spec fn are_ranked(happened: Report, planned: Report?, hidden: [System]) -> Bool {
  is_ranked(happened, hidden) and (if planned is some(found) { is_ranked(found, hidden) })
}

spec fn minutes_due_to(system: System, misses: [Miss]) -> Int {
  misses.count(miss => miss.system == system)
}

spec fn minutes_hidden(misses: [Miss], hidden: [System]) -> Int {
  misses.count(miss => hidden.has(miss.system))
}

// No system has two rows, and a miss has a row just if its system is in view.
spec fn has_a_row_for_each(rows: [Standing], misses: [Miss], hidden: [System]) -> Bool {
  (every system: System { rows.count(it => it.system == system) <= 1 })
    and (every it in rows { not hidden.has(it.system) })
    and every miss in misses {
      hidden.has(miss.system) or rows.any(it => it.system == miss.system)
    }
}

pub proof fn each_responsible_system_has_its_true_row(
  happened: Report,
  planned: Report?,
  hidden: [System],
) {
  require are_ranked(happened, planned, hidden)

  spec rows = compare(happened, planned).rows
  claim every at, it in happened.ranking { rows[at].system == it.system }
  claim has_a_row_for_each(rows, happened.misses, hidden)
  claim every it in rows {
    it.minutes.happened == minutes_due_to(it.system, happened.misses)
      and it.alone == happened.alone(it.system)
  }

  claim if planned is some(found) {
    has_a_row_for_each(rows, found.misses, hidden) and every it in rows {
      it.minutes.with_plan == minutes_due_to(it.system, found.misses)
    }
  } else {
    rows.size == happened.ranking.size and every it in rows { it.minutes.with_plan is none }
  }

  spec systems = standings.responsible(happened, planned)
  prove every system: System {
    rows.count(it => it.system == system) == systems.count(it => it == system)
  }

  prove every it in rows { not hidden.has(it.system) }
  if planned is some(found) {
    prove every it in rows {
      found.minutes_of(it.system) == minutes_due_to(it.system, found.misses)
    } by {
      finds_its_minutes(it.system, found, hidden)
    }
  }
}

pub proof fn minutes_out_of_view_are_mentioned_if_there_are_any(
  happened: Report,
  planned: Report?,
  hidden: [System],
) {
  require are_ranked(happened, planned, hidden)
  claim (compare(happened, planned).out_of_view is none)
    == (minutes_hidden(happened.misses, hidden) == 0
      and (if planned is some(found) { minutes_hidden(found.misses, hidden) == 0 }))
}

pub proof fn the_file_has_the_rankings_figures(
  happened: Report,
  planned: Report?,
  hidden: [System],
) {
  spec shown = compare(happened, planned)
  spec file = split(happened, planned, hidden)
  claim file.rows.map(it => it.figures) == shown.rows
  claim file.out_of_view?.figures == shown.out_of_view and file.total.figures == shown.total
}

// The harm to prevent: a manager who reads off a better figure than their service really had.
pub proof fn a_total_is_its_services_missed_minutes(
  tracks: [Track],
  planned: Report?,
  filter: Filter,
  service: Service,
) {
  require has_each_service(tracks)

  spec total = split(report(tracks, filter), planned, filter.hidden).total
  claim total.by_service[Int(service)]
    == if filter.includes(service) {
      blame.minutes_over(tracks[Int(service)], filter.period)
    } else {
      0
    }

  claim total.figures.happened == total_missed(tracks, filter)
  claim total.figures.with_plan == planned?.misses.size

  spec own = report(tracks, filter).misses.filter(it => it.service == service)
  prove total.by_service[Int(service)] == own.size
}

pub proof fn a_cell_is_its_systems_minutes_for_its_service(
  tracks: [Track],
  planned: Report?,
  filter: Filter,
  service: Service,
) {
  require has_each_service(tracks)

  spec rows = split(report(tracks, filter), planned, filter.hidden).rows
  claim every it in rows {
    it.by_service[Int(service)]
      == if filter.includes(service) {
        blame.minutes_due_to(it.figures.system, tracks[Int(service)], filter.period)
      } else {
        0
      }
  }

  spec own = report(tracks, filter).misses.filter(it => it.service == service)
  prove own
    == if filter.includes(service) {
      blame.misses_in(tracks[Int(service)], filter.period)
    } else {
      []
    }

  prove every it in rows {
    it.by_service[Int(service)] == minutes_due_to(it.figures.system, own)
  } by {
    a_cell_counts_its_misses(it.figures.system, service, report(tracks, filter).misses)
  }
}

pub proof fn a_rows_cells_add_up_to_its_minutes(
  happened: Report,
  planned: Report?,
  hidden: [System],
) {
  require are_ranked(happened, planned, hidden)

  spec rows = split(happened, planned, hidden).rows
  claim every it in rows { it.by_service.sum() == it.figures.minutes.happened }

  each_responsible_system_has_its_true_row(happened, planned, hidden)
  prove every it in rows {
    it.by_service.sum() == minutes_due_to(it.figures.system, happened.misses)
  } by {
    each_miss_has_one_service(happened.misses.filter(miss => miss.system == it.figures.system))
  }
}

// A line or a figure that's none adds nothing to its column.
pub proof fn the_total_adds_up_the_minutes(happened: Report, planned: Report?, hidden: [System]) {
  require are_ranked(happened, planned, hidden)

  spec shown = compare(happened, planned)
  claim shown.total.happened
    == shown.rows.sum(it => it.minutes.happened) + (shown.out_of_view?.happened else 0)
  claim if planned is not none {
    shown.total.with_plan
      == shown.rows.sum(it => it.minutes.with_plan else 0) + (shown.out_of_view?.with_plan else 0)
  }

  each_responsible_system_has_its_true_row(happened, planned, hidden)
  each_miss_has_one_line(shown.rows, happened.misses, hidden)
  if planned is some(found) { each_miss_has_one_line(shown.rows, found.misses, hidden) }
}

pub proof fn the_total_adds_up_a_services_column(
  happened: Report,
  planned: Report?,
  hidden: [System],
  service: Service,
) {
  require are_ranked(happened, planned, hidden)

  spec file = split(happened, planned, hidden)
  spec column = Int(service)
  claim file.total.by_service[column]
    == file.rows.sum(it => it.by_service[column])
      + (file.out_of_view.map(it => it.by_service[column]) else 0)

  spec rows = compare(happened, planned).rows
  spec own = happened.misses.filter(it => it.service == service)
  each_responsible_system_has_its_true_row(happened, planned, hidden)
  each_miss_has_one_line(rows, own, hidden)
  prove file.total.by_service[column] == own.size
  prove minutes_hidden(own, hidden) <= minutes_hidden(happened.misses, hidden)
  prove minutes_hidden(own, hidden)
    == happened.misses.filter(it => hidden.has(it.system)).count(it => it.service == service)
  prove (file.out_of_view.map(it => it.by_service[column]) else 0) == minutes_hidden(own, hidden)
  prove every at, it in file.rows {
    it.by_service[column] == minutes_due_to(rows[at].system, own)
  } by {
    a_cell_counts_its_misses(rows[at].system, service, happened.misses)
  }

  prove file.rows.sum(it => it.by_service[column]) == rows.sum(it => minutes_due_to(it.system, own))
}

// Looking a system up in a ranking gives all of its minutes, even if that's none.
proof fn finds_its_minutes(system: System, found: Report, hidden: [System]) {
  require is_ranked(found, hidden) and not hidden.has(system)
  claim found.minutes_of(system) == minutes_due_to(system, found.misses)
}

proof fn a_cell_counts_its_misses(system: System, service: Service, misses: [Miss]) {
  claim sheet.by_service(misses.filter(it => it.system == system))[Int(service)]
    == minutes_due_to(system, misses.filter(it => it.service == service))
}

proof fn each_miss_has_one_service(misses: [Miss]) {
  claim sheet.by_service(misses).sum() == misses.size

  if misses.size > 0 { each_miss_has_one_service(misses[..misses.size - 1]) }
}

proof fn each_miss_has_one_line(rows: [Standing], misses: [Miss], hidden: [System]) {
  require has_a_row_for_each(rows, misses, hidden)
  claim rows.sum(it => minutes_due_to(it.system, misses)) + minutes_hidden(misses, hidden)
    == misses.size

  rows_share_out(rows, misses)
}

proof fn rows_share_out(rows: [Standing], misses: [Miss]) {
  require every system: System { rows.count(it => it.system == system) <= 1 }
  claim rows.sum(it => minutes_due_to(it.system, misses))
    == misses.count(miss => rows.any(it => it.system == miss.system))

  if rows.size > 0 { rows_share_out(rows[..rows.size - 1], misses) }
}
