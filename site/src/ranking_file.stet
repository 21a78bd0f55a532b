// The ranking as a file, with each system's minutes split by service.
import csv
import ./plans/trial { Compared }
import ./rules/blame { Miss }
import ./rules/clock { Hour }
import ./rules/exposure { Track, has_each_service }
import ./rules/network { Service, System }
import ./rules/report { Filter, Report, is_ranked, report, total_missed }

// `by_service` has a figure for every service, in the lanes' order. It's 0 for one that the filter
// leaves out.
data Figures { by_service: List<Int>, minutes: Int, with_plan: Int }

data Row { system: System, figures: Figures, alone: Int }

// The total counts what's out of view, so that hiding a system makes no service look safer.
data Sheet { rows: List<Row>, out_of_view: Figures, total: Figures }

fn split(happened: Report, planned: Report, hidden: [System]) -> Sheet {
  Sheet {
    rows: trial.compare(happened.ranking, planned.ranking).map(it => row(it, happened)),
    out_of_view: Figures {
      by_service: Service.all.map(
        service => happened.misses.count(it => it.service == service and hidden.has(it.system))
      ),
      minutes: happened.out_of_view,
      with_plan: planned.out_of_view,
    },
    total: Figures {
      by_service: Service.all.map(service => happened.misses.count(it => it.service == service)),
      minutes: happened.misses.size,
      with_plan: planned.misses.size,
    },
  }
}

fn row(of: Compared, happened: Report) -> Row {
  claim result.figures.by_service.sum() == happened.misses.count(it => it.system == of.system)
  claim every service: Service {
    result.figures.by_service[Int(service)]
      == happened.misses.filter(it => it.service == service).count(it => it.system == of.system)
  }

  proof each_miss_has_one_service(happened.misses, of.system)
  Compared { system, minutes, with_plan } = of
  by_service = Service.all.map(
    service => happened.misses.count(it => it.service == service and it.system == system)
  )

  Row { system, figures: Figures { by_service, minutes, with_plan }, alone: happened.alone(system) }
}

const nothing_missed = Report { scores: [], misses: [], ranking: [], out_of_view: 0 }

// Both reports are for `filter`. `planned` is none if there's no plan.
pub fn to_csv(week: Int, filter: Filter, happened: Report, planned: Report?) -> Text {
  Sheet { rows, out_of_view, total } = split(happened, planned else nothing_missed, filter.hidden)
  columns = Columns {
    services: Service.all.filter(service => filter.includes(service)),
    has_plan: planned is not none,
  }

  var writer = csv.Writer.for_people(',')
  writer.write_row(["Week {week}", filter.period.span.label(), hours_label(filter.period.hours)])
  writer.write_row(columns.headings())
  for it in rows {
    writer.write_row(columns.cells(it.system.label, it.figures, "{it.alone}"))
  }

  if out_of_view.minutes > 0 or out_of_view.with_plan > 0 {
    writer.write_row(columns.cells("Out of view", out_of_view))
  }

  writer.write_row(columns.cells("Total", total))
  writer.take_text()
}

data Columns { services: List<Service>, has_plan: Bool }

fn Columns.headings(self) -> List<Text> {
  var cells: List<Text> = ["System"]
  for service in @services { cells.push(service.label) }
  cells += ["Minutes", "Alone"]
  if @has_plan { cells.push("With plan") }
  cells
}

fn Columns.cells(self, label: Str, figures: Figures, alone: Str = "") -> List<Text> {
  var cells: List<Text> = [label]
  for service in @services { cells.push("{figures.by_service[Int(service)]}") }
  cells += ["{figures.minutes}", alone]
  if @has_plan { cells.push("{figures.with_plan}") }
  cells
}

// An address can give an hour twice, as in `hours=1.01`.
fn hours_label(hours: [Hour]) -> Text {
  if hours.is_empty() { return "All hours" }
  var label = "Hours"
  for hour in 0..24 {
    if hours.has(hour) { label += " {hour.zero_pad(2)}" }
  }

  label
}

proof fn each_miss_has_one_service(misses: [Miss], system: System) {
  claim Service.all.sum(
    service => misses.count(it => it.service == service and it.system == system)
  ) == misses.count(it => it.system == system)

  if misses.size > 0 { each_miss_has_one_service(misses[..misses.size - 1], system) }
}

// The harm to prevent: a manager who reads off a better figure than their service really had.
pub proof fn a_total_is_its_services_missed_minutes(
  tracks: [Track],
  planned: Report,
  filter: Filter,
  service: Service,
) {
  require has_each_service(tracks)

  spec total = split(report(tracks, filter), planned, filter.hidden).total
  claim total.by_service[Int(service)]
    == if filter.includes(service) {
      blame.minutes_over(tracks[Int(service)], filter.period)
    } else {
      0
    }

  claim total.minutes == total_missed(tracks, filter)
  claim total.with_plan == planned.misses.size

  spec own = report(tracks, filter).misses.filter(it => it.service == service)
  prove total.by_service[Int(service)] == own.size
}

pub proof fn a_cell_is_its_systems_minutes_for_its_service(
  tracks: [Track],
  planned: Report,
  filter: Filter,
  service: Service,
) {
  require has_each_service(tracks)
  claim every it in split(report(tracks, filter), planned, filter.hidden).rows {
    it.figures.by_service[Int(service)]
      == if filter.includes(service) {
        blame.minutes_due_to(it.system, tracks[Int(service)], filter.period)
      } else {
        0
      }
  }

  spec misses = report(tracks, filter).misses
  spec own = misses.filter(it => it.service == service)
  prove own
    == if filter.includes(service) {
      blame.misses_in(tracks[Int(service)], filter.period)
    } else {
      []
    }

  prove every it in split(report(tracks, filter), planned, filter.hidden).rows {
    it.figures.by_service[Int(service)] == own.count(miss => miss.system == it.system)
  }
}

// `report` proves that its result meets this requirement.
pub proof fn the_rows_are_the_rankings(happened: Report, planned: Report, hidden: [System]) {
  require is_ranked(happened, hidden) and is_ranked(planned, hidden)

  spec rows = split(happened, planned, hidden).rows
  claim every at, it in happened.ranking { rows[at].system == it.system }
  claim every system: System { rows.count(it => it.system == system) <= 1 }
  claim every it in rows { not hidden.has(it.system) }
  claim every it in rows {
    it.figures.minutes == happened.misses.count(miss => miss.system == it.system)
      and it.figures.with_plan == planned.misses.count(miss => miss.system == it.system)
      and it.alone == happened.alone(it.system)
  }

  claim every it in rows { it.figures.by_service.sum() == it.figures.minutes }

  trial.compares_every_minute(happened, planned, hidden)
}

pub proof fn the_total_adds_up_each_column(
  happened: Report,
  planned: Report,
  hidden: [System],
  service: Service,
) {
  require is_ranked(happened, hidden) and is_ranked(planned, hidden)

  spec sheet = split(happened, planned, hidden)
  claim sheet.total.by_service[Int(service)]
    == sheet.rows.sum(it => it.figures.by_service[Int(service)])
      + sheet.out_of_view.by_service[Int(service)]
  claim sheet.total.minutes == sheet.rows.sum(it => it.figures.minutes) + sheet.out_of_view.minutes
  claim sheet.total.with_plan
    == sheet.rows.sum(it => it.figures.with_plan) + sheet.out_of_view.with_plan

  spec compared = trial.compare(happened.ranking, planned.ranking)
  spec own = happened.misses.filter(it => it.service == service)
  trial.compares_every_minute(happened, planned, hidden)
  each_miss_has_one_line(compared, own, hidden)
  each_miss_has_one_line(compared, happened.misses, hidden)
  each_miss_has_one_line(compared, planned.misses, hidden)
  prove sheet.total.by_service[Int(service)] == own.size
  prove sheet.out_of_view.by_service[Int(service)]
    == happened.misses.count(it => it.service == service and hidden.has(it.system))
  prove sheet.out_of_view.by_service[Int(service)] == own.count(miss => hidden.has(miss.system))
  prove sheet.rows == compared.map(it => row(it, happened))
  prove every it in compared {
    row(it, happened).figures.by_service[Int(service)]
      == own.count(miss => miss.system == it.system)
  }

  prove sheet.rows.sum(it => it.figures.by_service[Int(service)])
    == compared.sum(it => own.count(miss => miss.system == it.system))
  prove sheet.rows.sum(it => it.figures.minutes)
    == compared.sum(it => happened.misses.count(miss => miss.system == it.system))
  prove sheet.rows.sum(it => it.figures.with_plan)
    == compared.sum(it => planned.misses.count(miss => miss.system == it.system))
}

proof fn each_miss_has_one_line(rows: [Compared], misses: [Miss], hidden: [System]) {
  require every system: System { rows.count(it => it.system == system) <= 1 }
  require every it in rows { not hidden.has(it.system) }
  require every miss in misses {
    hidden.has(miss.system) or rows.any(it => it.system == miss.system)
  }

  claim rows.sum(it => misses.count(miss => miss.system == it.system))
      + misses.count(miss => hidden.has(miss.system))
    == misses.size

  rows_share_out(rows, misses)
}

proof fn rows_share_out(rows: [Compared], misses: [Miss]) {
  require every system: System { rows.count(it => it.system == system) <= 1 }
  claim rows.sum(it => misses.count(miss => miss.system == it.system))
    == misses.count(miss => rows.any(it => it.system == miss.system))

  if rows.size > 0 { rows_share_out(rows[..rows.size - 1], misses) }
}
