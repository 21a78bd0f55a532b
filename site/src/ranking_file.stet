// The ranking as a file, with each system's minutes split by service.
import csv
import ./plans/trial { Compared }
import ./rules/clock { Hour }
import ./rules/network { Service, System }
import ./rules/report { Filter, Report }

// `by_service` has a figure for every service, in the lanes' order. It's 0 for one that the filter
// leaves out.
data Figures { by_service: List<Int>, minutes: Int, with_plan: Int }

data Row { system: System, figures: Figures, alone: Int }

// The total counts what's out of view, so that hiding a system makes no service look safer.
data Sheet { rows: List<Row>, out_of_view: Figures, total: Figures }

fn split(happened: Report, planned: Report?, hidden: [System]) -> Sheet {
  Sheet {
    rows: trial.compare(happened.ranking, planned?.ranking else []).map(it => row(it, happened)),
    out_of_view: Figures {
      by_service: Service.all.map(
        service => happened.misses.count(it => it.service == service and hidden.has(it.system))
      ),
      minutes: happened.out_of_view,
      with_plan: planned?.out_of_view else 0,
    },
    total: Figures {
      by_service: Service.all.map(service => happened.misses.count(it => it.service == service)),
      minutes: happened.misses.size,
      with_plan: planned?.misses.size else 0,
    },
  }
}

fn row(of: Compared, happened: Report) -> Row {
  Compared { system, minutes, with_plan } = of
  by_service = Service.all.map(
    service => happened.misses.count(it => it.service == service and it.system == system)
  )

  Row { system, figures: Figures { by_service, minutes, with_plan }, alone: happened.alone(system) }
}

// Both reports are for `filter`. `planned` is none if there's no plan.
pub fn to_csv(week: Int, filter: Filter, happened: Report, planned: Report?) -> Text {
  Sheet { rows, out_of_view, total } = split(happened, planned, filter.hidden)
  columns = Columns {
    services: Service.all.filter(service => filter.includes(service)),
    has_plan: planned is not none,
  }

  var writer = csv.Writer.for_people(',')
  writer.write_row(["Week {week}", filter.period.span.label(), hours_label(filter.period.hours)])
  writer.write_row(columns.headings())
  for it in rows {
    writer.write_row(columns.cells(it.system.label, it.figures, "{it.alone}"))
  }

  if out_of_view.minutes > 0 or out_of_view.with_plan > 0 {
    writer.write_row(columns.cells("Out of view", out_of_view))
  }

  writer.write_row(columns.cells("Total", total))
  writer.take_text()
}

data Columns { services: List<Service>, has_plan: Bool }

fn Columns.headings(self) -> List<Text> {
  var cells: List<Text> = ["System"]
  for service in @services { cells.push(service.label) }
  cells += ["Minutes", "Alone"]
  if @has_plan { cells.push("With plan") }
  cells
}

fn Columns.cells(self, label: Str, figures: Figures, alone: Str = "") -> List<Text> {
  var cells: List<Text> = [label]
  for service in @services { cells.push("{figures.by_service[Int(service)]}") }
  cells += ["{figures.minutes}", alone]
  if @has_plan { cells.push("{figures.with_plan}") }
  cells
}

// An address can give an hour twice, as in `hours=1.01`.
fn hours_label(hours: [Hour]) -> Text {
  if hours.is_empty() { return "All hours" }
  var label = "Hours"
  for hour in 0..24 {
    if hours.has(hour) { label += " {hour.zero_pad(2)}" }
  }

  label
}
