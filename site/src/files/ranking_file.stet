// The ranking as a CSV file.
import csv
import ../ranking/sheet { Sheet }
import ../ranking/standings { Minutes, Standing }
import ../rules/clock { Hour }
import ../rules/network { Service }
import ../rules/report { Filter, Report }

// Both reports are for `filter`. `planned` is none if there's no plan.
pub fn to_csv(week: Int, filter: Filter, happened: Report, planned: Report?) -> Text {
  Sheet { rows, out_of_view, total } = sheet.split(happened, planned, filter.hidden)
  services = Service.all.filter(service => filter.includes(service))

  var writer = csv.Writer.for_people(',')
  writer.write_row(["Week {week}", filter.period.span.label(), hours_label(filter.period.hours)])
  writer.write_row(headings(services, planned))
  for row in rows {
    Standing { system, minutes, alone } = row.figures
    writer.write_row(cells(system.label, services, row.by_service, minutes, alone: "{alone}"))
  }

  if out_of_view is some(line) {
    writer.write_row(cells("Out of view", services, line.by_service, line.figures))
  }

  writer.write_row(cells("Total", services, total.by_service, total.figures))
  writer.take_text()
}

fn headings(services: [Service], planned: Report?) -> List<Text> {
  var found: List<Text> = ["System"]
  for service in services { found.push(service.label) }
  found += ["Minutes", "Alone"]
  if planned is not none { found.push("With plan") }
  found
}

fn cells(
  label: Str,
  services: [Service],
  by_service: [Int],
  minutes: Minutes,
  alone: Str = "",
) -> List<Text> {
  var found: List<Text> = [label]
  for service in services { found.push("{by_service[Int(service)]}") }
  found += ["{minutes.happened}", alone]
  if minutes.with_plan is some(with_plan) { found.push("{with_plan}") }
  found
}

// An address can give an hour twice, as in `hours=1.01`.
fn hours_label(hours: [Hour]) -> Text {
  if hours.is_empty() { return "All hours" }
  var label = "Hours"
  for hour in 0..24 {
    if hours.has(hour) { label += " {hour.zero_pad(2)}" }
  }

  label
}
