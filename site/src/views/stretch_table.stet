// Each stretch that a service spent over its target, in the selection.
import fields
import icons { Icon }
import extra/data_table
import ../charts/brush
import ../dashboard
import ../failure
import ../rules/clock
import ../rules/stretches { Stretch }
import ../rules/network { Link }
import ./paging { paging }
import ./wording

data Row {
  service: Text,
  systems: Text,
  link: Link,
  from: Int,
  minutes: Int,
  peak: Int,
  peak_minute: Int,
}

Row is fields.Fields

const columns = [
  data_table.column("service", "Service"),
  data_table.column("systems", "Waiting on"),
  data_table.column("from", "When"),
  data_table.column("minutes", "Over target"),
  data_table.column("peak", "Peak loss"),
  data_table.actions_column("Inspect"),
]

fn row_of(stretch: Stretch) -> Row {
  Row {
    service: stretch.service.label,
    systems: stretch.systems.map(system => system.label).join(", "),
    link: stretch.systems[0].link,
    from: stretch.from,
    minutes: stretch.minutes,
    peak: stretch.peak.loss,
    peak_minute: stretch.peak.minute,
  }
}

fn Row.when(self) -> Text { clock.range_label(@from, @from + @minutes) }

fn inspect(row: Row) {
  dashboard.show_span(brush.around(row.from, row.from + row.minutes))
  failure.pin(row.peak_minute)
  Window.scroll_into_view("charts")
}

pub view StretchTable() {
  live pages = paging()
  live rows = stretches.join(dashboard.figures.misses).map(row_of)
  live table = data_table.table(
    @rows,
    row => "{row.service} {row.from}",
    columns,
    @pages.query,
    default_sort: "-minutes",
    on.query: @pages.set(value),
  )
  live why_empty = wording.why_empty("There are none in this selection.")

  <data_table.Table table={@table} label="Missed targets" empty={@why_empty} class="listing">
    view cell(row, field) {
      match field {
        "systems" => <span><span class="swatch via-{row.link.name}"></span>{row.systems}</span>
        "from" => "{row.when()}"
        "minutes" => "{row.minutes} min"
        "peak" => "{clock.duration(row.peak)}"
        "actions" => <InspectButton row={row}/>
        else => "{@table.cell_text(row, field)}"
      }
    }
  </data_table.Table>
  <data_table.Footer table={@table}/>
}

view InspectButton(row: Row) {
  <button
    class="ghost icon small"
    aria-label="Inspect {row.service}, {row.when()}"
    data-tip="Zoom to its peak"
    on.click={inspect(row)}
  >
    <Icon name={icons.scan_search}/>
  </button>
}
