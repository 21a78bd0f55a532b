// The transfers behind the selection's figures.
import fields
import extra/data_table
import ../dashboard
import ../rules/clock
import ../rules/listing
import ../rules/network { Link }
import ../rules/transfers { Outcome, Transfer }
import ./paging { paging }

data Row { system: Text, link: Link, outcome: Outcome, taken: Int, ended: Int, transit: Int }
Row is fields.Fields

const columns = [
  data_table.column("system", "System"),
  data_table.column("link", "Link"),
  data_table.column("outcome", "Outcome"),
  data_table.column("taken", "Taken"),
  data_table.column("ended", "Ended"),
  data_table.column("transit", "On the way"),
]

fn row_of(sent: Transfer) -> Row {
  Transfer { system, taken, ended, outcome } = sent
  Row { system: system.label, link: system.link, outcome, taken, ended, transit: ended - taken }
}

pub view LogTable() {
  live pages = paging()
  live rows = listing.select(dashboard.week.log, dashboard.filter).map(row_of)
  live out_of_view = listing.out_of_view(dashboard.filter).map(system => system.label)
  live table = data_table.table(
    @rows,
    row => "{row.system} {row.taken}",
    columns,
    @pages.query,
    default_sort: "taken",
    on.query: @pages.set(value),
  )

  if not @out_of_view.is_empty() {
    <p id="not-listed" role="status">
      <span class="swatch hatched"></span>
      "Out of view, and not listed: {@out_of_view.join(", ")}"
    </p>
  }
  <data_table.Table
    table={@table}
    label="Transfers"
    empty="No transfer is in view."
    class="listing"
  >
    view cell(row, field) {
      match field {
        "link" => <span><span class="swatch via-{row.link.name}"></span>{row.link.label}</span>
        "outcome" => <span class="badge" class.danger={row.outcome == :failed}>
          {row.outcome.name}
        </span>
        "taken" => "{clock.day_and_time(row.taken)}"
        "ended" => "{clock.day_and_time(row.ended)}"
        "transit" => "{clock.duration(row.transit)}"
        else => "{@table.cell_text(row, field)}"
      }
    }
  </data_table.Table>
  <data_table.Footer table={@table}/>
}
