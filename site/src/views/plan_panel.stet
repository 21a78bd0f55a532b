// The repairs that are being tried.
import fields
import icons { Icon }
import extra/data_table
import ../dashboard
import ../planning
import ../plans/plan { Repair }
import ../plans/trial { Part, Trial }
import ../rules/network { System }
import ./wording

data Row { repair: Repair, system: Text, link: Text, worth: Int, link_time: Int }
Row is fields.Fields

const columns = [
  data_table.column("system", "Extra copies of"),
  data_table.column("link", "Over"),
  data_table.column("repair.interval", "Every"),
  data_table.column("worth", "Worth", cell_class: "planned"),
  data_table.column("link_time", "Link time", cell_class: "planned"),
  data_table.actions_column("Remove"),
]

fn row_of(part: Part, tried: Trial) -> Row {
  Row {
    repair: part.repair,
    system: part.repair.system.label,
    link: part.repair.link.label,
    worth: part.worth(tried.tracks, dashboard.filter),
    link_time: part.link_time(dashboard.filter.period),
  }
}

pub view PlanPanel() {
  live suggested = dashboard.figures.ranking.first()?.system else System.all[0]

  <section class="panel" id="plan" aria-label="Plan" tabindex="-1">
    <header>
      <h2>"Plan"</h2>
      <div class="row end">
        if planning.tried is not none {
          <button class="ghost small" on.click={planning.remove_all()}>"Remove all repairs"</button>
        }
        <button class="small" on.click={planning.start_repair(@suggested)}>
          <Icon name={icons.wrench}/>"Add a repair"
        </button>
      </div>
    </header>
    if planning.tried is some(tried) {
      <Repairs tried={tried}/>
      <p class="hint">
        "Worth: how many more minutes would be missed without it, keeping the others."
      </p>
      <p class="hint">
        "Link time: the counted minutes in which one of its copies would be on its way."
      </p>
    } else {
      <p class="hint">
        "Send extra copies of a system over any link, and see what they would have won."
      </p>
    }
    <p class="hint">"Extra copies are assumed to slow no other copy."</p>
  </section>
}

view Repairs(tried: Trial) {
  live rows = tried.parts.map(part => row_of(part, tried))
  live table = data_table.table(@rows, row => "{row.system} {row.link}", columns)

  <data_table.Table table={@table} label="Repairs" class="listing">
    view cell(row, field) {
      match field {
        "repair.interval" => "{row.repair.interval} min"
        "worth" => "{wording.minutes(row.worth)}"
        "link_time" => "{wording.minutes(row.link_time)}"
        "actions" => <RemoveButton repair={row.repair}/>
        else => "{@table.cell_text(row, field)}"
      }
    }
  </data_table.Table>
}

view RemoveButton(repair: Repair) {
  <button
    class="ghost icon small"
    aria-label="Remove {repair.system.label} over {repair.link.label}"
    data-tip="Remove this repair"
    on.click={planning.remove(repair)}
  >
    <Icon name={icons.x}/>
  </button>
}
