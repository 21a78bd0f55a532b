// The systems that are responsible for missed targets, and those that have been put out of view.
import browser
import fields
import icons { Icon }
import text_search
import extra/data_table
import widgets/combobox { MultiSelect, Option }
import ../dashboard
import ../planning
import ../ranking/standings { Minutes, Standing }
import ../files/ranking_file
import ../rules/network { System }
import ./wording

data Row { system: System, name: Text, minutes: Int, alone: Int, with_plan: Int? }
Row is fields.Fields

live columns = [
  data_table.column("name", "System"),
  data_table.column("minutes", "Minutes"),
  data_table.column("alone", "Alone"),
  data_table.column("with_plan", "With plan", cell_class: "planned"),
  data_table.actions_column("Repair or hide", width: 60),
].filter(column => planning.tried is not none or column.field != "with_plan")

fn row_of(standing: Standing) -> Row {
  Standing { system, minutes, alone } = standing
  Row { system, name: system.label, minutes: minutes.happened, alone, with_plan: minutes.with_plan }
}

fn download() {
  week = dashboard.week_number
  text = ranking_file.to_csv(week, dashboard.filter, dashboard.figures, planning.figures)
  Files.download(File([text], "ranking-week-{week}.csv"))
}

pub view Ranking() {
  live ranked = standings.compare(dashboard.figures, planning.figures)
  live rows = @ranked.rows.map(row_of)
  live table = data_table.table(@rows, row => row.name, @columns, default_sort: "-minutes")
  live most = @rows.first()?.minutes else 1
  live why_empty = if dashboard.figures.misses.is_empty() {
    "No target was missed in this selection."
  } else {
    "Every system that's responsible is out of view."
  }

  <section class="panel" id="ranking" aria-label="Systems responsible">
    <header>
      <h2>"Systems responsible"</h2>
      <button class="small" disabled={dashboard.counts_nothing} on.click={download()}>
        <Icon name={icons.download}/>"Download ranking"
      </button>
      if dashboard.service is some(service) {
        <button
          class="small"
          aria-label="Stop filtering by {service.label}"
          on.click={dashboard.toggle_service(service)}
        >
          {service.label}<Icon name={icons.x}/>
        </button>
      }
    </header>
    <data_table.Table
      table={@table}
      label="Ranking of systems"
      empty={wording.why_empty(@why_empty)}
      cards={false}
      class="ranks compact"
    >
      view cell(row, field) {
        match field {
          "name" => <NameAndBar row={row} most={@most}/>
          "actions" => <span class="buttons">
            <RepairButton system={row.system}/><HideButton system={row.system}/>
          </span>
          else => "{@table.cell_text(row, field)}"
        }
      }
    </data_table.Table>
    <p class="hint">"Alone: the minutes won back by fixing only that system."</p>
    if planning.tried is not none {
      <p class="hint planned">"With plan: its minutes, had the plan's repairs been made."</p>
    }
    <OutOfView minutes={@ranked.out_of_view}/>
  </section>
}

view NameAndBar(row: Row, most: Int) {
  {row.name}
  if row.minutes > 0 {
    <span class="bar via-{row.system.link.name}" style.width="{row.minutes * 100 / most}%"></span>
  }
}

view RepairButton(system: System) {
  <button
    class="ghost icon small"
    aria-label="Repair {system.label}"
    data-tip="Try a repair"
    on.click={planning.start_repair(system)}
  >
    <Icon name={icons.wrench}/>
  </button>
}

view HideButton(system: System) {
  <button
    class="ghost icon small"
    aria-label="Hide {system.label}"
    data-tip="Put out of view"
    on.click={dashboard.set_in_view([system], false)}
  >
    <Icon name={icons.eye_off}/>
  </button>
}

fn option(system: System) -> Option { Option { value: system.name, label: system.label } }

view OutOfView(minutes: Minutes?) {
  var search = ""
  live matches = System.all.filter(system => text_search.contains(system.label, @search))

  <div class="out-of-view">
    if minutes is some(hidden) {
      <p id="out-of-view" role="status">
        <span class="swatch hatched"></span>
        <strong>"{hidden.happened.with_commas()} min out of view."</strong>
        " They still count. "
        if hidden.with_plan is some(with_plan) {
          <span class="planned">"With plan, {with_plan.with_commas()} min."</span>
        }
      </p>
    }
    <MultiSelect
      aria-label="Systems out of view"
      placeholder="Put a system out of view…"
      chosen={dashboard.hidden.map(option)}
      options={@matches.map(option)}
      on.search={@search = value}
      on.change={dashboard.hide_only(value.filter_map(it => System.from_name(it.value)))}
    />
  </div>
}
