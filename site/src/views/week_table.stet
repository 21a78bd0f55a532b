// Every week's minutes over target, since one week can flatter a plan.
import fields
import worker
import extra/data_table { Query }
import ../bookmark { WeekNumber, last_week }
import ../commands
import ../dashboard
import ../planning
import ../plans/weeks { Question, Totals }
import ../rules/period { whole_week }

// Its figures are none until they've been worked out.
data Row { week: Int, happened: Int?, with_plan: Int?, won: Int? }
Row is fields.Fields

// `by_week` is none if no worker could be started.
data Answer { asked: Question, by_week: List<Totals>? }

live columns = [
  data_table.column("week", "Week"),
  data_table.column("happened", "Happened"),
  data_table.column("with_plan", "With plan", cell_class: "planned"),
  data_table.column("won", "Won", cell_class: "planned"),
].filter(column => planning.tried is not none or column.field is "week" | "happened")

fn row_of(week: Int, totals: Totals?) -> Row {
  Row { week, happened: totals?.happened, with_plan: totals?.with_plan, won: totals?.won() }
}

fn figure(minutes: Int?) -> Text { minutes?.with_commas() else "…" }

fn open_whole(week: WeekNumber) {
  commands.open_week(week)
  dashboard.show_span(whole_week)
  Window.scroll_to("charts")
}

pub view WeekTable() {
  var answer: Answer? = none
  var query = Query { page_size: last_week }
  live asked = Question {
    plan: planning.chosen,
    hours: dashboard.hours,
    service: dashboard.service,
  }

  // An answer is kept with its question, so that an earlier one can't show even for a frame.
  live current = if @answer?.asked == @asked { @answer } else { none }
  live by_week = @current?.by_week
  live rows = List.filled_by(last_week, it => row_of(it + 1, @by_week.map(all => all[it])))
  live table = data_table.table(
    @rows,
    row => "{row.week}",
    @columns,
    @query,
    default_sort: "week",
    on.query: @query = value,
  )

  // This takes seconds in all, so it's done off the page's own thread.
  task work_out {
    restart on @asked

    question = copy @asked
    numbers = List.filled_by(last_week, it => it + 1)
    found = await all_of(numbers, number => await worker.run(() => weeks.totals(number, question)))
    complete = if found.has(none) { none } else { found.filter_map(it => it) }
    @answer = Answer { asked: question, by_week: complete }
  }

  <Sums totals={@by_week.map(all => weeks.add_up(all))}/>
  <p class="hint" role="status">
    if @current is none {
      "Working out all {last_week} weeks…"
    } else if @by_week is none {
      "The weeks couldn't be worked out. Reload the page to try again."
    } else {
      "Minutes over target for {dashboard.service?.label else "every service"}, in {if dashboard.hours.is_empty() { "all" } else { "the chosen" }} hours of each whole week."
    }
  </p>
  <data_table.Table table={@table} label="All weeks" cards={false} class="listing compact weeks">
    view cell(row, field) {
      match field {
        "week" => <button
          class="link row-link"
          aria-current={row.week == dashboard.week_number}
          on.click={open_whole(row.week)}
        >
          "Week {row.week}"
        </button>
        "happened" => "{figure(row.happened)}"
        "with_plan" => "{figure(row.with_plan)}"
        else => "{figure(row.won)}"
      }
    }
  </data_table.Table>
}

view Sums(totals: Totals?) {
  <dl id="week-totals">
    <div><dt class="hint">"Total, as it happened"</dt><dd>{figure(totals?.happened)}</dd></div>
    if planning.tried is not none {
      <div class="planned">
        <dt class="hint">"With plan"</dt><dd>{figure(totals?.with_plan)}</dd>
      </div>
      <div class="planned"><dt class="hint">"Won"</dt><dd>{figure(totals?.won())}</dd></div>
    }
  </dl>
}
