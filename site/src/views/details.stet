// The tables at the foot of the page.
import browser
import icons { Icon }
import widgets/tabs
import ../dashboard
import ../files/log_file
import ./stretch_table { StretchTable }
import ./log_table { LogTable }
import ./week_table { WeekTable }

table Tab   | label: Str {
  stretches | "Missed targets"
  log       | "Transfer log"
  weeks     | "All weeks"
}

fn download_log() {
  text = log_file.to_csv(dashboard.week.log, dashboard.filter)
  Files.download(File([text], "transfers-week-{dashboard.week_number}.csv"))
}

pub view Details() {
  var selected = Tab.stretches

  <section class="panel" id="details" aria-label="Details">
    <header>
      <tabs.Tabs
        id="tables"
        aria-label="Tables"
        items={Tab.all}
        selected={@selected}
        on.select={@selected = value}
      >
        view label(tab) { {tab.label} }
      </tabs.Tabs>
      if @selected == :log {
        <button class="small" on.click={download_log()}>
          <Icon name={icons.download}/>"Download CSV"
        </button>
      }
    </header>
    <tabs.Panel id="tables">
      match @selected {
        :stretches => <StretchTable/>
        :log => <LogTable/>
        :weeks => <WeekTable/>
      }
    </tabs.Panel>
  </section>
}
