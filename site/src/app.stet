import widgets/toasts
import widgets/tooltips
import ./commands
import ./planning
import ./views/bars { Hours, Links }
import ./views/details { Details }
import ./views/help { Help }
import ./views/lanes { Lanes }
import ./views/masthead { Masthead }
import ./views/overview { Overview }
import ./views/plan_panel { PlanPanel }
import ./views/ranking { Ranking }
import ./views/repair_form { RepairForm }
import ./views/summary { Summary }

view Page() {
  <main on.keydown={commands.press(event)}>
    <Masthead/>
    <div class="charts">
      <div class="charts" id="charts"><Summary/><Overview/><Lanes/></div>
      <PlanPanel/>
    </div>
    // The ranking changes its height, so it comes last, where it can't move a filter from under the
    // pointer.
    <div class="breakdowns"><Links/><Hours/><Ranking/></div>
    <Details/>
    if commands.shows_help { <Help/> }
    if planning.started is some(system) { <RepairForm first={system}/> }
    <toasts.ToastList/>
    <tooltips.Tooltips/>
  </main>
}
