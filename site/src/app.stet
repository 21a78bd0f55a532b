import widgets/shortcuts
import widgets/toasts
import widgets/tooltips
import ./commands
import ./dragging
import ./views/bars { Hours, Links }
import ./views/details { Details }
import ./views/help { Help }
import ./views/lanes { Lanes }
import ./views/masthead { Masthead }
import ./views/overview { Overview }
import ./views/ranking { Ranking }
import ./views/summary { Summary }

view Page() {
  var listener = shortcuts.Listener()

  <main
    on.keydown.escape={dragging.cancel()}
    on.keydown={if @listener.press(event, commands.all) is some(chosen) { commands.run(chosen) }}
  >
    <Masthead/>
    <div class="charts" id="charts"><Summary/><Overview/><Lanes/></div>
    <div class="breakdowns"><Ranking/><Links/><Hours/></div>
    <Details/>
    if commands.shows_help { <Help/> }
    <toasts.ToastList/>
    <tooltips.Tooltips/>
  </main>
}
