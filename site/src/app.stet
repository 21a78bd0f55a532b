import icons { Icon }
import widgets/shortcuts
import widgets/tooltips
import ./commands
import ./dragging
import ./views/bars { Hours, Links }
import ./views/details { Details }
import ./views/help { Help }
import ./views/lanes { Lanes }
import ./views/overview { Overview }
import ./views/ranking { Ranking }
import ./views/summary { Summary }

view Page() {
  var listener = shortcuts.Listener()

  <main
    on.keydown.escape={dragging.cancel()}
    on.keydown={if @listener.press(event, commands.all) is some(chosen) { commands.run(chosen) }}
  >
    <header>
      <span class="logo"><Icon name={icons.database_backup}/></span>
      <hgroup>
        <h1>"Recovery Site Exposure"</h1>
        <p class="hint">
          "How much recent work each hospital service would have lost, had the main site failed"
        </p>
      </hgroup>
      <button class="ghost" on.click={commands.run(:help)}>
        <Icon name={icons.book_open}/>"How it works"
      </button>
    </header>
    <div class="charts" id="charts"><Summary/><Overview/><Lanes/></div>
    <div class="breakdowns"><Ranking/><Links/><Hours/></div>
    <Details/>
    if commands.shows_help { <Help/> }
    <tooltips.Tooltips/>
  </main>
}
