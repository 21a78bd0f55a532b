import icons { Icon }
import widgets/tooltips
import ./dragging
import ./views/bars { Hours, Links }
import ./views/details { Details }
import ./views/lanes { Lanes }
import ./views/overview { Overview }
import ./views/ranking { Ranking }
import ./views/summary { Summary }

view Page() {
  <main on.keydown.escape={dragging.cancel()}>
    <header>
      <span class="logo"><Icon name={icons.database_backup}/></span>
      <hgroup>
        <h1>"Recovery Site Exposure"</h1>
        <p class="hint">
          "How much recent work each hospital service would have lost, had the main site failed"
        </p>
      </hgroup>
    </header>
    <div class="charts" id="charts"><Summary/><Overview/><Lanes/></div>
    <div class="breakdowns"><Ranking/><Links/><Hours/></div>
    <Details/>
    <tooltips.Tooltips/>
  </main>
}
