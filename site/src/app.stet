import icons { Icon }
import ./views/lanes { Lanes }

view Page() {
  <main>
    <header>
      <span class="logo"><Icon name={icons.database_backup}/></span>
      <hgroup>
        <h1>"Recovery Site Exposure"</h1>
        <p class="hint">
          "How much recent work each hospital service would have lost, had the main site failed"
        </p>
      </hgroup>
    </header>
    <Lanes/>
  </main>
}
