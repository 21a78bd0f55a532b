// The page's title and its controls.
import browser
import icons { Icon }
import widgets/toasts
import ../address
import ../bookmark
import ../commands
import ../dashboard
import ../failure

action copy_link() {
  skip if running

  if await Clipboard.write("{window.origin}{address.path}") {
    toasts.show("Copied a link to this view.", kind: :success)
  } else {
    toasts.show("The link couldn't be copied. It's in the address bar.", kind: :error)
  }
}

view Controls() {
  <div class="controls">
    <select
      aria-label="Invented week"
      value={dashboard.week_number}
      on.change={
        failure.clear_pin()
        dashboard.show_week(value)
      }
      on.keydown={
        // The list of keys has "Zoom in" as a capital, which would pick the next "Invented week".
        if event.shift and event.key.lower_ascii() == "i" and not (event.ctrl or event.meta) {
          event.prevent_default()
        }
      }
    >
      for number in 1..=bookmark.last_week {
        <option value="{number}">"Invented week {number}"</option>
      }
    </select>
    <button
      class="ghost"
      disabled={not dashboard.is_filtered}
      on.click={
        failure.clear_pin()
        dashboard.clear_filters()
      }
    >
      <Icon name={icons.funnel_x}/><span>"Clear filters"</span>
    </button>
    <button class="ghost" on.click={copy_link()}>
      <Icon name={icons.link}/><span>"Copy link"</span>
    </button>
    <button class="ghost" on.click={commands.run(:help)}>
      <Icon name={icons.book_open}/><span>"How it works"</span>
    </button>
  </div>
}

pub view Masthead() {
  <header>
    <span class="logo"><Icon name={icons.database_backup}/></span>
    <hgroup>
      <h1>"Recovery Site Exposure"</h1>
      <p class="hint">
        "How much recent work each hospital service would have lost, had the main site failed"
      </p>
    </hgroup>
    <Controls/>
  </header>
}
