// The page's title and its controls.
import browser
import icons { Icon }
import widgets/toasts
import ../address
import ../bookmark
import ../commands
import ../dashboard

action copy_link() {
  skip if running

  if await Clipboard.write("{window.origin}{address.path}") {
    toasts.show("Copied a link to this view.", kind: :success)
  } else {
    toasts.show("The link couldn't be copied. It's in the address bar.", kind: :error)
  }
}

view Controls() {
  <div class="controls">
    <select
      aria-label="Invented week"
      value={dashboard.week_number}
      on.change={commands.open_week(value)}
    >
      for number in 1..=bookmark.last_week {
        <option value="{number}">"Invented week {number}"</option>
      }
    </select>
    <button
      class="ghost"
      disabled={not dashboard.is_filtered}
      on.click={commands.clear_filters_and_pin()}
    >
      <Icon name={icons.funnel_x}/><span>"Clear filters"</span>
    </button>
    <button class="ghost" on.click={copy_link()}>
      <Icon name={icons.link}/><span>"Copy link"</span>
    </button>
    <button class="ghost" on.click={commands.run(:help)}>
      <Icon name={icons.book_open}/><span>"How it works"</span>
    </button>
  </div>
}

pub view Masthead() {
  <header>
    <span class="logo"><Icon name={icons.database_backup}/></span>
    <hgroup>
      <h1>"Recovery Site Exposure"</h1>
      <p class="hint">
        "How much recent work each hospital service would have lost, had the main site failed"
      </p>
    </hgroup>
    <Controls/>
  </header>
}
