// The page's title and its controls. This also keeps the address up to date.
import browser
import icons { Icon }
import router
import widgets/toasts
import ../bookmark { Bookmark }
import ../commands
import ../dashboard
import ../failure
import ../planning

live mark = Bookmark {
  week: dashboard.week_number,
  filter: dashboard.filter,
  pinned: failure.pinned,
  plan: planning.chosen,
}

live address = "{router.url.cut('?').0.cut('#').0}?{bookmark.write(@mark)}"

// A drag or a replay needn't be slowed here, since the router keeps within a browser's limit on
// changes of address.
task keep_address {
  restart on @mark, router.url

  if dashboard.in_address() != @mark and Href.on_this_site(@address) is some(current) {
    router.replace(current)
  }
}

action copy_link() {
  skip if running

  // The browser's own address can be a moment behind, after a burst of changes.
  if await Clipboard.write("{window.origin}{@address}") {
    toasts.show("Copied a link to this view.", kind: :success)
  } else {
    toasts.show("The link couldn't be copied. It's in the address bar.", kind: :error)
  }
}

view Controls() {
  <div class="controls">
    <select
      aria-label="Invented week"
      value={dashboard.week_number}
      on.change={
        failure.clear_pin()
        dashboard.show_week(value)
      }
      on.keydown={
        // The list of keys has "Zoom in" as a capital, which would pick the next "Invented week".
        if event.shift and event.key.lower_ascii() == "i" and not (event.ctrl or event.meta) {
          event.prevent_default()
        }
      }
    >
      for number in 1..=bookmark.last_week {
        <option value="{number}">"Invented week {number}"</option>
      }
    </select>
    <button
      class="ghost"
      disabled={not dashboard.is_filtered}
      on.click={
        failure.clear_pin()
        dashboard.clear_filters()
      }
    >
      <Icon name={icons.funnel_x}/><span>"Clear filters"</span>
    </button>
    <button class="ghost" on.click={copy_link()}>
      <Icon name={icons.link}/><span>"Copy link"</span>
    </button>
    <button class="ghost" on.click={commands.run(:help)}>
      <Icon name={icons.book_open}/><span>"How it works"</span>
    </button>
  </div>
}

pub view Masthead() {
  <header>
    <span class="logo"><Icon name={icons.database_backup}/></span>
    <hgroup>
      <h1>"Recovery Site Exposure"</h1>
      <p class="hint">
        "How much recent work each hospital service would have lost, had the main site failed"
      </p>
    </hgroup>
    <Controls/>
  </header>
}
