// The page's address. The state starts from what it holds, and it then follows the state.
import router
import ./bookmark { Bookmark }
import ./dashboard
import ./failure
import ./planning

live current = Bookmark {
  week: dashboard.week_number,
  filter: dashboard.filter,
  pinned: failure.pinned,
  plan: planning.chosen,
}

// This is never behind, as the browser's own address can be after a burst of changes.
pub live path = "{router.url.cut('?').0.cut('#').0}?{bookmark.write(@current)}"

pub fn read_view() -> Bookmark { bookmark.parse(router.url.cut('#').0.cut('?').1 else "") }

// A drag or a replay needn't be slowed here, since the router keeps within a browser's limit on
// changes of address.
task keep_up {
  restart on @current, router.url

  if read_view() != @current and Href.on_this_site(@path) is some(href) { router.replace(href) }
}
