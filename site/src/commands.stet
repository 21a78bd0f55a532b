// What the keys do, and the buttons and menus that share their work or change more than one thing.
import widgets/shortcuts { Command }
import ./bookmark { WeekNumber }
import ./charts/brush
import ./dashboard
import ./failure
import ./pointer
import ./rules/period { whole_week }

pub table Action | label: Str                      | keys: Str {
  earlier        | "Earlier"                       | "["
  later          | "Later"                         | "]"
  zoom_in        | "Zoom in"                       | "i"
  zoom_out       | "Zoom out"                      | "o"
  whole_week     | "Whole week"                    | "w"
  fail_sooner    | "Fail a minute sooner"          | ","
  fail_later     | "Fail a minute later"           | "."
  start_here     | "Start the span at that minute" | "s"
  end_here       | "End the span with that minute" | "e"
  replay         | "Replay or pause"               | "p"
  unpin          | "Unpin"                         | "u"
  help           | "How it works"                  | "?"
}

pub const all = Action.all.map(id => Command { id, label: id.label, keys: id.keys })

pub var shows_help = false
var listener = shortcuts.Listener()

pub fn close_help() { @shows_help = false }

// Every key that's pressed outside a dialog comes here.
pub fn press(event: KeyEvent) {
  if event.key == "Escape" and not event.shift { pointer.cancel_drag() }

  // A menu counts as a text field, since a letter picks an option there. It keeps the focus after
  // it closes, so the shortcuts come first. While it's open, the browser keeps the keys for it.
  is_in_menu = event.in_text_field and not Window.find("select:focus", "").is_empty()

  // The list of keys has "Zoom in" as a capital, which would pick the next "Invented week".
  if is_in_menu and event.shift and event.key.lower_ascii() == "i" { event.prevent_default() }

  key = KeyEvent { ..event, in_text_field: event.in_text_field and not is_in_menu }
  if @listener.press(key, all) is some(chosen) { run(chosen) }
}

pub fn run(chosen: Action) {
  // Abandoning a drag puts the brush back, and moving the moment mustn't change the span.
  if chosen is not :fail_sooner | :fail_later | :replay | :unpin { pointer.cancel_drag() }
  span = copy dashboard.span
  match chosen {
    :earlier => dashboard.show_span(brush.shifted(span, -span.length()))
    :later => dashboard.show_span(brush.shifted(span, span.length()))
    :zoom_in => dashboard.show_span(brush.halved(span, failure.minute))
    :zoom_out => dashboard.show_span(brush.doubled(span))
    :whole_week => dashboard.show_span(whole_week)
    :fail_sooner => failure.pin(failure.minute - 1)
    :fail_later => failure.pin(failure.minute + 1)
    :start_here => dashboard.show_span(brush.with_start(span, failure.minute))
    :end_here => dashboard.show_span(brush.with_end(span, failure.minute + 1))
    :replay => failure.toggle_replay()
    :unpin => failure.unpin()
    :help => @shows_help = true
  }
}

// A pinned minute belongs to its week.
pub fn open_week(number: WeekNumber) {
  if number != dashboard.week_number { failure.clear_pin() }
  dashboard.show_week(number)
}

pub fn clear_filters_and_pin() {
  failure.clear_pin()
  dashboard.clear_filters()
}
