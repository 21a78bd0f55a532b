// The page's state: which week it shows and how that's filtered. Everything else follows from
// those.
import ./charts/sawtooth
import ./invented/replication
import ./rules/clock { Hour }
import ./rules/exposure
import ./rules/network { Service, System }
import ./rules/period { Period, Span }
import ./rules/report { Filter }
import ./rules/scores { worst_of }

// The page opens on a stormy Friday, where there's something to see.
const first_week = 4
const first_span = Span { from: 4 * clock.day, to: 5 * clock.day }

pub var week_number = first_week
pub var span = first_span
pub var hours: List<Hour> = []
pub var focus: Service? = none
pub var hidden: List<System> = []

pub live week = replication.invent_week(@week_number)
pub live tracks = Service.all.map(service => exposure.measure(@week.log, service, clock.week))
pub live shapes = @tracks.map(track => sawtooth.draw(track.readings, track.service.target))

pub live filter = Filter {
  period: Period { span: @span, hours: @hours },
  service: @focus,
  hidden: @hidden,
}

pub live figures = report.report(@tracks, @filter)
pub live included_scores = @figures.scores.filter(score => @filter.includes(score.service))
pub live worst = worst_of(@included_scores)

// The chart of hours ignores its own filter, so that there's still something to choose from.
pub live misses_at_any_hour =
  report.find_misses(@tracks, Filter { ..@filter, period: Period { span: @span } })

pub fn show_span(chosen: Span) { @span = chosen }

pub fn toggle_focus(service: Service) {
  @focus = if @focus == service { none } else { service }
}

pub fn count_hours(chosen: List<Hour>) { @hours = chosen }

pub fn toggle_hour(hour: Hour) {
  if @hours.has(hour) { @hours.retain(other => other != hour) } else { @hours.push(hour) }
}

pub fn hide_only(systems: List<System>) { @hidden = systems }

pub fn set_in_view(systems: [System], is_in_view: Bool) {
  @hidden.retain(system => not systems.has(system))
  if not is_in_view { @hidden.extend(systems) }
}
