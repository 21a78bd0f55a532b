// The page's state: which week it shows and how that's filtered. Everything else follows from
// those.
import ./address
import ./bookmark { WeekNumber }
import ./charts/sawtooth
import ./invented/replication
import ./rules/clock { Hour }
import ./rules/exposure
import ./rules/network { Service, System }
import ./rules/period { Period, Span, whole_week }
import ./rules/report { Filter }
import ./rules/scores { worst_of }

var opened = address.read_view()
pub var week_number = @opened.week
pub var span = @opened.filter.period.span
pub var hours = @opened.filter.period.hours
pub var service = @opened.filter.service
pub var hidden = @opened.filter.hidden

pub live week = replication.invent_week(@week_number)
pub live tracks = exposure.measure_all(@week.log, clock.week)
pub live shapes = @tracks.map(track => sawtooth.draw(track.readings, track.service.target))

pub live filter = Filter {
  period: Period { span: @span, hours: @hours },
  service: @service,
  hidden: @hidden,
}

pub live is_filtered = @filter != Filter {}
pub live counts_nothing = @filter.period.is_empty()
pub live figures = report.report(@tracks, @filter)
pub live included_scores = @figures.scores.filter(score => @filter.includes(score.service))
pub live worst = worst_of(@included_scores)

// The chart of hours ignores its own filter, so that there's still something to choose from.
pub live misses_at_any_hour =
  report.find_misses(@tracks, Filter { ..@filter, period: Period { span: @span } })

// The chosen service opens, to show a lane for each of its systems that's in view.
pub fn has_lane_for(service: Service, system: System) -> Bool {
  @service == service and not @hidden.has(system)
}

pub fn show_week(number: WeekNumber) { @week_number = number }

pub fn show_span(chosen: Span) { @span = chosen }

pub fn toggle_service(chosen: Service) {
  @service = if @service == chosen { none } else { chosen }
}

pub fn count_hours(chosen: List<Hour>) { @hours = chosen }

pub fn toggle_hour(hour: Hour) {
  if @hours.has(hour) { @hours.retain(other => other != hour) } else { @hours.push(hour) }
}

pub fn hide_only(systems: List<System>) { @hidden = systems }

pub fn set_in_view(systems: [System], is_in_view: Bool) {
  @hidden.retain(system => not systems.has(system))
  if not is_in_view { @hidden.extend(systems) }
}

pub fn clear_filters() {
  @span = whole_week
  @hours = []
  @service = none
  @hidden = []
}
