// The page's state: which week it shows and how that's filtered. Everything else follows from
// those.
import ./charts/sawtooth
import ./invented/replication
import ./rules/clock
import ./rules/exposure
import ./rules/network { Service, System }
import ./rules/period { Period, Span }
import ./rules/report { Filter }

// The page opens on a stormy Friday, where there's something to see.
const first_week = 4
const first_span = Span { from: 4 * clock.day, to: 5 * clock.day }

pub var week_number = first_week
pub var span = first_span
pub var hidden: List<System> = []

pub live week = replication.invent_week(@week_number)
pub live tracks = Service.all.map(service => exposure.measure(@week.log, service, clock.week))
pub live shapes = @tracks.map(track => sawtooth.draw(track.readings, track.service.target))
pub live filter = Filter { period: Period { span: @span }, hidden: @hidden }
pub live figures = report.report(@tracks, @filter)

pub fn show_span(chosen: Span) { @span = chosen }

pub fn hide_only(systems: List<System>) { @hidden = systems }

pub fn set_in_view(systems: [System], is_in_view: Bool) {
  @hidden.retain(system => not systems.has(system))
  if not is_in_view { @hidden.extend(systems) }
}
