// A view of the dashboard, written as an address's query so that it can be reloaded or shared.
import ./charts/brush
import ./plans/plan { Plan, Repair, read_interval }
import ./rules/clock { Hour }
import ./rules/network { Link, Service, System }
import ./rules/period { Period, Span }
import ./rules/report { Filter }

pub const last_week = 52

pub type WeekNumber = Int where 1 <= it <= last_week
pub data Bookmark { week: WeekNumber, filter: Filter, pinned: Int? = none, plan: Plan = Plan() }

// The page opens on a stormy Friday, where there's something to see.
pub const opening = Bookmark {
  week: 4,
  filter: Filter { period: Period { span: Span { from: 4 * clock.day, to: 5 * clock.day } } },
}

pub fn write(mark: Bookmark) -> Text {
  Filter { period, service, hidden } = mark.filter
  var query = "week={mark.week}&from={period.span.from}&to={period.span.to}"
  if not period.hours.is_empty() {
    query += "&hours={period.hours.map(hour => "{hour}").join(".")}"
  }

  if service is some(chosen) { query += "&service={chosen.name}" }
  if not hidden.is_empty() {
    query += "&hide={hidden.map(system => system.name).join(".")}"
  }

  if mark.pinned is some(minute) { query += "&at={minute}" }
  if not mark.plan.is_empty() {
    repairs = mark.plan.repairs.map(it => "{it.system.name}-{it.link.name}-{it.interval}")
    query += "&plan={repairs.join(".")}"
  }

  query
}

// Any part that's missing, or makes no sense, is as it is when the page opens.
pub fn parse(query: Str) -> Bookmark {
  hours = words(query, "hours").filter_map(word => Hour.of(try word.to_int()))
  hidden = words(query, "hide").filter_map(word => System.from_name(word))
  service = Service.from_name(value(query, "service"))
  span = span_in(query) else opening.filter.period.span
  Bookmark {
    week: WeekNumber.of(value(query, "week").to_int() else 0) else opening.week,
    filter: Filter { period: Period { span, hours }, service, hidden },
    pinned: value(query, "at").to_int(),
    plan: plan_in(query),
  }
}

fn span_in(query: Str) -> Span? {
  from = (try value(query, "from").to_int()).clamp(0, clock.week)
  to = (try value(query, "to").to_int()).clamp(0, clock.week)
  brush.fit(from, to - from)
}

// Each repair is entered in turn. A repeated word counts too, since it may undo a replacement.
fn plan_in(query: Str) -> Plan {
  var entered = Plan()
  for word in value(query, "plan").split('.') {
    [system_name, link_name, digits] = word.split('-').list() else continue
    system = System.from_name(system_name) else continue
    link = Link.from_name(link_name) else continue
    entered.add(Repair { system, link, interval: read_interval(digits) }) catch _ { continue }
  }

  entered
}

fn value(query: Str, name: Str) -> Text {
  for pair in query.split('&') {
    if pair.strip_prefix("{name}=") is some(found) { return found }
  }

  ""
}

fn words(query: Str, name: Str) -> List<Text> {
  var found = List<Text>()
  for word in value(query, name).split('.') {
    if not found.has(word) { found.push(word) }
  }

  found
}
