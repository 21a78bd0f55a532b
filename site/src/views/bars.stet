// Missed minutes by link and by hour. Each bar is also a filter.
import ../dashboard
import ../rules/breakdown { Bar }
import ../rules/clock { Hour }
import ../rules/network { Link }
import ./wording

pub view Links() {
  live bars =
    Link.all.map(link => breakdown.for_link(link, dashboard.figures.misses, dashboard.hidden))
  live most = longest(@bars)

  <section class="panel" id="links" aria-label="Links">
    <header>
      <h2>"Links"</h2>
      <p class="hint">"Untick one to put its systems out of view."</p>
    </header>
    for link in Link.all {
      <LinkRow link={link} bar={@bars[Int(link)]} most={@most}/>
    }
    <p class="hint">"A link carries all of its systems' minutes, even when it wasn't at fault."</p>
  </section>
}

view LinkRow(link: Link, bar: Bar, most: Int) {
  live is_in_view = link.systems().any(system => not dashboard.hidden.has(system))

  <div class="link-row">
    <label>
      <input
        type="checkbox"
        checked={@is_in_view}
        on.change={dashboard.set_in_view(link.systems(), checked)}
      />
      {link.label}
    </label>
    <span class="segments"><Segments bar={bar} most={most}/></span>
    <span class="minutes">{wording.minutes(bar.total())}</span>
  </div>
}

pub view Hours() {
  live bars = List.filled_by(
    24,
    hour => breakdown.for_hour(hour, dashboard.misses_at_any_hour, dashboard.hidden),
  )
  live most = longest(@bars)

  <section class="panel" id="hours" aria-label="Hours of the day">
    <header>
      <h2>"Hours of the day"</h2>
      if dashboard.hours.is_empty() {
        <p class="hint">"Click some to count only those."</p>
      } else {
        <button class="link" on.click={dashboard.count_hours([])}>"Count all hours"</button>
      }
    </header>
    <div class="hours" class.filtered={not dashboard.hours.is_empty()}>
      for hour in 0..24 {
        <HourButton hour={hour} bar={@bars[hour]} most={@most}/>
      }
    </div>
    <div class="hour-labels hint" aria-hidden="true">
      for quarter in 0..4 { <span>{clock.time_of_day(quarter * 6 * clock.hour)}</span> }
    </div>
  </section>
}

view HourButton(hour: Hour, bar: Bar, most: Int) {
  live missed = if dashboard.span.reaches(hour) {
    "{bar.total()} min over target"
  } else {
    "not in this span"
  }

  live label = "{hour.zero_pad(2)}:00 to {(hour + 1).zero_pad(2)}:00, {@missed}"

  <button
    class="plain segments"
    id="hour-{hour}"
    aria-label={@label}
    data-tip={@label}
    aria-pressed={dashboard.hours.has(hour)}
    on.click={dashboard.toggle_hour(hour)}
  >
    <Segments bar={bar} most={most}/>
  </button>
}

// The total alone sets a bar's length, and its parts only share that out. So however it's split
// and rounded, what's out of view can't change it.
view Segments(bar: Bar, most: Int) {
  if bar.total() > 0 {
    <span class="total" style.flex-basis="{bar.total() * 100 / most}%">
      for link in Link.all {
        minutes = bar.in_view[Int(link)]
        if minutes > 0 {
          <span class="segment filled via-{link.name}" style.flex-grow="{minutes}"></span>
        }
      }
      if bar.out_of_view > 0 {
        <span class="segment hatched" style.flex-grow="{bar.out_of_view}"></span>
      }
    </span>
  }
}

fn longest(bars: [Bar]) -> Int { bars.map(bar => bar.total()).max() else 0 }
