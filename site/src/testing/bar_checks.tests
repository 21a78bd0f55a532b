// Measures the bars of the links and the hours in pixels, so its tests run in Chromium.
import test_tabs { BrowserTab, css }
import ./oracle { Exposed, Selection }
import ../rules/network { Link, System }

// A bar's length is rounded to a percent, and a small part is drawn larger so that it can be seen.
const smallest_pixels = 2.0

// Compares each bar with the oracle's minutes, and returns their lengths.
pub fn expect_to_scale(tab: BrowserTab, chosen: Selection) -> List<F64> {
  at_any_hour = oracle.misses(chosen.week, chosen.from, chosen.to)
    .filter(it => chosen.services().has(it.service))
  misses = at_any_hour.filter(it => chosen.has_hour_of(it.minute))
  links = Link.all.map(
    link => (".link-row:nth-of-type({Int(link) + 1})", misses.filter(it => it.system.link == link))
  )
  hours = List.filled_by(
    24,
    hour => ("#hour-{hour}", at_any_hour.filter(it => it.minute / 60 % 24 == hour)),
  )

  width = tab.bounding_boxes(css("#links .segments"))[0].width
  height = tab.bounding_box(css("#hour-0")).height
  expect_chart(tab, links, width, chosen.hidden) + expect_chart(tab, hours, height, chosen.hidden)
}

fn expect_chart(
  tab: BrowserTab,
  bars: [(Text, List<Exposed>)],
  room: F64,
  hidden: [System],
) -> List<F64> {
  most = bars.map(it => it.1.size).max() else panic("a chart has bars")
  bars.map(((bar, misses)) => {
    whole = length(tab, "{bar} .segment")
    expect (whole == 0.0) == misses.is_empty()
    if misses.is_empty() { return whole }

    expect (whole - room * F64(misses.size) / F64(most)).abs() <= smallest_pixels
    var parts = Map<Text, Int>()
    for it in misses {
      parts.get_or_insert(
        if hidden.has(it.system) { "hatched" } else { "via-{it.system.link.name}" },
        0,
      ) += 1
    }

    expect tab.count(css("{bar} .segment")) == parts.size
    for part, minutes in parts {
      drawn = length(tab, "{bar} .{part}")
      expect drawn > 0.0
      expect (drawn - whole * F64(minutes) / F64(misses.size)).abs()
        < smallest_pixels * F64(parts.size - 1) + 0.1
    }

    whole
  })
}

// A link's bar lies down, and an hour's stands up.
pub fn length(tab: BrowserTab, segments: Str) -> F64 {
  if tab.count(css(segments)) == 0 { return 0.0 }
  is_upright = segments.starts_with("#hour")
  tab.bounding_boxes(css(segments)).sum(box => if is_upright { box.height } else { box.width })
}
