// Measures the bars of the links and the hours in pixels, so its tests run in Chromium.
import test_tabs { BrowserTab, css }

// A link's bar lies down, and an hour's stands up.
pub fn length(tab: BrowserTab, segments: Str) -> F64 {
  if tab.count(css(segments)) == 0 { return 0.0 }
  is_upright = segments.starts_with("#hour")
  tab.bounding_boxes(css(segments)).sum(box => if is_upright { box.height } else { box.width })
}
