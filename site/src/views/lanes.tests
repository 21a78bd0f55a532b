import test_tabs { css, open_tab }
import ../chart_checks { minutes_filled }
import ../gestures { lane_chart, start_drag, text }
import ../oracle { friday, saturday }
import ../rules/network { Service }

with test_tabs

test "each lane gives its service's minutes over target, and its peak" {
  tab = open_tab("/")
  losses = oracle.losses(4, friday, saturday)
  for service in Service.all {
    own = losses.filter(it => it.service == service).map(it => it.loss)
    missed = own.count(loss => loss > service.target)
    expect tab.texts(css("#lane-{service.name} .missed"))
      == [if missed == 0 { "met" } else { "{missed} min" }]
    expect tab.texts(css("#lane-{service.name} .name small"))
      == ["Target {clock.duration(service.target)} · peak {clock.duration(own.max() else 0)}"]
  }
}

test "a lane colors exactly the missed minutes, and has room for its peak" {
  tab = open_tab("/")
  misses = oracle.misses(4, friday, saturday).filter(it => it.service == :laboratory)
  for link in [Link.microwave, Link.trunk, Link.vpn] {
    path = tab.attribute(css("#lane-laboratory .excess.via-{link.name}"), "d") else ""
    expect minutes_filled(path).filter(minute => friday <= minute < saturday)
      == misses.filter(it => it.system.link == link).map(it => it.minute)
  }

  box = (tab.attribute(css("#lane-laboratory .plot svg"), "viewBox") else "").words()
    .list()
    .filter_map(word => word.to_float())
  expect (box[0], box[2]) == (F64(friday), 1440.0)
  expect -box[1] == box[3]
    and box[3] > F64(misses.map(it => it.loss).max() else panic("it missed its target"))
  expect tab.attribute(css("#lane-laboratory .target"), "y1") == "-60"
}

test "dragging across a lane zooms to that stretch on release" {
  tab = open_tab("/")
  start_drag(tab, lane_chart("surgery"), friday + 900, friday + 720)
  expect text(tab, "#span") == "Fri 00:00 to 24:00" and tab.count(css(".marquee")) == 7
  tab.pointer_up()
  expect text(tab, "#span") == "Fri 12:00 to 15:00" and tab.count(css(".marquee")) == 0
}

test "the incidents in the span are explained under the lanes" {
  tab = open_tab("/")
  expect text(tab, ".incident").starts_with("Storm, Fri 12:") and tab.count(css(".incident")) == 1
  tab.click("Earlier")
  expect tab.count(css(".incident")) == 0
}
