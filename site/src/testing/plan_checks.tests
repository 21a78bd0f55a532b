// Reads a plan's figures back from the page, and compares them with the oracle's.
import test_tabs { BrowserTab, css }
import ./chart_checks { heights, path }
import ../invented/replication
import ./oracle { Exposed, Selection }
import ./plan_oracle
import ../rules/clock
import ../rules/network { Service }

pub fn expect_plan(tab: BrowserTab, chosen: Selection) {
  if chosen.plan.is_empty() {
    expect tab.count(css(".planned")) == 0
    return
  }

  losses = plan_oracle.losses(chosen, chosen.plan)
  for service in Service.all {
    expect_lane(tab, chosen, losses.filter(it => it.service == service))
  }

  happened = plan_oracle.misses(chosen, []).size
  planned = plan_oracle.misses(chosen, chosen.plan)
  expect tab.texts(css("#summary .planned .value"))
    == if chosen.counted_minutes().is_empty() {
      ["Not counted", "Not counted"]
    } else {
      [planned.size.with_commas(), (happened - planned.size).with_commas()]
    }

  expect_repairs(tab, chosen, planned.size)
}

fn expect_repairs(tab: BrowserTab, chosen: Selection, missed: Int) {
  counted = chosen.counted_minutes()
  rows = chosen.plan.map(repair => {
    worth = plan_oracle.misses(chosen, chosen.plan.filter(it => it != repair)).size - missed
    copies = plan_oracle.copies(repair, replication.invent_week(chosen.week).incidents)
    link_time = counted.count(minute => copies.any(it => it.taken <= minute < it.ended))
    figures = [worth, link_time].map(it => if counted.is_empty() {
      "not counted"
    } else {
      "{it.with_commas()} min"
    })

    "{repair.system.label} {repair.link.label} {repair.interval} min {figures.join(" ")}"
  })

  expect tab.texts(css("#plan tbody tr")).sorted() == rows.sorted()
}

fn expect_lane(tab: BrowserTab, chosen: Selection, losses: [Exposed]) {
  service = losses[0].service
  lane = "#lane-{service.name}"
  expect heights(path(tab, "{lane} path.planned"))[chosen.from..chosen.to]
    == losses.map(it => it.loss)

  counted = losses.filter(it => chosen.has_hour_of(it.minute)).map(it => it.loss)
  missed = counted.count(loss => loss > service.target)
  verdict = if missed == 0 { "met" } else { "{missed.with_commas()} min" }
  score = counted.max().map(peak => "{verdict} · peak {clock.duration(peak)}") else "not counted"
  moment = tab.value("Moment of failure").to_int() else panic("a minute is a number")
  loss = losses[moment - chosen.from].loss
  expect tab.texts(css("{lane} p.planned"))
    == ["With plan {score}", "With plan {clock.duration(loss)} lost"]
  expect standing_out(tab, "{lane} .score").size == Int(missed > 0)
  expect standing_out(tab, "{lane} .loss").size == Int(loss > service.target)
}

// Returns the plan's figures that are red, and checks that just those have a warning sign.
pub fn standing_out(tab: BrowserTab, within: Str) -> List<Text> {
  red = tab.texts(css("{within}.planned strong.danger"))
  expect tab.texts(css("{within}.planned strong:has([aria-label='Over target'] svg)")) == red
  red
}
