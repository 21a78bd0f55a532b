// The ways to use the page, for tests that check something after each of them.
import test_tabs { BrowserTab, css, wait }
import ../rules/network { Link, Service, System }
import ./gestures { add_repair, drag, lane_chart, point, week_chart }

pub type Step =
  | choose_week(Int)
  | brush(from: Int, to: Int)
  | slide_start(minute: Int)
  | toggle_hour(Int)
  | toggle_service(Service)
  | toggle_link(Link)
  | hide(System)
  | show(System)
  | point_at_lane(minute: Int)
  | click_lane(minute: Int)
  | scrub(minute: Int)
  | repair(System, Link, interval: Int)
  | click(label: Text)
  | press(key: Text)
  | linger(Duration)

pub fn take_step(tab: BrowserTab, step: Step) {
  match step {
    :choose_week(number) => tab.type("Invented week", "Invented week {number}")
    :brush(from, to) => drag(tab, week_chart(), from, to)
    :slide_start(minute) => tab.type("Start, in minutes from Monday", "{minute}")
    :toggle_hour(hour) => tab.click(css("#hour-{hour}"))
    :toggle_service(service) => tab.click(css("#lane-{service.name} button"))
    :toggle_link(link) => tab.click(link.label)
    :hide(system) => tab.click("Hide {system.label}")
    :show(system) => tab.click("Remove: {system.label}")
    :point_at_lane(minute) => point(tab, lane_chart("surgery"), minute)
    :click_lane(minute) => drag(tab, lane_chart("surgery"), minute, minute)
    :scrub(minute) => tab.type("Moment of failure", "{minute}")
    :repair(system, link, interval) => add_repair(tab, system.label, link.label, "{interval}")
    :click(label) => tab.click(label)

    // An earlier step may have left the focus in a field, which would keep the key.
    :press(key) => tab.press_in("Copy link", key)
    :linger(time) => wait(time)
  }
}
