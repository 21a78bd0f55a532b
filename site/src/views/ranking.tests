import test_tabs { BrowserTab, css, open_tab, role, wait }
import ../testing/reading { text }
import ../testing/oracle { friday, saturday }
import ../rules/network { Link }

with test_tabs

fn shown(tab: BrowserTab) -> List<Text> {
  names = tab.texts(css("#ranking td:nth-child(1)"))
  minutes = tab.texts(css("#ranking td:nth-child(2)"))
  List.filled_by(minutes.size, row => "{names[row]} {minutes[row]}")
}

fn expected(from: Int, to: Int) -> List<Text> {
  oracle.ranking(oracle.misses(4, from, to)).map(it => "{it.0.label} {it.1}")
}

test "the ranking follows the span" {
  tab = open_tab("/")
  expect shown(tab) == expected(friday, saturday)
  tab.click("Storm")
  expect shown(tab) == expected(friday + 11 * 60, friday + 18 * 60)
}

test "hiding a system changes no lane and no other system's minutes" {
  tab = open_tab("/")
  filled = css("#lane-emergency .excess.via-microwave")
  (lanes, path, before) = (text(tab, ".service .name"), tab.attribute(filled, "d"), shown(tab))
  minutes = oracle.misses(4, friday, saturday).count(it => it.system == :triage)

  tab.click("Hide Triage board")
  expect shown(tab) == before.filter(row => row != "Triage board {minutes}")
  expect text(tab, "#out-of-view") == "{minutes} min out of view. They still count."
  expect text(tab, ".service .name") == lanes and tab.attribute(filled, "d") == path

  tab.click("Remove: Triage board")
  expect shown(tab) == before and tab.count(css("#out-of-view")) == 0
}

test "a system can be hidden by typing its name" {
  tab = open_tab("/")
  expect tab.is_visible("Hide Lab results")
  tab.type("Systems out of view", "lab")
  tab.click(role(:option, "Lab results"))
  expect not tab.is_visible("Hide Lab results")
}

test "a minute isn't won back by fixing one system if another is late too" {
  tab = open_tab("/?from=8640&to=10080&service=intensive_care")
  misses = oracle.misses(4, 8640, 10_080).filter(it => it.service == :intensive_care)
  alone = misses.filter(it => it.next_oldest <= 20)
  expect 0 < alone.size < misses.size
  names = tab.texts(css("#ranking td:nth-child(1)"))
  expect tab.texts(css("#ranking td:nth-child(3)"))
    == names.map(name => "{alone.count(it => it.system.label == name)}")
}

test "a system's bar is to scale with the longest" {
  tab = open_tab("/?from=8640&to=10080&service=intensive_care")
  minutes = tab.texts(css("#ranking td:nth-child(2)")).filter_map(cell => cell.to_int())
  expect tab.attribute(css("#ranking tr:nth-child(2) .bar"), "style")
    == "width: {minutes[1] * 100 / minutes[0]}%;"
}

// Downloads the ranking, and returns its lines, each of which has to end in CR LF.
fn downloaded(tab: BrowserTab) -> List<Text> {
  tab.click("Download ranking")
  file = tab.downloads().last()?.text() else panic("a file was downloaded")
  lines = file.lines().map(line => "{line}")
  expect file == lines.map(line => "{line}\r\n").join("")
  lines
}

test "the file splits the ranking by service, in its opening order however it's sorted" {
  tab = open_tab("/?week=4&from=2880&to=4320")
  lines: List<Text> = [
    "Week 4,Wed 00:00 to 24:00,All hours",
    "System,Intensive care,Emergency,Surgery,Pharmacy,Laboratory,Imaging,Billing,Minutes,Alone",
    "Patient index,0,92,0,77,62,2,0,233,232",
    "Drug cabinets,0,0,0,41,0,0,0,41,41",
    "Image archive,0,0,0,0,0,19,0,19,19",
    "Pathology slides,0,0,0,0,10,0,0,10,10",
    "Patient records,3,0,0,0,0,0,0,3,3",
    "Total,3,92,0,118,72,21,0,306,",
  ]

  expect downloaded(tab) == lines
  tab.click(css("#ranking th button", text: "System"))
  expect shown(tab)[0] == "Drug cabinets 41"
  expect downloaded(tab) == lines
  expect tab.downloads().map(file => file.name) == ["ranking-week-4.csv", "ranking-week-4.csv"]
}

test "a whole week's file has plain digits" {
  lines = downloaded(open_tab("/?week=4&from=0&to=10080"))
  expect lines.size == 15
  expect lines[0] == "Week 4,Mon 00:00 to Sun 24:00,All hours"
  expect lines[2] == "Patient index,0,168,0,129,92,2,0,391,314"
  expect lines[14] == "Total,326,409,373,464,499,359,142,2572,"
}

test "the file has the chosen hours in rising order, and only the chosen service" {
  tab = open_tab("/?week=4&from=0&to=10080&service=pharmacy")
  for hour in [2, 1] { tab.click(css("#hour-{hour}")) }
  expect downloaded(tab) == [
    "Week 4,Mon 00:00 to Sun 24:00,Hours 01 02",
    "System,Pharmacy,Minutes,Alone",
    "Drug cabinets,170,170,170",
    "Total,170,170,",
  ]
}

test "the file has a plan's column, and a system that's responsible only with the plan" {
  tab = open_tab("/?week=38&from=0&to=10080&service=imaging&plan=images-fiber-60")
  expect downloaded(tab) == [
    "Week 38,Mon 00:00 to Sun 24:00,All hours",
    "System,Imaging,Minutes,Alone,With plan",
    "Image archive,268,268,267,140",
    "Patient index,0,0,0,1",
    "Total,268,268,,141",
  ]
  expect tab.downloads()[0].name == "ranking-week-38.csv"

  tab.click("Hide Patient index")
  expect downloaded(tab)[2..]
    == ["Image archive,268,268,267,140", "Out of view,0,0,,1", "Total,268,268,,141"]
}

test "a service that met its target has a file with just a total" {
  expect downloaded(open_tab("/?week=4&from=5760&to=7200&service=billing"))
    == ["Week 4,Fri 00:00 to 24:00,All hours", "System,Billing,Minutes,Alone", "Total,0,0,"]
}

test "there's nothing to download while no minute is counted" {
  tab = open_tab("/?week=4&from=5760&to=5880&hours=9")
  expect tab.is_disabled("Download ranking")
  tab.click("Clear filters")
  expect tab.is_enabled("Download ranking")
  expect downloaded(tab) == downloaded(open_tab("/?week=4&from=0&to=10080"))
}

test "hiding systems lowers no total in the file" {
  tab = open_tab("/?week=4&from=2880&to=4320&hide=index")
  expect downloaded(tab)[6..]
    == ["Out of view,0,92,0,77,62,2,0,233,", "Total,3,92,0,118,72,21,0,306,"]
  for link in Link.all { tab.click(link.label) }
  expect downloaded(tab)[2..]
    == ["Out of view,3,92,0,118,72,21,0,306,", "Total,3,92,0,118,72,21,0,306,"]
}

test "downloading changes nothing on the page or in the address" {
  tab = open_tab("/?from=0&to=10080&hours=15.2&hide=blood&at=900&plan=monitors-fiber-12")
  tab.click(css("#ranking th button", text: "Alone"))
  tab.click(css("#details nav button", text: "2"))
  wait(2s)
  before = (text(tab, "body"), tab.address())
  expect downloaded(tab)[0].ends_with("Hours 02 15")
  wait(2s)
  expect (text(tab, "body"), tab.address()) == before
}

test "the button fits the panel on a phone, with a service chosen" {
  tab = open_tab("/?service=intensive_care")
  tab.resize(each(320, 360), 800)
  expect tab.is_visible("Download ranking")
  expect not tab.overflows_horizontally(css("#ranking header"))
}

test "the file lists all 24 hours if they were chosen one by one" {
  tab = open_tab("/?week=4&from=5760&to=7200&service=surgery")
  for hour in 0..24 { tab.click(css("#hour-{hour}")) }
  expect downloaded(tab) == [
    "Week 4,Fri 00:00 to 24:00,Hours 00 01 02 03 04 05 06 07 08 09 10 11 12 13 14 15 16 17 18 19 20 21 22 23",
    "System,Surgery,Minutes,Alone",
    "Surgery schedule,236,236,236",
    "Total,236,236,",
  ]
}
