// Practicing on the pretend bridge.
import csv
import test_tabs { css, open_tab }
import ./crew { heading, pack, record, set_up, spreadsheet, start, start_practice }

with test_tabs

test "a practice job can be played through on the pretend bridge" {
  tab = set_up()
  tab.type("Target lift", "5")
  start_practice(tab)
  var stages = Set<Text>()
  for _ in 0..80 {
    stages.add(tab.texts(css("[aria-current=step]"))[0])
    if heading(tab) == "The deck is down" { break }
    if tab.count(css(".check")) > 0 {
      pack(tab)
    } else if tab.is_visible("Begin the descent") {
      tab.click("Begin the descent")
    } else {
      tab.click(css(".pretend button:first-of-type"))
      record(tab, [])
    }
  }

  expect stages == Set.of(["Raise", "Change bearings", "Lower", "Done"].map(it => Text(it)))
}

test "a practice shows what a halt is like" {
  tab = set_up()
  tab.click("Practice on a pretend bridge")
  pack(tab)
  tab.click("Pump too far")
  record(tab, [])
  expect tab.texts(css(".breaches li")) == ["A1 is 4.4 mm above A2. The across limit is 4.0 mm."]
  tab.click("Put it right")
  record(tab, [])
  expect heading(tab) == "Wait for the engineer"
}

test "a real job never offers made-up readings, even after a practice" {
  tab = set_up()
  tab.click("Practice on a pretend bridge")
  pack(tab)
  expect tab.is_visible("Work the jack") and tab.is_visible("Practice")
  tab.click("End practice")
  start(tab)
  pack(tab)
  expect not tab.is_visible("Work the jack") and not tab.is_visible("Practice")
}

test "a practice with a blank name is an unnamed bridge, and its log downloads as a practice's" {
  tab = open_tab("/")
  tab.type("Name", "   ")
  start_practice(tab)
  expect tab.texts(css("h1")) == ["Unnamed bridge"]
  first = csv.rows(spreadsheet(tab), ',')[1]
  expect first[3].starts_with("Unnamed bridge. Target lift 15.0 mm.")
  expect tab.downloads()[0].name == "practice-log.csv"
}
