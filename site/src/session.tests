import test_tabs { css, open_tab, wait }
import ./crew { at_first_lift, heading, pack, record, set_up, start }

with test_tabs

test "a practice job can be played through on the pretend bridge" {
  tab = set_up()
  tab.type("Target lift", "5")
  wait(1s)
  tab.click("Practice on a pretend bridge")
  var stages = Set<Text>()
  for _ in 0..80 {
    stages.add(tab.texts(css("[aria-current=step]"))[0])
    if heading(tab) == "The deck is down" { break }
    if tab.count(css(".check")) > 0 {
      pack(tab)
    } else if tab.is_visible("Begin the descent") {
      tab.click("Begin the descent")
    } else {
      tab.click(css(".pretend button:first-of-type"))
      record(tab, [])
    }
  }

  expect stages == Set.of(["Raise", "Change bearings", "Lower", "Done"].map(it => Text(it)))
}

test "a practice shows what a halt is like" {
  tab = set_up()
  tab.click("Practice on a pretend bridge")
  pack(tab)
  tab.click("Pump too far")
  record(tab, [])
  expect tab.texts(css(".breaches li")) == ["A1 is 4.4 mm above A2. The across limit is 4.0 mm."]
  tab.click("Put it right")
  record(tab, [])
  expect heading(tab) == "Wait for the engineer"
}

test "a real job never offers made-up readings, even after a practice" {
  tab = set_up()
  tab.click("Practice on a pretend bridge")
  pack(tab)
  expect tab.is_visible("Work the jack") and tab.is_visible("Practice")
  tab.click("End practice")
  start(tab)
  pack(tab)
  expect not tab.is_visible("Work the jack") and not tab.is_visible("Practice")
}

test "a closed job reopens as it was, and a practice doesn't take its place" {
  tab = at_first_lift()
  record(tab, [("A1", "9")])
  tab.click("Close the job")
  expect tab.is_visible("Close a job that isn't finished?")
  tab.click("Close it")
  wait(1s)
  tab.click("Practice on a pretend bridge")
  tab.click("End practice")
  tab.click("Reopen Mill Creek Bridge (example)")
  expect heading(tab) == "Stop all jacks" and not tab.is_visible("Put it right")
}

test "closing a second job warns that the first will be erased" {
  tab = at_first_lift()
  tab.click("Close the job")
  tab.click("Close it")
  tab.type("Name", "Ford Road")
  start(tab)
  tab.click("Close the job")
  expect tab.has_text(css("dialog"), "Mill Creek Bridge (example), will be erased")
}

test "a job that another tab has moved on isn't closed by an old question" {
  first = at_first_lift()
  second = open_tab("/")
  second.click("Close the job")
  record(first, [("A1", "3.5")])
  second.click("Close it")
  expect heading(first) == "Pack under A1" and heading(second) == "Pack under A1"
}

test "a halt still shows when the browser can't save it" {
  tab = at_first_lift()
  tab.set_storage_full(true)
  record(tab, [("A1", "9")])
  expect heading(tab) == "Stop all jacks"
}
