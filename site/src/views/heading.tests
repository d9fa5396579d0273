// Closing a job, and reopening the one that was closed.
import test_tabs { BrowserTab, css, open_tab, wait }
import ../crew {
  at_first_lift, close_job, follow, heading, logged, pack, record, spreadsheet, start,
  start_practice,
}

with test_tabs

fn start_named(tab: BrowserTab, name: Str) {
  tab.type("Name", name)
  start(tab)
  pack(tab)
}

// Reopens the closed job in place of the open one.
fn swap_to(tab: BrowserTab, name: Str) {
  tab.click("Reopen {name}")
  tab.click("Reopen it")
}

test "a closed job reopens as it was, and a practice doesn't take its place" {
  tab = at_first_lift()
  record(tab, [("A1", "9")])
  tab.click("Close the job")
  expect tab.is_visible("Close a job that isn't finished?")
  tab.click("Close it")
  start_practice(tab)
  tab.click("End practice")
  tab.click("Reopen Mill Creek Bridge (example)")
  expect heading(tab) == "Stop all jacks" and not tab.is_visible("Put it right")
}

test "closing a second job warns that the first will be erased" {
  tab = at_first_lift()
  close_job(tab)
  tab.type("Name", "Ford Road")
  start(tab)
  tab.click("Close the job")
  expect tab.has_text(css("dialog"), "Mill Creek Bridge (example), will be erased")
}

test "a job that another tab has moved on isn't closed by an old question" {
  first = at_first_lift()
  second = open_tab("/")
  second.click("Close the job")
  record(first, [("A1", "3.5")])
  second.click("Close it")
  expect heading(first) == "Pack under A1" and heading(second) == "Pack under A1"
}

test "a closed job changes places with the open one, and neither is erased" {
  set_time_limit(2m)
  tab = open_tab("/")
  start_named(tab, "North bridge")
  _ = follow(tab)
  north = spreadsheet(tab)
  expect north.lines().size == 1 + 46
  close_job(tab)
  start_named(tab, "South bridge")

  before = tab.stored(:unsent, "job")
  tab.click("Reopen North bridge")
  tab.click("Cancel")
  expect tab.stored(:unsent, "job") == before and heading(tab) == "Raise A1 by 3.5 mm"

  swap_to(tab, "North bridge")
  expect heading(tab) == "The deck is up and packed" and spreadsheet(tab) == north
  expect tab.is_visible("Reopen South bridge")
  tab.reload()
  swap_to(tab, "South bridge")
  expect heading(tab) == "Read every gauge" and logged(tab).size == 2
  expect tab.texts(css("h1")) == ["South bridge"]
}

test "a job that changes places needs fresh readings, or stays halted" {
  tab = open_tab("/")
  start_named(tab, "North bridge")
  record(tab, [("A1", "9")])
  close_job(tab)
  start_named(tab, "South bridge")
  swap_to(tab, "North bridge")
  expect heading(tab) == "Stop all jacks"
  swap_to(tab, "South bridge")
  expect heading(tab) == "Read every gauge" and tab.has_text(css(".step"), "the job was reopened")
}

// North bridge is closed at its first stroke, and South bridge is open at the same one.
fn two_jobs() -> BrowserTab {
  tab = open_tab("/")
  start_named(tab, "North bridge")
  close_job(tab)
  start_named(tab, "South bridge")
  tab
}

test "a practice offers no closed job, and nor does the only job" {
  tab = open_tab("/")
  start_named(tab, "North bridge")
  expect tab.texts(css(".exits button")) == ["Close the job"]
  close_job(tab)
  start_practice(tab)
  expect tab.texts(css(".exits button")) == ["End practice"]
}

test "what's typed for one job isn't left in the other's form, in any tab" {
  first = two_jobs()
  second = open_tab("/")
  for tab in [first, second] { tab.type("Gauge A1", "3.5") }
  swap_to(first, "North bridge")
  for tab in [first, second] {
    expect tab.texts(css("h1")) == ["North bridge"] and tab.value("Gauge A1") == ""
  }
}

test "a tab that missed the change of places does nothing to either job" {
  tab = two_jobs()
  south_open = tab.stored(:unsent, "job")
  swap_to(tab, "North bridge")
  north_open = tab.stored(:unsent, "job")
  tab.store(:unsent, "job", south_open)
  wait(1s)
  tab.store(:unsent, "job", north_open, is_heard: false)
  expect tab.texts(css("h1")) == ["South bridge"]
  match each("3.5", "9", "reopen", "close") {
    "reopen" => swap_to(tab, "North bridge")
    "close" => close_job(tab)
    reading => record(tab, [("A1", reading)])
  }

  expect tab.stored(:unsent, "job") == north_open
}

test "an old question doesn't erase a job that it never named" {
  tab = two_jobs()
  both = tab.stored(:unsent, "job") else ""
  (open, _) = both.cut_text(`,"shelved":`)
  tab.store(:unsent, "job", open + "}")
  wait(1s)
  tab.click("Close the job")
  expect tab.has_text(css("dialog"), "You can reopen it until another job is closed.")
  tab.store(:unsent, "job", both)
  wait(1s)
  tab.click("Close it")
  expect tab.texts(css("h1")) == ["South bridge"] and tab.is_visible("Reopen North bridge")
}

test "the longest name to reopen fits a phone" {
  set_time_limit(2m)
  tab = open_tab("/")
  tab.resize(360, 740)
  start_named(tab, "W".repeat(80))
  close_job(tab)
  start_named(tab, "South bridge")
  expect not tab.overflows_horizontally(css("html"))
  expect tab.bounding_box(css("h1")).width > 100.0
}
