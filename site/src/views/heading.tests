import test_tabs { BrowserTab, css, open_tab }
import ../crew { follow, heading, logged, pack, record, start }

with test_tabs

fn start_named(tab: BrowserTab, name: Str) {
  tab.type("Name", name)
  start(tab)
  pack(tab)
}

fn close(tab: BrowserTab) {
  tab.click("Close the job")
  tab.click("Close it")
}

fn reopen(tab: BrowserTab, name: Str) {
  tab.click("Reopen {name}")
  tab.click("Reopen it")
}

fn spreadsheet(tab: BrowserTab) -> Text {
  tab.click("Download the log")
  tab.downloads().last()?.text() else panic("nothing was downloaded")
}

test "a closed job changes places with the open one, and neither is erased" {
  set_time_limit(2m)
  tab = open_tab("/")
  start_named(tab, "North bridge")
  _ = follow(tab)
  north = spreadsheet(tab)
  expect north.lines().size == 1 + 46
  close(tab)
  start_named(tab, "South bridge")

  before = tab.stored(:unsent, "job")
  tab.click("Reopen North bridge")
  tab.click("Cancel")
  expect tab.stored(:unsent, "job") == before and heading(tab) == "Raise A1 by 3.5 mm"

  reopen(tab, "North bridge")
  expect heading(tab) == "The deck is up and packed" and spreadsheet(tab) == north
  expect tab.is_visible("Reopen South bridge")
  tab.reload()
  reopen(tab, "South bridge")
  expect heading(tab) == "Read every gauge" and logged(tab).size == 2
  expect tab.texts(css("h1")) == ["South bridge"]
}

test "a job that changes places needs fresh readings, or stays halted" {
  tab = open_tab("/")
  start_named(tab, "North bridge")
  record(tab, [("A1", "9")])
  close(tab)
  start_named(tab, "South bridge")
  reopen(tab, "North bridge")
  expect heading(tab) == "Stop all jacks"
  reopen(tab, "South bridge")
  expect heading(tab) == "Read every gauge" and tab.has_text(css(".step"), "the job was reopened")
}
