// One job in several tabs, some of which have fallen behind.
import test_tabs { BrowserTab, css, open_tab, wait }
import ./crew {
  at_first_lift, close_job, heading, opened_with, pack, record, record_all, saved_at_the_top,
  set_seats, set_up, start, start_practice,
}

with test_tabs

test "two tabs share one job, and neither carries a tick into the other's next step" {
  first = at_first_lift()
  record(first, [("A1", "3.5")])
  second = open_tab("/")
  second.click("A1 is done")
  pack(first)
  record(first, [("A2", "5")])
  expect heading(second) == "Pack under A2" and second.is_disabled("Confirm the packing")
}

test "a reading outside the limits halts the job, even from a tab that has fallen behind" {
  tab = at_first_lift()
  earlier = tab.stored(:unsent, "job")
  record(tab, [("A1", "3.5")])
  pack(tab)
  later = tab.stored(:unsent, "job")
  tab.store(:unsent, "job", earlier)
  wait(1s)
  tab.store(:unsent, "job", later, is_heard: false)
  expect heading(tab) == "Raise A1 by 3.5 mm"
  record(tab, [("A1", "9")])
  expect heading(tab) == "Stop all jacks"
}

// A phone freezes a tab that's in the background, which then hears only of the newest job.
test "a pretend bridge's readings aren't left in a real job's form" {
  tab = at_first_lift()
  real_job = tab.stored(:unsent, "job")
  close_job(tab)
  start_practice(tab)
  pack(tab)
  tab.click("Work the jack")
  expect tab.value("Gauge A1") != ""
  tab.store(:unsent, "job", real_job)
  wait(1s)
  expect not tab.is_visible("Practice") and tab.value("Gauge A1") == ""
}

// Takes a job to a step, and does part of that step.
fn get_part_way(tab: BrowserTab, step: Str) {
  if step != "first packing" { pack(tab) }
  match step {
    "first packing" => tab.click(css(".check:first-child input"))
    "stroke" => tab.type("Gauge A1", "3.3")
    "recount" => {
      record(tab, [("A1", "3.5")])
      tab.click("Recount the truck")
    }
    else => {
      record(tab, [("A1", "9")])
      record_all(tab, ["3.5", "0", "0", "0"])
      tab.type("Cleared by", "R. Okafor")
    }
  }
}

test "a tab that wakes to another job shows just what an untouched tab would" {
  step = each("first packing", "stroke", "recount", "release")
  tab = set_up()
  start(tab)
  get_part_way(tab, step)
  untouched = open_tab("/")

  elsewhere = open_tab("/", browser: "phone")
  elsewhere.type("Jacks on each", "2")
  start(elsewhere)
  get_part_way(elsewhere, step)
  tab.store(:unsent, "job", elsewhere.stored(:unsent, "job"))
  wait(1s)
  expect tab.screen() == untouched.screen()
}

test "seats that are being typed aren't set over those from another tab" {
  first = opened_with(saved_at_the_top)
  second = open_tab("/")
  second.click("Set the seats")
  second.type("Seat A1", "1")
  set_seats(first, ["0", "3", "0", "0", "0", "0"])
  expect second.count(css("dialog")) == 0
  expect second.texts(css(".seats td:last-child"))[..2] == ["0.0", "3.0"]
}
