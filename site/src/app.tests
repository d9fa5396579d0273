import test_tabs { css, open_tab, wait }
import ./crew {
  at_first_lift, example_with_clearance, follow, heading, logged, pack, read_again, record,
  record_all, restate, set_up, start,
}

with test_tabs

test "a whole job, up and down" {
  tab = at_first_lift()
  expect follow(tab) == [
    "Raise A1 by 3.5 mm", "Raise A2 by 5.0 mm", "Raise B1 by 3.5 mm", "Raise B2 by 5.0 mm",
    "Raise A1 by 5.0 mm", "Raise B1 by 5.0 mm", "Raise A2 by 5.0 mm", "Raise B2 by 5.0 mm",
    "Raise A1 by 1.5 mm", "Raise B1 by 1.5 mm",
  ]
  expect heading(tab) == "The deck is up and packed"

  tab.click("Begin the descent")
  expect tab.value("Gauge A1") == ""
  record_all(tab, ["10", "10", "10", "10.2"])
  expect heading(tab) == "Make room under B2"
  pack(tab)
  expect follow(tab)[..2] == ["Lower B2 by 3.7 mm", "Lower A1 by 3.5 mm"]
  expect heading(tab) == "The deck is down"
  expect tab.texts(css(".tag")) == ["A1 0.0", "A2 0.0", "B1 0.0", "B2 0.0"]
}

test "README.md's example runs as shown" {
  tab = open_tab("/")
  wait(1s)
  expect tab.has_text(css(".verdict"), "The plates will do.")
  start(tab)
  expect heading(tab) == "Before the first lift" and tab.count(css(".check")) == 2
  pack(tab)
  expect heading(tab) == "Raise A1 by 3.5 mm"
  record(tab, [("A1", "3.5")])
  expect heading(tab) == "Pack under A1"
    and tab.texts(css(".move")) == ["Put in 1 × 2 mm, 1 × 1 mm"]
  pack(tab)
  expect heading(tab) == "Raise A2 by 3.5 mm"
}

test "a job starts only from a workable plan whose figures were confirmed" {
  tab = set_up()
  tab.type("Count 3", "0")
  tab.type("Count 4", "0")
  wait(1s)
  expect tab.is_disabled("Start the job")
  tab.type("Count 3", "12")
  wait(1s)
  tab.click("Start the job")
  expect tab.has_text(css("dialog"), "Target lift 10.0 mm. Longest stroke 5.0 mm. Across 4.0 mm.")
  tab.press("escape")
  expect heading(tab) == ""
  start(tab)
  expect heading(tab) == "Before the first lift"
}

test "uneven movement changes the packing and the next lift" {
  tab = at_first_lift()
  expect tab.texts(css(".dial dd")) == ["0.0", "3.5", "4.0"]
  record(tab, [("A1", "2.9"), ("A2", "0.3")])
  expect tab.texts(css(".move, .sum")) == ["Put in 1 × 2 mm", "One plate, 2.0 mm"]
  pack(tab)
  expect heading(tab) == "Raise B1 by 3.5 mm"
  expect tab.texts(css(".kicker")) == ["Stroke 2 · Abutment B, girder 1"]
}

test "the next lift waits until every stack is ticked and confirmed" {
  tab = at_first_lift()
  record(tab, [("A1", "3.5"), ("A2", "2")])
  expect heading(tab) == "Pack under A1 and A2"
  tab.press("enter")
  tab.click("A1 is done")
  expect tab.is_disabled("Confirm the packing") and tab.count(css(".dial")) == 0
  tab.click("A2 is done")
  tab.click("A1 is done")
  expect tab.is_disabled("Confirm the packing")
  tab.click("A1 is done")
  tab.double_click("Confirm the packing")
  expect heading(tab) == "Raise B1 by 3.5 mm"
}

test "a swap names the plates that come out and go in" {
  tab = at_first_lift()
  record_all(tab, ["4", "4", "4", "4"])
  pack(tab)
  record(tab, [("A1", "7.4")])
  expect tab.texts(css(".move, .sum")) == ["Take out 1 × 2 mm", "Put in 1 × 5 mm", "5 + 2 = 7.0 mm"]
}

test "readings that are missing or aren't numbers aren't recorded" {
  tab = at_first_lift()
  expect tab.value("Gauge A1") == "" and tab.value("Gauge A2") == ""
  record_all(tab, ["", "0", "0", "o.1"])
  expect tab.texts(css(".problem"))
    == ["Read this gauge.", "Enter a number up to 1000, in steps of 0.01."]
  expect heading(tab) == "Raise A1 by 3.5 mm"
}

test "a deck that has passed its target is pointed out" {
  tab = at_first_lift()
  record_all(tab, ["10", "10.5", "10", "10"])
  expect tab.count(css(".step .alert")) == 0
  pack(tab)
  read_again(tab, ["10", "10.6", "11", "10"])
  expect tab.texts(css(".step .alert")) == ["B1 is 1.0 mm above the target. Tell your engineer."]
}

test "a job in inches takes fractions, and names plates by their stamps" {
  tab = open_tab("/")
  tab.type("Units", "Inches")
  start(tab)
  pack(tab)
  expect heading(tab) == "Raise A1 by 0.130 in"
  record(tab, [("A1", "9/64")])
  expect tab.texts(css(".move, .sum")) == ["Put in 1 × 1/8 in", "One plate, 0.125 in"]
}

test "a clearance is in the checklist, the figures and the log, and the first packing fills it" {
  tab = example_with_clearance("2")
  expect tab.texts(css(".check .words"))[1]
    == "Cribbing stands beside each jack, built 2.0 mm short of the deck."
  expect tab.texts(css(".sum")) == List.filled(6, Text("One plate, 2.0 mm"))
  expect logged(tab)[0].contains("Cribbing clearance 2.0 mm.")
  tab.click("Figures")
  expect tab.texts(css(".figures dt"))[7] == "Cribbing clearance"
  expect tab.texts(css(".figures .value"))[7] == "2.0 mm"

  read_again(tab, ["0.2", "0", "0", "0", "0", "0"])
  expect tab.has_text(css(".checks"), "built 2.0 mm short of where the deck sat on its bearings.")
}

test "gaps, halts and restating go by a stack's top, which is its height less the clearance" {
  tab = example_with_clearance("2")
  pack(tab)
  expect heading(tab) == "Raise A1 by 3.5 mm"
  record(tab, [("A1", "3.5")])
  pack(tab)
  expect tab.texts(css(".total"))[0] == "One plate, 5.0 mm"
  expect tab.texts(css(".gap"))[..2] == ["Gap 0.5 mm", "Gap 0.0 mm"]

  record_all(tab, ["2.5", "0", "0", "0", "0", "0"])
  pack(tab)
  record_all(tab, ["2.4", "0", "0", "0", "0", "0"])
  expect tab.texts(css(".breaches li"))
    == ["A1 reads lower than its 5.0 mm of packing. That stack's top is 3.0 mm on the gauge."]

  restate(tab, "A1", [("5", "1")])
  expect tab.texts(css(".problem")) == [
    "A stack of 5.0 mm is too tall, since A1 reads 2.4 mm. That stack's top is 3.0 mm on the gauge.",
  ]
  tab.click("Cancel")
  restate(tab, "A1", [("2", "2")])
  expect heading(tab) == "Wait for the engineer"
}

test "the largest bridge fits a phone" {
  set_time_limit(2m)
  tab = open_tab("/")
  tab.resize(360, 740)
  tab.type("Supports", "4")
  tab.type("Jacks on each", "5")
  tab.type("Target lift", "3")
  tab.type("Count 3", "20")
  tab.type("Count 4", "20")
  wait(1s)
  expect not tab.overflows_horizontally(css("html"))
  start(tab)
  pack(tab)
  expect tab.count(css(".gauges input")) == 20 and not tab.overflows_horizontally(css("html"))
}

test "no run of clicks and keys breaks the page" {
  set_time_limit(2m)
  tab = set_up()
  if each(false, true) { tab.click("Practice on a pretend bridge") }
  tab.run_random_steps(120)
}
