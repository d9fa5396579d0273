import csv
import test_tabs { BrowserTab, css }
import ../crew {
  at_target, begin_descent, come_down_early, example_at_first_lift, example_at_the_top,
  example_with_clearance, go_back_up, heading, logged, pack, read_again, record_all, recount,
  release, restate, set_seats, spreadsheet,
}

with test_tabs

// A1 is on 10 + 5, and the crew has been told to swap the 5 for a 1.
fn making_room() -> BrowserTab {
  tab = example_at_the_top()
  begin_descent(tab, at_target)
  expect heading(tab) == "Make room under A1"
  tab
}

const a1_settled = ["14.9", "15", "15", "15", "15", "15"]

fn back_up_with_a1_settled() -> BrowserTab {
  tab = making_room()
  go_back_up(tab)
  record_all(tab, ["14.6", "15", "15", "15", "15", "15"])
  tab
}

fn asks_only_about(tab: BrowserTab, names: [Str]) -> Bool {
  heading(tab) == "Check the stacks"
    and tab.texts(css(".step .alert"))
      == names.map(jack => "{jack}'s stack may not go back. Say what's under it.")
    and tab.count(css(".check")) == 0
    and not tab.is_visible("Confirm the packing")
}

test "a stack that can't go back is restated, and the packing starts from what's there" {
  set_time_limit(2m)
  tab = back_up_with_a1_settled()
  expect asks_only_about(tab, ["A1"])
  tab.reload()
  expect asks_only_about(tab, ["A1"])
  expect tab.texts(css(".detours button")) == [
    "Read the gauges again",
    "Recount the truck",
    "Restate a stack",
    "Set the seats",
    "Come down early",
  ]

  restate(tab, "A1", [("10", "1"), ("1", "1")])
  expect logged(tab)[..2]
    == ["A1 restated: 10 + 1 = 11.0 mm. It was: 10 + 5 = 15.0 mm.", "Gauges read."]
  expect heading(tab) == "Pack under A1" and tab.count(css(".check")) == 1
  expect tab.texts(css(".move, .sum"))
    == ["Take out 1 × 1 mm", "Put in 2 × 2 mm", "10 + 2 + 2 = 14.0 mm"]
  pack(tab)
  expect heading(tab) == "The deck is up and packed" and tab.texts(css(".gap"))[0] == "Gap 0.6 mm"
  expect tab.texts(css(".pile")) == ["0 × 10 mm", "5 × 5 mm", "6 × 2 mm", "8 × 1 mm"]
}

test "the stack as last confirmed is accepted, though another as tall isn't" {
  set_time_limit(2m)
  tab = back_up_with_a1_settled()
  restate(tab, "A1", [("10", "1"), ("2", "2"), ("1", "1")])
  expect tab.texts(css(".problem")) == ["A stack of 15.0 mm is too tall, since A1 reads 14.6 mm."]
  tab.click("Cancel")
  restate(tab, "A1", [("5", "1"), ("10", "1")])
  expect heading(tab) == "No plates to change"
  pack(tab)
  expect heading(tab) == "The deck is up and packed"
}

test "a descent goes on from a restated stack, and one that still fits is just put back" {
  set_time_limit(2m)
  tab = making_room()
  read_again(tab, at_target)
  expect tab.texts(css(".as-confirmed")) == ["A1: 10 + 5 = 15.0 mm"]
  expect not tab.is_visible("Restate a stack")

  read_again(tab, a1_settled)
  expect asks_only_about(tab, ["A1"])
  restate(tab, "A1", [("10", "1"), ("1", "1")])
  expect heading(tab) == "Pack under A1 and A2" and tab.count(css(".as-confirmed")) == 0
  expect tab.texts(css(".sum")) == ["10 + 2 + 2 = 14.0 mm", "10 + 1 = 11.0 mm"]
  pack(tab)
  expect heading(tab) == "Lower A2 by 3.5 mm"
}

test "each stack whose top is above its reading is named and offered, and the rest are put back" {
  tab = example_with_clearance("2")
  read_again(tab, ["3", "3", "3", "3", "3", "3"])
  pack(tab)
  record_all(tab, ["3", "5", "5", "5", "3", "3"])
  read_again(tab, ["2.9", "2.9", "3", "2.5", "3", "3"])
  expect asks_only_about(tab, ["A2", "B1"])
  tab.click("Restate a stack")
  expect tab.texts(css("dialog option")) == ["A2", "B1"]
  tab.click("No plates under A2")
  expect asks_only_about(tab, ["B1"])
  tab.click("Restate a stack")
  tab.click("Save the stack")
  expect heading(tab) == "Pack under A2"
  expect tab.texts(css(".as-confirmed")) == ["A3: One plate, 5.0 mm"]
}

test "a stack that fits again is asked back, with nothing restated" {
  set_time_limit(2m)
  tab = making_room()
  read_again(tab, a1_settled)
  expect asks_only_about(tab, ["A1"])
  read_again(tab, at_target)
  expect heading(tab) == "Make room under A1"
  expect tab.texts(css(".as-confirmed")) == ["A1: 10 + 5 = 15.0 mm"]
}

test "leaving “Check the stacks” for a recount or new seats disturbs no more stacks" {
  set_time_limit(2m)
  tab = making_room()
  read_again(tab, a1_settled)
  recount(tab, [])
  expect logged(tab)[0].starts_with("On the truck: ") and asks_only_about(tab, ["A1"])
  set_seats(tab, ["0", "0", "0", "0", "0", "0"])
  expect heading(tab) == "Read every gauge"
  record_all(tab, a1_settled)
  expect asks_only_about(tab, ["A1"])
}

test "a disturbed stack that's restated in a halt is asked back as it was restated" {
  tab = example_at_first_lift()
  lifted = ["3.5", "0", "0", "0", "0", "0"]
  record_all(tab, lifted)
  expect heading(tab) == "Pack under A1"
  read_again(tab, ["9", "0", "0", "0", "0", "0"])
  expect heading(tab) == "Stop all jacks"
  restate(tab, "A1", [("2", "1")])
  record_all(tab, lifted)
  release(tab)
  expect heading(tab) == "Put the stacks back"
  expect tab.texts(css(".as-confirmed")) == ["A1: One plate, 2.0 mm"]

  pack(tab)
  come_down_early(tab)
  go_back_up(tab)
  entries = csv.rows(spreadsheet(tab), ',')[1..]
  expect entries.size == 10
  expect entries[4][2..4] == ["Stack", "A1 restated: One plate, 2.0 mm. It was: No plates."]
  expect entries[9][2..4] == ["Turn", "Going back up."]
}
