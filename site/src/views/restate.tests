import test_tabs { BrowserTab, css }
import ../crew {
  at_target, begin_descent, example_at_the_top, example_with_clearance, go_back_up, heading, logged,
  pack, read_again, record_all, restate,
}

with test_tabs

// A1 is on 10 + 5, and the crew has been told to swap the 5 for a 1.
fn making_room() -> BrowserTab {
  tab = example_at_the_top()
  begin_descent(tab, at_target)
  expect heading(tab) == "Make room under A1"
  tab
}

fn back_up_with_a1_settled() -> BrowserTab {
  tab = making_room()
  go_back_up(tab)
  record_all(tab, ["14.6", "15", "15", "15", "15", "15"])
  tab
}

fn asks_only_about(tab: BrowserTab, names: [Str]) -> Bool {
  tab.texts(css(".step .alert"))
      == names.map(jack => "{jack}'s stack may not go back. Say what's under it.")
    and tab.count(css(".check")) == 0
    and not tab.is_visible("Confirm the packing")
}

test "a stack that can't go back is restated, and the packing starts from what's there" {
  set_time_limit(2m)
  tab = back_up_with_a1_settled()
  expect asks_only_about(tab, ["A1"])
  tab.reload()
  expect asks_only_about(tab, ["A1"])
  expect tab.texts(css(".detours button")) == [
    "Read the gauges again",
    "Recount the truck",
    "Restate a stack",
    "Set the seats",
    "Come down early",
  ]

  restate(tab, "A1", [("10", "1"), ("1", "1")])
  expect logged(tab)[..2]
    == ["A1 restated: 10 + 1 = 11.0 mm. It was: 10 + 5 = 15.0 mm.", "Gauges read."]
  expect heading(tab) == "Pack under A1" and tab.count(css(".check")) == 1
  expect tab.texts(css(".move, .sum"))
    == ["Take out 1 × 1 mm", "Put in 2 × 2 mm", "10 + 2 + 2 = 14.0 mm"]
  pack(tab)
  expect heading(tab) == "The deck is up and packed" and tab.texts(css(".gap"))[0] == "Gap 0.6 mm"
  expect tab.texts(css(".pile")) == ["0 × 10 mm", "5 × 5 mm", "6 × 2 mm", "8 × 1 mm"]
}

test "the stack as last confirmed is accepted, though another as tall isn't" {
  set_time_limit(2m)
  tab = back_up_with_a1_settled()
  restate(tab, "A1", [("10", "1"), ("2", "2"), ("1", "1")])
  expect tab.texts(css(".problem")) == ["A stack of 15.0 mm is too tall, since A1 reads 14.6 mm."]
  tab.click("Cancel")
  restate(tab, "A1", [("5", "1"), ("10", "1")])
  expect heading(tab) == "No plates to change"
  pack(tab)
  expect heading(tab) == "The deck is up and packed"
}

test "a descent goes on from a restated stack, and one that still fits is just put back" {
  set_time_limit(2m)
  tab = making_room()
  read_again(tab, at_target)
  expect tab.texts(css(".as-confirmed")) == ["A1: 10 + 5 = 15.0 mm"]
  expect not tab.is_visible("Restate a stack")

  read_again(tab, ["14.9", "15", "15", "15", "15", "15"])
  expect asks_only_about(tab, ["A1"])
  restate(tab, "A1", [("10", "1"), ("1", "1")])
  expect heading(tab) == "Pack under A1 and A2" and tab.count(css(".as-confirmed")) == 0
  expect tab.texts(css(".sum")) == ["10 + 2 + 2 = 14.0 mm", "10 + 1 = 11.0 mm"]
  pack(tab)
  expect heading(tab) == "Lower A2 by 3.5 mm"
}

test "each stack whose top is above its reading is named and offered, and the rest are put back" {
  tab = example_with_clearance("2")
  read_again(tab, ["3", "3", "3", "3", "3", "3"])
  pack(tab)
  record_all(tab, ["3", "5", "5", "5", "3", "3"])
  read_again(tab, ["2.9", "2.9", "3", "2.5", "3", "3"])
  expect asks_only_about(tab, ["A2", "B1"])
  tab.click("Restate a stack")
  expect tab.texts(css("dialog option")) == ["A2", "B1"]
  tab.click("No plates under A2")
  expect asks_only_about(tab, ["B1"])
  tab.click("Restate a stack")
  tab.click("Save the stack")
  expect heading(tab) == "Pack under A2"
  expect tab.texts(css(".as-confirmed")) == ["A3: One plate, 5.0 mm"]
}
