import test_tabs { css, open_tab }
import ../crew {
  at_first_lift, begin_descent, come_down_early, example_at_first_lift, example_with_clearance,
  follow, go_back_up, heading, pack, read_again, record, record_all, recount, set_up, start,
}

with test_tabs

test "a mistyped reading is put right by reading again, before the packing" {
  tab = at_first_lift()
  record(tab, [("A1", "2.3")])
  tab.click("A1 is done")
  read_again(tab, ["3.2", "0", "0", "0"])
  expect tab.texts(css(".sum")) == ["2 + 1 = 3.0 mm"] and tab.count(css("dialog")) == 0
  expect tab.is_disabled("Confirm the packing")
}

test "a form that's canceled changes nothing" {
  tab = at_first_lift()
  record(tab, [("A1", "3.5")])
  tab.click("Recount the truck")
  tab.type("Count 3", "0")
  tab.click("Cancel")
  expect tab.texts(css(".sum")) == ["2 + 1 = 3.0 mm"]
  tab.click("Recount the truck")
  expect tab.value("Count 3") == "12"
}

test "plates that turn out to be missing aren't asked for" {
  tab = at_first_lift()
  record(tab, [("A1", "3.5")])
  tab.click("Recount the truck")
  tab.click("Remove plate size 3")
  tab.type("Count 1", "lots")
  tab.click("Save the count")
  expect tab.texts(css(".problem")) == ["Enter a whole number up to 9999."]
  tab.type("Count 1", "6")
  tab.click("Save the count")
  expect tab.texts(css(".sum")) == ["1 + 1 + 1 = 3.0 mm"]
}

test "a lift waits for plates, and goes on when they arrive" {
  tab = at_first_lift()
  record(tab, [("A1", "3.5")])
  recount(tab, ["6", "0", "1", "1"])
  pack(tab)
  expect heading(tab) == "More plates are needed"
  expect tab.has_text(css(".step .alert"), "With A2 at 5.0 mm, the plates only stack to 0.0 mm.")

  tab.click("Recount the truck")
  tab.click("Add a plate size")
  tab.type("Thickness 5", "4")
  tab.type("Count 5", "1")
  tab.click("Save the count")
  pack(tab)
  expect heading(tab) == "Raise A2 by 5.0 mm"
}

test "the deck can come down early, and go back up" {
  tab = at_first_lift()
  record(tab, [("A1", "3.5")])
  come_down_early(tab)
  record_all(tab, ["3.5", "0", "0", "0"])
  pack(tab)
  expect follow(tab) == ["Lower A1 by 3.5 mm"] and heading(tab) == "The deck is down"
  go_back_up(tab)
  record_all(tab, ["0", "0", "0", "0"])
  pack(tab)
  expect heading(tab) == "Raise A1 by 3.5 mm"
}

test "a crew that gives up before lifting is told to take out the plates that it has confirmed" {
  tab = example_with_clearance("2")
  expect not tab.is_visible("Come down early")
  pack(tab)
  expect heading(tab) == "Raise A1 by 3.5 mm"
  come_down_early(tab)
  record_all(tab, ["0", "0", "0", "0", "0", "0"])
  expect heading(tab) == "Take out the last plates"
  pack(tab)
  expect heading(tab) == "The deck is down" and tab.texts(css(".totals dd"))[0] == "0"
  expect tab.texts(css(".pile")) == ["6 × 10 mm", "8 × 5 mm", "12 × 2 mm", "8 × 1 mm"]
}

test "there's no coming down early with nothing lifted or packed, from a halt or from the top" {
  expect not example_at_first_lift().is_visible("Come down early")

  (reading, title) = each(("-1", "Stop all jacks"), ("15", "The deck is up and packed"))
  tab = open_tab("/", browser: "phone")
  tab.type("Cribbing clearance", "2")
  start(tab)
  pack(tab)
  record_all(tab, List.filled(6, reading))
  if reading == "15" { pack(tab) }
  expect heading(tab) == title and not tab.is_visible("Come down early")
}

test "a descent warns of packing that the plates can't keep close" {
  tab = at_first_lift()
  _ = follow(tab)
  begin_descent(tab, ["10", "10", "10", "10"])
  expect tab.count(css(".step .alert")) == 0
  recount(tab, ["2", "0", "0", "0"])
  expect tab.has_text(css(".step .alert"), "With A1 at 6.5 mm, the plates only stack to 0.0 mm.")
}

test "an answer isn't applied to a job that another tab has moved on meanwhile" {
  first = at_first_lift()
  second = open_tab("/")
  record(first, [("A1", "3.5")])
  second.click("Come down early")
  pack(first)
  second.click("Yes, go down")
  expect heading(first) == "Raise A2 by 5.0 mm" and heading(second) == "Raise A2 by 5.0 mm"
  expect second.is_visible("The job has moved on, so that wasn't recorded.")
}

test "plates that come out of one stack are put in another, and aren't called missing" {
  tab = at_first_lift()
  record_all(tab, ["1", "4", "1", "1"])
  recount(tab, ["0", "2", "2", "0"])
  pack(tab)
  record_all(tab, ["2.5", "5.6", "1.5", "1.5"])
  expect tab.texts(css(".check .jack, .move")) == ["A2", "Take out 2 × 2 mm", "Put in 1 × 5 mm"]
  pack(tab)
  expect tab.texts(css(".check .jack, .move")) == ["A1", "Put in 1 × 2 mm"]
  pack(tab)
  expect heading(tab) == "Raise B1 by 3.5 mm"
}

test "plates that went in without a confirmation come out before the deck is lowered" {
  tab = at_first_lift()
  record(tab, [("A1", "3.5")])
  tab.click("A1 is done")
  come_down_early(tab)
  record_all(tab, ["3.5", "0", "0", "0"])
  expect heading(tab) == "Put the stacks back"
  expect tab.texts(css(".as-confirmed")) == ["A1: No plates"]
  pack(tab)
  expect heading(tab) == "Lower A1 by 3.5 mm"
}

// If the crew zeroed its gauges to tick that line, A1 would be sent 5 mm above A2, and not 3.5.
test "a crew isn't asked to say that its gauges read zero when it has recorded otherwise" {
  tab = set_up()
  start(tab)
  expect tab.has_text(css(".checks"), "Every gauge reads zero")
  read_again(tab, ["0", "1.5", "1.5", "2"])
  expect tab.texts(css(".check .words"))[..2] == [
    "The gauges were zeroed with the deck on its bearings, and still read as you last recorded.",
    "Cribbing stands beside each jack, built up to where the deck sat on its bearings.",
  ]
  expect tab.texts(css(".check:nth-child(3) .move")) == ["Put in 1 × 2 mm"]
}

test "a descent's warning doesn't name a small gap and leave out a jack with no packing at all" {
  tab = at_first_lift()
  _ = follow(tab)
  begin_descent(tab, ["12", "10", "10", "13"])
  recount(tab, ["2", "0", "0", "0"])
  expect tab.texts(css(".step .alert")) == [
    "With A1 at 12.0 mm, the plates only stack to 10.0 mm. "
      + "With B2 at 8.0 mm, the plates only stack to 0.0 mm. The gap may be 1.5 mm at most. "
      + "Find more plates, or ask your engineer before you go on.",
  ]
}
