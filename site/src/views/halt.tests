import test_tabs { css, open_tab }
import ../crew {
  at_first_lift, example_at_first_lift, heading, logged, pack, read_again, record, record_all,
  release, restate,
}

with test_tabs

test "a reading on the limit goes on, and one just past it halts" {
  (reading, title) = each(("4", "Pack under A1"), ("4.01", "Stop all jacks"))
  tab = at_first_lift()
  record(tab, [("A1", reading)])
  expect heading(tab) == title
}

test "a halt names each pair, its limit, and its jacks in the picture" {
  tab = at_first_lift()
  record_all(tab, ["7.5", "4", "1", "0.4"])
  expect tab.texts(css(".breaches li")) == [
    "A1 is 6.5 mm above B1. The along limit is 6.0 mm.",
    "A1 is 7.1 mm above B2. The diagonal limit is 7.0 mm.",
  ]
  expect tab.texts(css(".tag.flagged")) == ["A1 7.5", "B1 1.0", "B2 0.4"]
}

test "a halt outlasts a reload and a good reading, until someone clears it" {
  tab = at_first_lift()
  record(tab, [("A1", "35")])
  tab.reload()
  record_all(tab, ["4.2", "0", "0", "0"])
  expect heading(tab) == "Stop all jacks"
  record_all(tab, ["3.5", "0", "0", "0"])
  expect heading(tab) == "Wait for the engineer"

  tab.type("Cleared by", "  ")
  tab.press("enter")
  expect tab.is_disabled("Resume the sequence")
  release(tab)
  expect heading(tab) == "Pack under A1"
}

test "a gauge that reads lower than its packing halts the job" {
  tab = at_first_lift()
  record(tab, [("A1", "3.5")])
  pack(tab)
  record(tab, [("A1", "2"), ("A2", "5")])
  expect tab.texts(css(".breaches li")) == ["A1 reads lower than its 3.0 mm of packing."]
}

test "what the engineer found isn't erased by a last look at the gauges" {
  tab = at_first_lift()
  record(tab, [("A1", "9")])
  record_all(tab, ["3.5", "0", "0", "0"])
  tab.type("What was found", "The gauge's foot had slipped")
  read_again(tab, ["3.5", "0", "0", "0"])
  expect tab.value("What was found") == "The gauge's foot had slipped"
}

test "a release that's being written lasts as long as its halt, and is never in the next one" {
  tab = at_first_lift()
  other = open_tab("/")
  record(tab, [("A1", "9")])
  record_all(tab, ["3.5", "0", "0", "0"])
  tab.type("Cleared by", "R. Okafor")
  tab.type("What was found", "Gauge misread")

  reader = if each(false, true) { other } else { tab }
  reader.click("Read the gauges again")
  if each(false, true) { record_all(reader, ["8", "0", "0", "0"]) }
  record_all(reader, ["3.5", "0", "0", "0"])
  expect tab.value("Cleared by") == "R. Okafor" and tab.value("What was found") == "Gauge misread"

  release(reader)
  pack(tab)
  record(tab, [("A2", "9")])
  record_all(tab, ["3.5", "5", "0", "0"])
  expect tab.value("Cleared by") == "" and tab.value("What was found") == ""
}

test "a gauge that runs backward halts the job" {
  reading = each("-3.5", "-0.6")
  tab = example_at_first_lift()
  record_all(tab, [reading, "0", "0", "0", "0", "0"])
  expect heading(tab) == "Stop all jacks"
  expect tab.texts(css(".breaches li")) == ["A1 reads below zero."]
  expect logged(tab)[0].ends_with("mm low. A1 reads below zero.")
  expect tab.texts(css(".tag.flagged")) == ["A1 {reading}"]
}

test "a gauge may read below zero by the tolerance" {
  tab = example_at_first_lift()
  record_all(tab, ["-0.5", "0", "0", "0", "0", "0"])
  pack(tab)
  expect heading(tab) == "Raise A1 by 4.0 mm"
}

test "a halt can be cleared after the engineer takes the plates out and lets the deck down" {
  tab = example_at_first_lift()
  record_all(tab, ["3.5", "0", "0", "0", "0", "0"])
  pack(tab)
  record_all(tab, ["3.5", "4.5", "0", "0", "0", "0"])
  restate(tab, "A2", [("5", "1")])
  expect tab.texts(css(".problem")) == ["A stack of 5.0 mm is too tall, since A2 reads 4.5 mm."]
  tab.click("Cancel")
  restate(tab, "A2", [("3", "1")])
  expect tab.texts(css(".problem")) == ["There's no 3 mm plate in A2's stack or on the truck."]
  tab.click("Cancel")
  expect logged(tab).size == 5

  record_all(tab, ["0", "0", "0", "0", "0", "0"])
  expect tab.texts(css(".breaches li")) == ["A1 reads lower than its 3.0 mm of packing."]
  restate(tab, "A1", [])
  expect logged(tab)[0] == "A1 restated: No plates. It was: 2 + 1 = 3.0 mm."
  expect tab.texts(css(".pile")) == ["6 × 10 mm", "8 × 5 mm", "12 × 2 mm", "8 × 1 mm"]
  expect heading(tab) == "Wait for the engineer"

  release(tab)
  expect not tab.is_visible("Restate a stack")
  pack(tab)
  expect heading(tab) == "Raise A1 by 3.5 mm"
}

test "a restatement starts from the chosen jack's stack, and says how many plates there are" {
  tab = at_first_lift()
  record_all(tab, ["2", "3", "0", "0"])
  pack(tab)
  record_all(tab, ["2", "30", "0", "0"])
  tab.click("Restate a stack")
  tab.type("Count 1", "7")
  tab.type("Jack", "A2")
  expect ["Thickness 1", "Count 1", "Thickness 2", "Count 2"].map(field => tab.value(field))
    == ["2", "1", "1", "1"]
  tab.type("Count 1", "12")
  tab.click("Save the stack")
  expect tab.texts(css(".problem"))
    == ["A2's stack and the truck only have 11 × 2 mm between them."]
  tab.type("Count 1", "two")
  tab.click("Save the stack")
  expect tab.texts(css(".problem")) == ["Enter a whole number up to 9999."]
  tab.type("Count 1", "2")
  tab.click("Save the stack")
  tab.reload()
  expect tab.texts(css(".total"))[..2] == ["One plate, 2.0 mm", "2 + 2 + 1 = 5.0 mm"]
}

test "a halt lists its first four reasons, and the log has them all" {
  tab = example_at_first_lift()
  record_all(tab, ["9", "0", "0", "0", "0", "0"])
  reasons: List<Text> = [
    "A1 is 9.0 mm above A2. The across limit is 4.0 mm.",
    "A1 is 9.0 mm above A3. The across limit is 4.0 mm.",
    "A1 is 9.0 mm above B1. The along limit is 6.0 mm.",
    "A1 is 9.0 mm above B2. The diagonal limit is 7.0 mm.",
    "A1 is 9.0 mm above B3. The diagonal limit is 7.0 mm.",
  ]
  expect heading(tab) == "Stop all jacks"
  expect tab.texts(css(".breaches li")) == reasons[..4] + [Text("The log has 1 more.")]
  expect logged(tab)[0] == "Raise A1 to 3.5 mm: 5.5 mm high. {reasons.join(" ")}"
}
