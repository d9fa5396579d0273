import json
import test_tabs { BrowserTab, becomes_true, css, open_blank_tab, open_tab, wait }
import ../rules/draft { PlateRow }
import ../rules/plan { Girders, Supports }
import ../crew { heading, logged, pack, record_all, start }

with test_tabs

test "the example is rehearsed as the page opens" {
  tab = open_tab("/")
  wait(1s)
  expect tab.texts(css(".verdict"))
    == ["The plates will do. If every stroke lands true, it takes 22 strokes up and 22 down."]
}

test "a mistake is marked beside its field" {
  tab = open_tab("/")
  tab.type("Tolerance", "4")
  expect tab.texts(css(".problem")) == ["Must be less than “Across”."]
  expect tab.attribute("Tolerance", "aria-invalid") == "true"
  expect tab.texts(css(".verdict"))
    == ["1 entry to fill in or mend before the job can be rehearsed."]
}

test "too few plates are found out before anyone pumps" {
  tab = open_tab("/")
  tab.click("Remove plate size 4")
  tab.click("Remove plate size 3")
  wait(1s)
  expect tab.texts(css(".verdict")) == [
    "The plates run short on the way up. With A1 at 3.5 mm, the plates only stack to 0.0 mm. The gap may be 1.5 mm at most.",
  ]
}

test "a job of more than 2,000 strokes is turned down" {
  set_time_limit(2m)
  (longest, verdict) = each(
    (
      "0.1",
      "The plates will do. If every stroke lands true, it takes 870 strokes up and 840 down.",
    ),
    ("0.09", "That would take more than 2,000 strokes. Check the figures and their units."),
  )
  tab = open_tab("/")
  tab.type("Longest stroke", longest)
  wait(1s)
  expect tab.texts(css(".verdict")) == [verdict]
  expect tab.is_enabled("Start the job") == (longest == "0.1")
}

test "plates that run short on the way down stop the rehearsal there, and the job can't start" {
  tab = open_tab("/")
  for row, count in ["6", "5", "8", "2"] { tab.type("Count {row + 1}", count) }
  wait(1s)
  expect tab.texts(css(".verdict")) == [
    "The plates run short on the way down. With A3 at 9.5 mm, the plates only stack to 7.0 mm. The gap may be 1.5 mm at most.",
  ]
  expect tab.is_disabled("Start the job") and tab.is_disabled("Practice on a pretend bridge")

  slider = "Place in the rehearsal"
  tab.type(slider, tab.attribute(slider, "max") else panic("the slider has an end"))
  expect tab.is_visible("Stroke 25: Lower A3 to 9.5 mm")
}

test "a change of units swaps the example, and leaves typed figures as they are" {
  tab = open_tab("/")
  tab.type("Units", "Inches")
  expect tab.value("Target lift") == "5/8"
  tab.type("Target lift", "1")
  tab.type("Units", "Millimeters")
  expect tab.value("Target lift") == "1" and tab.value("Across") == "0.15"
}

test "a form that's half filled outlasts a reload" {
  tab = open_tab("/")
  tab.click("Clear the example")
  tab.type("Across", "3.")
  tab.type("Jacks on each", "4")
  tab.click("Add a plate size")
  tab.type("Count 2", "12")
  tab.reload()
  expect tab.value("Across") == "3." and tab.value("Along") == ""
  expect tab.value("Jacks on each") == "4" and tab.value("Count 2") == "12"
}

test "a truck with no plates is pointed out" {
  tab = open_tab("/")
  for _ in 0..4 { tab.click("Remove plate size 1") }
  expect tab.texts(css(".problem")) == ["List the plates that are on the truck."]
  expect tab.is_disabled("Start the job") and tab.is_disabled("Practice on a pretend bridge")
}

test "a tab that was opened earlier doesn't put the example back over the engineer's figures" {
  (first, second) = (open_tab("/"), open_tab("/"))
  first.type("Across", "3")
  wait(1s)
  first.close()
  second.type("Count 1", "7")
  wait(1s)
  second.reload()
  expect second.value("Across") == "3" and second.value("Count 1") == "7"
}

test "whichever tabs the form is typed in, each has every entry, and so does a new one" {
  entries = [("Name", "Ford Road"), ("Along", "5."), ("Supports", "3"), ("Thickness 2", "6")]
  tabs = [open_tab("/"), open_tab("/")]
  for (field, text) in entries {
    tabs[each(0, 1)].type(field, text)
    wait(100ms)
  }

  for tab in [tabs[0], tabs[1], open_tab("/")] {
    for (field, text) in entries { expect tab.value(field) == text }
  }
}

test "a tolerance may equal the gap over the packing, but not pass it" {
  tab = open_tab("/")
  wait(1s)
  tab.type("Tolerance", "1.6")
  wait(1s)
  expect tab.texts(css(".problem")) == ["Can't be more than “Gap over packing”."]
  expect tab.attribute("Tolerance", "aria-invalid") == "true"
  expect tab.is_disabled("Start the job") and tab.is_disabled("Practice on a pretend bridge")

  tab.type("Tolerance", "1.5")
  wait(1s)
  expect tab.texts(css(".verdict"))
    == ["The plates will do. If every stroke lands true, it takes 26 strokes up and 26 down."]
  expect tab.is_enabled("Start the job") and tab.is_enabled("Practice on a pretend bridge")
}

test "each limit is the one that the engineer entered under its name" {
  (readings, reason) = each(
    (["3.5", "1", "1", "0", "1", "1"], "A1 is 3.5 mm above B1. The along limit is 3.0 mm."),
    (["4.5", "0", "1", "2", "2", "2"], "A1 is 4.5 mm above A2. The across limit is 4.0 mm."),
  )
  tab = open_tab("/")
  tab.type("Along", "3")
  tab.type("Diagonal", "7")
  start(tab)
  pack(tab)
  expect heading(tab) == "Raise A1 by 2.5 mm"
  record_all(tab, readings)
  expect heading(tab) == "Stop all jacks" and tab.texts(css(".breaches li")) == [reason]
}

test "each limit's field says which jacks it's for" {
  expect open_tab("/").texts(css(".fields .caption, .fields small"))[4..10]
    == ["Across", "On one support", "Along", "Under one girder", "Diagonal", "Any other two jacks"]
}

test "the rehearsal counts the plates that fill the cribbing's clearance" {
  tab = open_tab("/")
  expect tab.value("Cribbing clearance") == ""
  tab.type("Cribbing clearance", "2")
  wait(1s)
  expect tab.texts(css(".verdict"))
    == ["The plates will do. If every stroke lands true, it takes 22 strokes up and 22 down."]

  tab.type("Count 3", "5")
  tab.type("Count 4", "0")
  wait(1s)
  expect tab.has_text(css(".verdict"), "With B3 at 0.0 mm, the plates only stack to -2.0 mm.")
}

test "a form that was saved before there was a clearance opens with none" {
  tab = open_tab("/")
  tab.store(
    :local,
    "draft",
    `{"name":"Ford Road","unit":"millimeters","supports":2,"girders":2,"figures":[["target","10"],["max_stroke","5"],["across","4"],["along","6"],["diagonal","7"],["max_gap","1.5"],["tolerance","0.5"]],"plates":[{"thickness":"5","count":"8"},{"thickness":"1","count":"20"}]}`,
  )
  tab.reload()
  expect tab.value("Name") == "Ford Road" and tab.value("Cribbing clearance") == ""
  start(tab)
  expect logged(tab)[0].contains("Tolerance 0.5 mm. Cribbing clearance 0.0 mm.")
  expect tab.has_text(css(".checks"), "Cribbing stands beside each jack, built snug to the deck.")
}

// The inch example, with a high lift and 40 each of ten sizes under an inch, down to 0.001.
fn with_shims(supports: Supports, girders: Girders, target: Str, inch_plates: Str) -> BrowserTab {
  thinner = ["1/2", "1/4", "1/8", "1/16", "1/32", "1/64", "0.01", "0.005", "0.002", "0.001"]
  var form = Draft { ..example(:inches), supports, girders }
  form.figures[:target] = target
  form.plates = [PlateRow { thickness: "1", count: inch_plates }]
  for thickness in thinner { form.plates.push(PlateRow { thickness, count: "40" }) }

  tab = open_blank_tab()
  tab.store(:local, "draft", json.encode(form))
  tab.visit("/")
  expect becomes_true(10s, () => tab.is_enabled("Start the job"))
  tab
}

test "a truck with a set of shims is rehearsed in seconds" {
  set_time_limit(30s)
  (supports, girders, target, inch_plates, strokes) = each(
    (3, 4, "12", "150", "840 strokes up and 840 down"),
    (4, 5, "6", "130", "744 strokes up and 743 down"),
  )
  expect with_shims(supports, girders, target, inch_plates).texts(css(".verdict"))
    == ["The plates will do. If every stroke lands true, it takes {strokes}."]
}

// A rehearsal takes no time on a test's clock, so only the time limit can tell if there are 100.
test "a new name needs no new rehearsal, and is the one that the job starts with" {
  set_time_limit(60s)
  tab = with_shims(3, 4, "12", "150")
  for number in 1..=100 {
    tab.type("Name", "Bridge {number}")
    expect tab.is_enabled("Start the job")
  }

  if each(false, true) {
    tab.click("Practice on a pretend bridge")
  } else {
    tab.click("Start the job")
    tab.click("Yes, start")
  }

  expect tab.texts(css("h1")) == ["Bridge 100"] and logged(tab)[0].starts_with("Bridge 100. ")
}
