import csv
import random
import test_tabs { BrowserTab, css, open_tab, wait }
import ../crew {
  at_target, begin_descent, come_down_early, example_at_first_lift, example_at_the_top, heading,
  jacks, logged, make_strokes, pack, pick, read_again, record, record_all, recount, same,
  spreadsheet, start_practice,
}

with test_tabs

// Opens the list, reads it and cancels.
fn choices(tab: BrowserTab) -> Text {
  tab.click("Use another jack")
  names = tab.texts(css(".picks button")).join(", ")
  tab.click("Cancel")
  names
}

fn kicker(tab: BrowserTab) -> Text { tab.texts(css(".kicker"))[0] }

test "the list of other jacks says which mustn't have moved, and canceling it changes nothing" {
  tab = example_at_first_lift()
  tab.type("Gauge A3", "0")
  before = tab.stored(:unsent, "job")
  expect choices(tab) == "A2, A3, B1, B2, B3"

  tab.click("Use another jack")
  expect tab.is_visible("Only if A1 hasn't been moved.")
  tab.press("enter")
  tab.press("escape")
  expect tab.count(css("dialog")) == 0 and tab.stored(:unsent, "job") == before
  expect heading(tab) == "Raise A1 by 3.5 mm" and tab.value("Gauge A3") == "0"
}

test "the figures, the arrow and the form follow a pick, once no gauge has a new reading" {
  tab = example_at_first_lift()
  tab.type("Gauge A3", each("1", "x"))
  expect choices(tab) == ""
  tab.type("Gauge A3", "")
  tab.type("Gauge A1", "0")
  tab.click(same("B1"))
  expect choices(tab) == "A2, A3, B1, B2, B3"
  pick(tab, "B2")
  expect heading(tab) == "Raise B2 by 3.5 mm" and kicker(tab) == "Stroke 1 · Abutment B, girder 2"
  expect tab.texts(css(".dial dd")) == ["0.0", "3.5", "4.0"] and tab.count(css("dialog")) == 0
  expect tab.texts(css(".tag.moving")) == ["B2 0.0"] and tab.count(css(".moving .arrow")) == 1
  expect jacks.all(jack => tab.value("Gauge {jack}") == "")
  expect jacks.map(jack => tab.count(same(jack))) == [1, 1, 1, 1, 0, 1]
  expect logged(tab).size == 3 and logged(tab)[0] == "Picked B2 in place of A1."
}

test "a pick is for one stroke, which is logged as the picked jack's, even after a reload" {
  tab = example_at_first_lift()
  pick(tab, "B2")
  if each(false, true) {
    tab.reload()
    expect heading(tab) == "Read every gauge" and not tab.is_visible("Use another jack")
  }

  record_all(tab, ["0", "0", "0", "0", "3.5", "0"])
  expect tab.texts(css(".check .jack, .sum")) == ["B2", "2 + 1 = 3.0 mm"]
  pack(tab)
  expect heading(tab) == "Raise A1 by 3.5 mm" and kicker(tab).starts_with("Stroke 2 ")

  expect csv.rows(spreadsheet(tab), ',')[3..].map(row => row[2..].join("|")) == [
    "Pick|Picked B2 in place of A1.||||||",
    "Stroke|Raise B2 to 3.5 mm: on the mark.|0.0|0.0|0.0|0.0|3.5|0.0",
    "Packing|B2: 2 + 1 = 3.0 mm.||||||",
  ]
}

fn at_fourth_stroke() -> BrowserTab {
  tab = example_at_first_lift()
  make_strokes(tab, 3)
  expect heading(tab) == "Raise B1 by 3.5 mm"
  tab
}

test "a jack with no room isn't listed, and one that's ahead goes only as far as its limits" {
  tab = at_fourth_stroke()
  expect choices(tab) == "A1, A2, B2, B3"
  pick(tab, "A1")
  expect heading(tab) == "Raise A1 by 2.0 mm"
    and tab.texts(css(".dial dd")) == ["3.5", "5.5", "6.0"]
  record_all(tab, ["5.5", "3.5", "5.5", "0", "0", "0"])
  expect tab.texts(css(".check .jack, .sum")) == ["A1", "One plate, 5.0 mm"]
  pack(tab)
  expect heading(tab) == "Raise B1 by 3.5 mm" and kicker(tab).starts_with("Stroke 5 ")
}

test "the crew may pick again, and may pick the first jack back" {
  tab = at_fourth_stroke()
  pick(tab, "A1")
  expect choices(tab) == "A2, B1, B2, B3"
  tab.click("Use another jack")
  expect tab.is_visible("Only if A1 hasn't been moved.")
  tab.click("B1")
  expect heading(tab) == "Raise B1 by 3.5 mm" and kicker(tab).starts_with("Stroke 4 ")
  expect logged(tab)[..2] == ["Picked B1 in place of A1.", "Picked A1 in place of B1."]
  expect tab.texts(css(".records .badge")).count(kind => kind == "Stroke") == 3
}

test "jacks that have arrived aren't listed, and with no others there's no list" {
  set_time_limit(2m)
  tab = example_at_first_lift()
  make_strokes(tab, 20)
  expect heading(tab) == "Raise A2 by 1.0 mm" and choices(tab) == "B2"
  make_strokes(tab, 1)
  expect kicker(tab).starts_with("Stroke 22 ") and not tab.is_visible("Use another jack")
  make_strokes(tab, 1)
  expect heading(tab) == "The deck is up and packed" and not tab.is_visible("Use another jack")
}

test "a packing step or a halt offers no other jack" {
  (reading, title) = each(("3.5", "Pack under A1"), ("9", "Stop all jacks"))
  tab = example_at_first_lift()
  record(tab, [("A1", reading)])
  expect heading(tab) == title and not tab.is_visible("Use another jack")
}

test "a pick doesn't renew the readings, and the list closes when the stroke gives way" {
  tab = example_at_first_lift()
  wait(29m)
  pick(tab, "B2")
  tab.click("Use another jack")
  expect tab.is_visible("Only if B2 hasn't been moved.")
  wait(2m)
  expect heading(tab) == "Read every gauge" and tab.count(css("dialog")) == 0
  expect not tab.is_visible("Use another jack")
}

test "the pretend bridge works the jack that was picked" {
  tab = open_tab("/")
  start_practice(tab)
  pack(tab)
  pick(tab, "B2")
  tab.click("Work the jack")
  made_up = jacks.map(jack => tab.value("Gauge {jack}").to_float() else panic("that's no reading"))
  expect 3.0 <= made_up[4] <= 4.0 and made_up[0] == 0.0
}

test "a picked lift that the plates couldn't follow waits for more, or for new readings" {
  tab = example_at_first_lift()
  record(tab, [("A1", "3.5")])
  pack(tab)
  record(tab, [("A2", "3.5")])
  recount(tab, ["0", "1", "1", "0"])
  pack(tab)
  expect heading(tab) == "Raise A3 by 5.5 mm"

  pick(tab, "B1")
  expect heading(tab) == "More plates are needed" and not tab.is_visible("Use another jack")
  expect tab.has_text(css(".step .alert"), "With B1 at 3.5 mm, the plates only stack to 0.0 mm.")
  expect tab.is_visible("To go on without picking B1, read the gauges again.")

  is_fetched = each(true, false)
  if is_fetched {
    tab.click("Recount the truck")
    tab.type("Count 3", "1")
    tab.click("Save the count")
  } else {
    read_again(tab, ["3.5", "3.5", "0", "0", "0", "0"])
  }

  pack(tab)
  expect heading(tab) == if is_fetched { "Raise B1 by 3.5 mm" } else { "Raise A3 by 5.5 mm" }
}

test "on the way down, room is made under the picked jack first, and a reload keeps the pick" {
  tab = example_at_first_lift()
  level = ["5", "5", "5", "5", "5", "5"]
  record_all(tab, level)
  pack(tab)
  come_down_early(tab)
  record_all(tab, level)
  pack(tab)
  expect heading(tab) == "Lower A1 by 3.5 mm"

  pick(tab, "B2")
  expect tab.texts(css(".check .jack, .move"))
    == ["A1", "Take out 1 × 1 mm", "Put in 1 × 5 mm", "B2", "Take out 1 × 5 mm", "Put in 1 × 1 mm"]
  expect tab.count(css(".dial, .arrow")) == 0 and not tab.is_visible("Use another jack")

  is_reloaded = each(false, true)
  if is_reloaded { tab.reload() }
  pack(tab)
  expect heading(tab) == if is_reloaded { "Read every gauge" } else { "Lower B2 by 3.5 mm" }
  record_all(tab, ["5", "5", "5", "5", "1.5", "5"])
  expect logged(tab)[0] == "Lower B2 to 1.5 mm: on the mark."
}

test "a pick in one tab closes another's list, and clears what was typed there" {
  second = open_tab("/")
  first = example_at_first_lift()
  second.type("Gauge A1", "3.5")
  second.click("Use another jack")
  pick(first, "B2")
  expect heading(second) == "Raise B2 by 3.5 mm" and second.count(css("dialog")) == 0
  expect second.value("Gauge A1") == ""
}

const record_first = "Record these readings first, or clear them."

test "a reading that says that the jack has moved is recorded, and not dropped by a pick" {
  set_time_limit(2m)
  tab = example_at_the_top()
  begin_descent(tab, at_target)
  pack(tab)
  expect heading(tab) == "Lower A1 by 3.5 mm"
  before = tab.stored(:unsent, "job")

  tab.type("Gauge A1", "11.5")
  tab.click("Use another jack")
  expect tab.is_visible(record_first) and tab.texts(css("dialog button")) == ["Cancel"]
  tab.click("Cancel")
  expect tab.value("Gauge A1") == "11.5" and tab.stored(:unsent, "job") == before
  record(tab, [])
  expect heading(tab) == "Make room under A2"
}

// Each gauge has a different last reading, which is given in two ways, and then just missed.
const spellings = [
  ["1", "1.00", "1.01"],
  ["1.5", "1 1/2", "-1.5"],
  ["2", " 2,0 ", "2 mm"],
  ["2.5", "5/2", "2"],
  ["3", "03", "3.001"],
  ["3.5", "3,50", "."],
]

test "whatever is typed, a jack can be picked just when that would lose nothing" {
  set_time_limit(2m)
  var dice = random.new(each(1..=3))
  tab = example_at_first_lift()
  record_all(tab, spellings.map(ways => ways[0]))
  pack(tab)
  for _ in 0..12 {
    var typed = List<Text>(), has_news = false
    for at, jack in jacks {
      is_news = dice.below(8) == 0
      typed.push(["", " ", spellings[at][0], spellings[at][1]][dice.below(4)])
      if is_news { (typed[at], has_news) = (spellings[at][2], true) }
      tab.type("Gauge {jack}", typed[at])
    }

    before = logged(tab)
    tab.click("Use another jack")
    if has_news {
      expect tab.is_visible(record_first) and tab.texts(css("dialog button")) == ["Cancel"]
      tab.click("Cancel")
      expect jacks.map(jack => tab.value("Gauge {jack}")) == typed and logged(tab) == before
    } else {
      expect not tab.is_visible(record_first)
      tab.click(css(".picks button:first-child"))
      expect logged(tab) != before and logged(tab)[0].starts_with("Picked ")
    }
  }
}
