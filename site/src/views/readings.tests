import test_tabs { BrowserTab, css, open_tab }
import ../crew {
  come_down_early, example_at_first_lift, heading, jacks, logged, pack, record_all, same, start,
}

with test_tabs

fn entries(tab: BrowserTab) -> List<Text> { jacks.map(jack => tab.value("Gauge {jack}")) }

test "every gauge starts blank, and Same fills in one" {
  tab = example_at_first_lift()
  expect entries(tab) == ["", "", "", "", "", ""]
  expect jacks.map(jack => tab.count(same(jack))) == [0, 1, 1, 1, 1, 1]

  tab.type("Gauge A1", "3.5")
  tab.click("Record the readings")
  expect logged(tab).size == 2
  expect tab.texts(css(".problem")) == List.filled(5, Text("Read this gauge."))

  tab.click(same("A2"))
  expect entries(tab) == ["3.5", "0.0", "", "", "", ""]
  for jack in jacks[2..] { tab.click(same(jack)) }
  expect logged(tab).size == 2
  tab.click("Record the readings")
  expect heading(tab) == "Pack under A1" and tab.texts(css(".sum")) == ["2 + 1 = 3.0 mm"]
}

// Opens each form that takes readings, with no two gauges alike.
fn at_form(form: Str) -> BrowserTab {
  heights = ["1.1", "1.2", "1.3", "1.4", "1.5", if form == "halt" { "9" } else { "1.6" }]
  tab = example_at_first_lift()
  record_all(tab, heights)
  if form is "turn" | "descent" { come_down_early(tab) }

  if form == "descent" { record_all(tab, heights) }
  if form is "lift" | "descent" { pack(tab) }
  if form == "again" { tab.click("Read the gauges again") }
  tab
}

test "no form logs anything until the crew has entered every gauge, and then it logs just those" {
  set_time_limit(2m)
  tab = at_form(each("lift", "descent", "turn", "halt", "again"))
  before = logged(tab).size
  order = if each(false, true) { [0, 1, 2, 3, 4, 5] } else { [5, 4, 3, 2, 1, 0] }
  for jack in order {
    tab.click("Record the readings")
    expect logged(tab).size == before and entries(tab)[jack] == ""
    tab.type("Gauge {jacks[jack]}", "2.{jack}")
  }

  tab.click("Record the readings")
  expect logged(tab).size == before + 1
  expect tab.texts(css(".tag")) == ["A1 2.0", "A2 2.1", "A3 2.2", "B1 2.3", "B2 2.4", "B3 2.5"]
}

test "each Same shows its own jack's last reading, and fills in no other" {
  tab = at_form("descent")
  expect heading(tab) == "Lower B3 by 1.6 mm"
  expect tab.texts(css(".same")) == ["Same 1.1", "Same 1.2", "Same 1.3", "Same 1.4", "Same 1.5"]
  var filled = List.filled(6, Text(""))
  for jack in [3, 0, 4, 2, 1] {
    tab.click(same(jacks[jack]))
    filled[jack] = "1.{jack + 1}"
    expect entries(tab) == filled
  }
}

test "on a phone, each Same suits a gloved thumb, and stands clear of its field" {
  set_time_limit(2m)
  tab = open_tab("/")
  tab.resize(360, 740)
  tab.type("Jacks on each", each("3", "5"))
  tab.type("Target lift", "2")
  start(tab)
  pack(tab)
  expect tab.bounding_boxes(css(".same")).all(box => box.width >= 72.0 and box.height >= 52.0)
  (field, button) = (tab.bounding_box("Gauge A2"), tab.bounding_box(same("A2")))
  expect button.y - (field.y + field.height) >= 7.0
}

// A phone's decimal keypad has no minus sign.
fn keyboards(tab: BrowserTab) -> Text {
  jacks.map(jack => tab.attribute("Gauge {jack}", "inputmode") else "").join(" ")
}

test "a phone can type a minus sign for each gauge that's expected near zero" {
  tab = example_at_first_lift()
  expect keyboards(tab) == "decimal text text text text text"

  // With the stroke withheld, A1 may not have moved.
  tab.reload()
  expect keyboards(tab) == "text text text text text text"

  heights = ["3", "0.6", "0.5", "0", "-0.5", "1"]
  record_all(tab, heights)
  come_down_early(tab)
  expect keyboards(tab) == "decimal decimal text text text decimal"
  record_all(tab, heights)
  pack(tab)
  expect heading(tab) == "Lower A1 by 3.0 mm"
  expect keyboards(tab) == "text decimal text text text decimal"
}
