import test_tabs { css }
import ../crew {
  at_first_lift, come_down_early, example_at_first_lift, pack, record, record_all, set_seats,
}

with test_tabs

test "the chart draws each jack's own readings, and marks a halt" {
  tab = at_first_lift()
  tab.click("Chart")
  expect tab.is_visible("The chart begins with the first reading.")

  record(tab, [("A1", "2.5")])
  pack(tab)
  expect tab.count(css("path.halt")) == 0
  record(tab, [("A2", "50")])

  // Zero is drawn at 95, and the target of 10 mm at 15.
  expect tab.attribute(css("path.series-0"), "d") == "M0.0 95.0L50.0 75.0L100.0 75.0"
  expect tab.attribute(css("path.series-1"), "d") == "M0.0 95.0L50.0 95.0L100.0 0.0"
  expect tab.count(css("path.halt")) == 1
  expect tab.texts(css(".legend span")) == ["A1", "A2", "B1", "B2", "Halt"]
}

test "the chart's lower line is the old bearings once a seat is other than zero" {
  tab = example_at_first_lift()
  record_all(tab, ["3", "3", "3", "3", "3", "3"])
  come_down_early(tab)
  tab.click("Chart")
  expect tab.texts(css(".chart .level"))[1] == "Bearings"
  set_seats(tab, ["1", "0", "0", "0", "0", "0"])
  expect tab.texts(css(".chart .level"))[1] == "Old bearings"
}
