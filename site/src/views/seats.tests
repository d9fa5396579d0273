// Landing the deck on bearings of another height.
import csv
import test_tabs { BrowserTab, css, open_tab }
import ../crew {
  at_target, begin_descent, come_down_early, example_at_first_lift, example_at_the_top,
  example_with_clearance, follow, go_back_up, heading, jacks, logged, make_strokes, pack,
  record_all, release, set_seats, spreadsheet, start,
}

with test_tabs

const twos = ["2", "2", "2", "2", "2", "2"]
const full_truck: List<Text> = ["6 × 10 mm", "8 × 5 mm", "12 × 2 mm", "8 × 1 mm"]

// What the seats' table has in a column, counting from 1.
fn column(tab: BrowserTab, number: Int) -> Text {
  tab.texts(css(".seats tbody tr > :nth-child({number})")).join(" ")
}

// The log's table only shows its newest entries, but each has its number.
fn log_size(tab: BrowserTab) -> Int {
  tab.texts(css(".records tbody tr > :first-child"))[0].to_int() else panic("that isn't a number")
}

fn stack_under(tab: BrowserTab, jack: Int) -> Text { tab.texts(css(".total"))[jack] }

test "the deck lands on taller bearings, and is packed again if it goes back up" {
  set_time_limit(2m)
  tab = example_at_first_lift()
  expect not tab.is_visible("Set the seats")
  _ = follow(tab)
  before = log_size(tab)
  set_seats(tab, twos)
  expect log_size(tab) == before + 1 and heading(tab) == "The deck is up and packed"
  expect column(tab, 3) == "2.0 2.0 2.0 2.0 2.0 2.0"

  begin_descent(tab, at_target)
  pack(tab)
  make_strokes(tab, 12)
  expect heading(tab) == "Lower A1 by 5.5 mm" and tab.texts(css(".stop dd")) == ["2.5"]
  expect stack_under(tab, 0) == "No plates"
  make_strokes(tab, 6)
  expect heading(tab) == "The deck is down" and tab.texts(css(".pile")) == full_truck
  expect column(tab, 1) == "A1 A2 A3 B1 B2 B3"
  expect column(tab, 2) == "2.5 2.0 2.0 2.0 2.0 2.0" and column(tab, 3) == "2.0 2.0 2.0 2.0 2.0 2.0"
  expect tab.texts(css(".gap"))[..2] == ["Gap 0.5 mm", "Gap 0.0 mm"]

  go_back_up(tab)
  record_all(tab, ["2.5", "2", "2", "2", "2", "2"])
  expect tab.texts(css(".gap.loose")).size == 6 and not tab.is_visible("Come down early")
  expect tab.texts(css(".move")) == List.filled(6, Text("Put in 1 × 2 mm"))
  pack(tab)
  expect heading(tab) == "Raise A2 by 3.5 mm" and tab.is_visible("Set the seats")
  expect tab.is_visible("Come down early")
}

test "seats that the deck can't land on are refused, and one that stands high is passed over" {
  set_time_limit(2m)
  tab = example_at_the_top()
  before = log_size(tab)
  refusals = ["3.6", "-0.1", "", "o.1"].map(seat => {
    set_seats(tab, [seat, "0", "0", "0", "0", "0"])
    problems = tab.texts(css(".problem")).join(" ")
    tab.click("Cancel")
    problems
  })

  apart = "are too far apart, at 3.6 mm. The across limit less the tolerance is 3.5 mm."
  expect refusals == [
    "The seats of A1 and A2 {apart} The seats of A1 and A3 {apart}",
    "A1's seat is lower than the cribbing, which is at 0.0 mm.",
    "A1's seat is blank.",
    "A1's seat can't be read. Enter a number up to 1000, in steps of 0.01.",
  ]
  set_seats(tab, ["15.6", "15.6", "15.6", "15.6", "15.6", "15.6"])
  expect tab.texts(css(".problem")) == jacks.map(jack => {
    "{jack}'s seat is above its latest reading of 15.0 mm by more than the tolerance."
  })

  tab.click("Cancel")
  expect log_size(tab) == before

  set_seats(tab, ["3.5", "0", "0", "0", "0", "0"])
  begin_descent(tab, at_target)
  pack(tab)
  make_strokes(tab, 12)
  expect heading(tab) == "Lower A1 by 4.5 mm" and stack_under(tab, 0) == "No plates"
  make_strokes(tab, 6)
  expect heading(tab) == "Lower B1 by 2.0 mm" and tab.texts(css(".tag"))[0] == "A1 3.5"
  make_strokes(tab, 3)
  expect heading(tab) == "The deck is down" and column(tab, 2) == "3.5 0.0 0.0 0.0 0.0 0.0"
}

test "a jack that didn't come down gets a warning, until its seat is set" {
  set_time_limit(2m)
  tab = example_at_the_top()
  begin_descent(tab, at_target)
  pack(tab)
  make_strokes(tab, 18)
  expect heading(tab) == "Lower A1 by 2.5 mm"
  expect tab.texts(css(".tag")) == ["A1 2.5", "A2 1.0", "A3 0.0", "B1 2.0", "B2 1.0", "B3 0.0"]

  readings = ["2.5", "1", "0", "2", "1", "0"]
  warning = "A1 didn't come down. If it's on its bearing, set its seat."
  record_all(tab, readings)
  expect heading(tab) == "No plates to change" and tab.texts(css(".step .alert")) == [warning]
  pack(tab)
  expect heading(tab) == "Lower A1 by 2.5 mm" and tab.texts(css(".step .alert")) == [warning]

  set_seats(tab, ["2.5", "0", "0", "0", "0", "0"])
  expect heading(tab) == "Read every gauge"
  record_all(tab, readings)
  expect tab.count(css(".step .alert")) == 0
  pack(tab)
  expect heading(tab) == "Lower B1 by 2.0 mm" and tab.count(css(".step .alert")) == 0
}

test "a reading below its seat halts the job, until the seat is put right and someone clears it" {
  set_time_limit(2m)
  tab = example_at_the_top()
  set_seats(tab, twos)
  begin_descent(tab, at_target)
  pack(tab)
  make_strokes(tab, 17)
  expect heading(tab) == "Lower B3 by 2.5 mm"
  if each(false, true) {
    record_all(tab, ["2.5", "2", "2", "2", "2", "1.5"])
  } else {
    record_all(tab, ["2.5", "2", "2", "2", "2", "1.4"])
    expect tab.texts(css(".breaches li")) == ["B3 reads below its seat of 2.0 mm."]
    expect tab.texts(css(".tag.flagged")) == ["B3 1.4"]
    set_seats(tab, ["2", "2", "2", "2", "2", "1.4"])
    expect heading(tab) == "Wait for the engineer"
    expect logged(tab)[1].ends_with("0.6 mm low. B3 reads below its seat of 2.0 mm.")
    release(tab)
  }

  pack(tab)
  expect heading(tab) == "The deck is down"
}

test "the deck lands on shorter bearings, as far down as the cribbing" {
  set_time_limit(2m)
  tab = example_with_clearance("2")
  pack(tab)
  _ = follow(tab)
  expect stack_under(tab, 0) == "10 + 5 + 2 = 17.0 mm"
  set_seats(tab, ["-2.1", "-2", "-2", "0", "0", "0"])
  expect tab.texts(css(".problem"))
    == ["A1's seat is lower than the cribbing, which is at -2.0 mm."]
  tab.click("Cancel")

  set_seats(tab, ["-2", "-2", "-2", "0", "0", "0"])
  begin_descent(tab, at_target)
  pack(tab)
  make_strokes(tab, 16)
  expect heading(tab) == "Lower A3 by 5.5 mm" and tab.texts(css(".stop dd")) == ["-1.0"]
  expect stack_under(tab, 2) == "One plate, 1.0 mm"
  make_strokes(tab, 6)
  expect heading(tab) == "Lower A3 by 1.0 mm" and tab.texts(css(".stop dd")) == ["-2.0"]
  expect stack_under(tab, 2) == "No plates"
  make_strokes(tab, 1)
  expect heading(tab) == "The deck is down"

  // At zero, the deck is off these bearings.
  go_back_up(tab)
  record_all(tab, ["0", "0", "0", "0", "0", "0"])
  expect tab.is_visible("Come down early")
}

fn coming_down_early() -> BrowserTab {
  tab = example_at_first_lift()
  record_all(tab, ["3", "3", "3", "3", "3", "3"])
  come_down_early(tab)
  tab
}

test "a jack that didn't come down gets a warning, even if its stroke was withheld" {
  tab = coming_down_early()
  record_all(tab, ["3", "3", "3", "3", "3", "3"])
  pack(tab)
  tab.reload()
  record_all(tab, ["3", "3", "3", "3", "3", "3"])
  expect tab.has_text(css(".step .alert"), "A1 didn't come down.")
}

test "at any step of a descent, setting the seats is followed by a reading" {
  tab = coming_down_early()
  step = each("reading", "packing", "stroke", "done")
  if step != "reading" { record_all(tab, ["3", "3", "3", "3", "3", "3"]) }
  if step is "stroke" | "done" { pack(tab) }
  if step == "done" { _ = follow(tab) }
  set_seats(tab, ["0.5", "0", "0", "0", "0", "0"])
  expect heading(tab) == "Read every gauge" and tab.count(css("dialog")) == 0
}

test "the form has the present seats and a minus sign, and the spreadsheet has every seat" {
  tab = coming_down_early()
  set_seats(tab, ["1", "1.25", "0", "2", "3", "3.5"])
  tab.click("Set the seats")
  expect jacks.map(jack => tab.value("Seat {jack}")) == ["1.0", "1.25", "0.0", "2.0", "3.0", "3.5"]
  expect jacks.all(jack => tab.attribute("Seat {jack}", "inputmode") == "text")
  tab.click("Cancel")

  rows = csv.rows(spreadsheet(tab), ',')
  expect rows.size == 6
    and rows[5][2..4]
      == ["Seats", "Seats set: A1 1.0 mm, A2 1.25 mm, A3 0.0 mm, B1 2.0 mm, B2 3.0 mm, B3 3.5 mm."]
}

test "a stroke to a seat of 1/64 inch isn't rounded to a gauge's last digit" {
  tab = open_tab("/")
  tab.type("Units", "Inches")
  start(tab)
  pack(tab)
  eighths = List.filled(6, "1/8")
  record_all(tab, eighths)
  come_down_early(tab)
  set_seats(tab, ["1/64", "0", "0", "0", "0", "0"])
  record_all(tab, eighths)
  pack(tab)
  expect heading(tab) == "Lower A1 by 0.109375 in"
  expect tab.texts(css(".dial dt, .dial dd")) == ["Gauge now", "0.125", "Stop at", "0.015625"]
}
