import csv
import test_tabs { BrowserTab, css, wait }
import ../crew {
  at_first_lift, come_down_early, follow, pack, read_again, record, record_all, recount, release,
  spreadsheet,
}

with test_tabs

// Two lifts, of which the second halts, then a release, a recount, and one stroke down.
fn eventful_job() -> BrowserTab {
  tab = at_first_lift()
  record(tab, [("A1", "3.3"), ("B2", "-0.1")])
  pack(tab)
  record(tab, [("A2", "6.2"), ("B2", "-0.1")])
  record_all(tab, ["3.3", "5", "0", "0"])
  tab.type("What was found", "Gauge misread, twice")
  release(tab)
  recount(tab, ["6", "7"])
  come_down_early(tab)
  record_all(tab, ["3.3", "5", "0", "0"])
  pack(tab)
  record(tab, [("A2", "0")])
  tab
}

test "the log tells the job's story, newest first" {
  tab = eventful_job()
  expect tab.texts(css(".details"))[..11].reversed() == [
    "Confirmed, with no plates changed.",
    "Raise A1 to 3.5 mm: 0.2 mm low.",
    "A1: 2 + 1 = 3.0 mm.",
    "Raise B2 to 3.5 mm: 3.6 mm low. A2 is 6.3 mm above B2. The along limit is 6.0 mm.",
    "Gauges read.",
    "Cleared by R. Okafor. Gauge misread, twice",
    "On the truck: 6 × 10 mm, 7 × 5 mm, 11 × 2 mm, 7 × 1 mm.",
    "Beginning the descent.",
    "Gauges read.",
    "Confirmed, with no plates changed.",
    "Lower A2 to 0.0 mm: on the mark.",
  ]
  expect tab.texts(css(".records .danger")) == ["Halt"]
}

test "the download has the figures, and a column for each gauge" {
  tab = eventful_job()
  tab.click("Download the log")
  file = tab.downloads()[0]
  rows = csv.rows(file.text(), ',')
  expect file.name == "jacking-log.csv" and rows.size == 13
  expect rows[0][4..] == ["A1 (mm)", "A2 (mm)", "B1 (mm)", "B2 (mm)"]
  expect rows[1][3].starts_with("Mill Creek Bridge (example). Target lift 10.0 mm.")
  expect rows[1][3].ends_with("On the truck: 6 × 10 mm, 8 × 5 mm, 12 × 2 mm, 8 × 1 mm.")
  expect rows[3][2..] == ["Stroke", "Raise A1 to 3.5 mm: 0.2 mm low.", "3.3", "0.0", "0.0", "-0.1"]
}

test "the engineer's figures can be looked up during the job" {
  tab = at_first_lift()
  tab.click("Figures")
  expect tab.texts(css(".figures .value"))
    == ["10.0 mm", "5.0 mm", "4.0 mm", "6.0 mm", "7.0 mm", "1.5 mm", "0.5 mm", "0.0 mm"]
}

test "a finished job adds up its strokes, halts and time" {
  tab = eventful_job()
  wait(95m)
  read_again(tab, ["3.3", "0", "0", "0"])
  pack(tab)
  expect follow(tab) == ["Lower A1 by 3.3 mm"]
  expect tab.texts(css(".totals dd")) == ["4", "1", "1h 35m"]
  tab.click("Download the finished log")
  expect tab.downloads().size == 1
}

test "the download names each kind of entry, and has every reading as it was typed" {
  tab = eventful_job()
  rows = csv.rows(spreadsheet(tab), ',')[1..]
  expect rows.map(row => Text("{row[0]} {row[2]} {row[4..].join(" ")}".trim())).join("; ")
    == "1 Start; 2 Packing; 3 Stroke 3.3 0.0 0.0 -0.1; 4 Packing; 5 Halt 3.3 6.2 0.0 -0.1; "
      + "6 Reading 3.3 5.0 0.0 0.0; 7 Release; 8 Recount; 9 Turn; 10 Reading 3.3 5.0 0.0 0.0; "
      + "11 Packing; 12 Stroke 3.3 0.0 0.0 0.0"
}
