// What a crew does with the page, for the page tests.
import test_tabs { BrowserTab, css, open_tab, wait }

// The millimeter example's jacks, and their readings at its target.
pub const jacks = ["A1", "A2", "A3", "B1", "B2", "B3"]
pub const at_target = ["15", "15", "15", "15", "15", "15"]

// This is the example with four jacks, each of whose figures differs from the rest.
pub fn set_up() -> BrowserTab {
  tab = open_tab("/")
  tab.type("Jacks on each", "2")
  tab.type("Target lift", "10")
  tab.type("Longest stroke", "5")
  wait(1s)
  tab
}

pub fn start(tab: BrowserTab) {
  wait(1s)
  tab.click("Start the job")
  tab.click("Yes, start")
}

pub fn start_practice(tab: BrowserTab) {
  wait(1s)
  tab.click("Practice on a pretend bridge")
}

pub fn at_first_lift() -> BrowserTab {
  tab = set_up()
  start(tab)
  pack(tab)
  tab
}

// The millimeter example as it comes, with six jacks, at "Raise A1 by 3.5 mm".
pub fn example_at_first_lift() -> BrowserTab {
  tab = open_tab("/")
  start(tab)
  pack(tab)
  tab
}

// The millimeter example after 22 true strokes, at "The deck is up and packed".
pub fn example_at_the_top() -> BrowserTab {
  tab = example_at_first_lift()
  _ = follow(tab)
  expect heading(tab) == "The deck is up and packed"
  tab
}

// The millimeter example with room for shorter bearings, at "Before the first lift".
pub fn example_with_clearance(clearance: Str) -> BrowserTab {
  tab = open_tab("/")
  tab.type("Cribbing clearance", clearance)
  start(tab)
  tab
}

// The page saved this before it had seats. It's the millimeter example, up and packed.
pub const saved_at_the_top: Str = embed "golden/at-the-top.json"

// The page as it loads with this text in the browser's storage.
pub fn opened_with(saved: Str) -> BrowserTab {
  tab = open_tab("/")
  tab.store(:unsent, "job", saved)
  tab.reload()
  tab
}

// The log's details, newest first.
pub fn logged(tab: BrowserTab) -> List<Text> { tab.texts(css(".details")) }

pub fn spreadsheet(tab: BrowserTab) -> Text {
  tab.click("Download the log")
  tab.downloads().last()?.text() else panic("nothing was downloaded")
}

pub fn heading(tab: BrowserTab) -> Text { tab.texts(css(".step h2")).join(" | ") }

pub fn pack(tab: BrowserTab) {
  for line in 1..=tab.count(css(".check")) { tab.click(css(".check:nth-child({line}) input")) }
  tab.click("Confirm the packing")
}

// The button that fills in this jack's last reading.
pub fn same(jack: Str) -> Text { css("button[aria-label^=Same][aria-label$={jack}]") }

// Types these readings, and presses "Same" for any gauge that's still blank.
pub fn record(tab: BrowserTab, readings: [(Str, Str)]) {
  for (jack, reading) in readings { tab.type("Gauge {jack}", reading) }
  for gauge in gauges(tab) {
    if tab.value(gauge) == "" { tab.click(same(gauge.replace("Gauge ", ""))) }
  }

  tab.click("Record the readings")
}

// The labels of the gauges' fields, in the order A1, A2 and so on.
fn gauges(tab: BrowserTab) -> List<Text> { tab.texts(css(".gauges .caption")) }

pub fn record_all(tab: BrowserTab, readings: [Str]) {
  for jack, gauge in gauges(tab) { tab.type(gauge, readings[jack]) }
  tab.click("Record the readings")
}

pub fn read_again(tab: BrowserTab, readings: [Str]) {
  tab.click("Read the gauges again")
  record_all(tab, readings)
}

// The rows are the example's sizes, thickest first.
pub fn recount(tab: BrowserTab, counts: [Str]) {
  tab.click("Recount the truck")
  for row, count in counts { tab.type("Count {row + 1}", count) }
  tab.click("Save the count")
}

// Says that a jack's stack is so many plates of each thickness.
pub fn restate(tab: BrowserTab, jack: Str, piles: [(Str, Str)]) {
  tab.click("Restate a stack")
  tab.type("Jack", jack)
  if piles.is_empty() { return tab.click("No plates under {jack}") }
  while tab.is_visible("Remove plate size 1") { tab.click("Remove plate size 1") }
  for row, (thickness, count) in piles {
    tab.click("Add a plate size")
    tab.type("Thickness {row + 1}", thickness)
    tab.type("Count {row + 1}", count)
  }

  tab.click("Save the stack")
}

// The seats are in the order A1, A2 and so on.
pub fn set_seats(tab: BrowserTab, seats: [Str]) {
  tab.click("Set the seats")
  for jack, field in tab.texts(css("dialog .caption")) { tab.type(field, seats[jack]) }
  tab.click("Save the seats")
}

pub fn pick(tab: BrowserTab, jack: Str) {
  tab.click("Use another jack")
  tab.click(jack)
}

pub fn release(tab: BrowserTab) {
  tab.type("Cleared by", "R. Okafor")
  tab.click("Resume the sequence")
}

// Turns at the top, and records these readings.
pub fn begin_descent(tab: BrowserTab, readings: [Str]) {
  tab.click("Begin the descent")
  record_all(tab, readings)
}

pub fn come_down_early(tab: BrowserTab) {
  tab.click("Come down early")
  tab.click("Yes, go down")
}

pub fn go_back_up(tab: BrowserTab) {
  tab.click("Go back up")
  tab.click("Yes, go up")
}

pub fn close_job(tab: BrowserTab) {
  tab.click("Close the job")
  tab.click("Close it")
}

// Closes the example, and opens it again from the setup.
pub fn close_and_reopen(tab: BrowserTab) {
  close_job(tab)
  tab.click("Reopen Mill Creek Bridge (example)")
}

pub fn land_true(tab: BrowserTab) {
  jack = heading(tab).words().list()[1]
  record(tab, [(jack, tab.texts(css(".stop dd"))[0])])
}

// Makes so many strokes exactly, with no halt or warning, and confirms the packing after each.
pub fn make_strokes(tab: BrowserTab, count: Int) {
  for _ in 0..count {
    land_true(tab)
    expect tab.count(css(".step .alert")) == 0
    pack(tab)
  }
}

// Makes every stroke exactly, for as long as there are any, and returns the instructions.
pub fn follow(tab: BrowserTab) -> List<Text> {
  var told = List<Text>()
  while tab.count(css(".stop")) == 1 {
    told.push(heading(tab))
    land_true(tab)
    pack(tab)
  }

  told
}
