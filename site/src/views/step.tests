// No claim says what a view draws, so here a crew goes by the words on the screen alone, and keeps
// its own count of where the deck and the plates are.
import test_tabs { BrowserTab, css, open_tab }
import ../crew { heading, pack, start }

with test_tabs

const jacks: List<Text> = ["A1", "A2", "B1", "B2", "C1", "C2"]
const sizes = [10, 5, 2, 1]

// Gauges are in tenths of a millimeter. `packed` is each stack's height, in whole millimeters.
data Site { gauges: List<Int>, packed: List<Int>, truck: List<Int> }

fn whole(text: Str) -> Int { text.to_int() else panic("{text} isn't a number") }
fn tenths(text: Str) -> Int { whole(text.replace(".", "")) }
fn jack_named(name: Str) -> Int { jacks.find(Text(name)) else panic("{name} isn't a jack") }

// The example's limits are 4 mm across, 6 along and 7 between any other two.
fn Site.first_limit(self, jack: Int) -> Int {
  var lowest = 9999
  for other, name in jacks {
    limit = if name[0] == jacks[jack][0] { 40 } else if name[1] == jacks[jack][1] { 60 } else { 70 }
    if other != jack { lowest = min(lowest, @gauges[other] + limit) }
  }

  lowest
}

fn Site.move_plates(edit self, jack: Int, order: Str) {
  (sign, list) = if order.strip_prefix("Put in ") is some(rest) {
    (1, rest)
  } else {
    (-1, order.strip_prefix("Take out ") else panic("{order} isn't an order"))
  }

  for pile in list.split_text(", ") {
    [count, "×", thickness, "mm"] = pile.words().list() else panic("{pile} isn't a pile")
    (plates, size) = (sign * whole(count), whole(thickness))
    @truck[sizes.find(size) else panic("the truck never had that size")] -= plates
    @packed[jack] += plates * size
    expect @packed[jack] >= 0 and @truck.all(left => left >= 0)
  }
}

fn Site.build_stacks(edit self, tab: BrowserTab) {
  for index, name in tab.texts(css(".check .jack")) {
    (jack, line) = (jack_named(name), ".check:nth-child({index + 1})")
    for order in tab.texts(css("{line} .move")) { @move_plates(jack, order) }
    total = if @packed[jack] == 0 { "No plates" } else { " {@packed[jack]}.0 mm" }
    expect tab.texts(css("{line} .sum"))[0].ends_with(total) and @packed[jack] * 10 <= @gauges[jack]
  }

  pack(tab)
  expect tab.texts(css(".pile")) == List.filled_by(4, at => "{@truck[at]} × {sizes[at]} mm")
}

// A long stroke stops 0.3 mm short, so that the gauge and the order differ.
fn Site.pump(edit self, tab: BrowserTab) {
  order = heading(tab)
  [verb, name, "by", amount, "mm"] = order.words().list() else panic("{order} isn't an order")
  (jack, sign) = (jack_named(name), if verb == "Raise" { 1 } else { -1 })
  (now, stop) = (@gauges[jack], @gauges[jack] + sign * tenths(amount))
  dial: List<Int> = if verb == "Raise" { [now, stop, @first_limit(jack)] } else { [now, stop] }
  expect tab.texts(css(".dial dd")).map(figure => tenths(figure)) == dial
  expect @packed[jack] * 10 <= stop <= @first_limit(jack) - 5

  @gauges[jack] = if tenths(amount) > 30 { stop - sign * 3 } else { stop }
  @record(tab)
}

fn Site.record(self, tab: BrowserTab) {
  for jack, name in jacks {
    reading = "{@gauges[jack] / 10}.{@gauges[jack] % 10}"
    if tab.value("Gauge {name}") != reading { tab.type("Gauge {name}", reading) }
  }

  tab.click("Record the readings")
}

test "a crew that does just what the screen says gets three supports up and down" {
  set_time_limit(2m)
  tab = open_tab("/")
  tab.type("Supports", "3")
  tab.type("Jacks on each", "2")
  tab.type("Target lift", "9")
  start(tab)

  var site = Site { gauges: List.filled(6, 0), packed: List.filled(6, 0), truck: [6, 8, 12, 8] }
  var was_up = false
  for _ in 0..120 {
    match heading(tab) {
      "The deck is down" => break
      "The deck is up and packed" => {
        was_up = site.gauges.all(gauge => gauge >= 85) and site.packed.all(height => height >= 7)
        tab.click("Begin the descent")
        site.record(tab)
      }
      else => if tab.count(css(".check")) > 0 { site.build_stacks(tab) } else { site.pump(tab) }
    }
  }

  expect was_up and heading(tab) == "The deck is down"
  expect site.gauges.all(gauge => 0 <= gauge <= 5) and site.truck == [6, 8, 12, 8]
}
