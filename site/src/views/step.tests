// No claim says what a view draws, so here a crew goes by the words on the screen alone, and keeps
// its own count of where the deck and the plates are.
import test_tabs { BrowserTab, css, open_tab }
import ../crew { come_down_early, go_back_up, heading, pack, recount, release, restate, start }

with test_tabs

const jacks: List<Text> = ["A1", "A2", "B1", "B2", "C1", "C2"]
const sizes = [10, 5, 2, 1]

// Gauges are in tenths of a millimeter. `truck` and each of `stacks` have a count for each size.
data Site { gauges: List<Int>, stacks: List<List<Int>>, truck: List<Int> }

fn Site.new() -> Site {
  Site {
    gauges: List.filled(6, 0),
    stacks: List.filled_by(6, _ => [0, 0, 0, 0]),
    truck: [6, 8, 12, 8],
  }
}

// A stack's height, in whole millimeters.
fn Site.packed_to(self, jack: Int) -> Int {
  List.filled_by(4, at => @stacks[jack][at] * sizes[at]).sum()
}

fn whole(text: Str) -> Int { text.to_int() else panic("{text} isn't a number") }
fn tenths(text: Str) -> Int { whole(text.replace(".", "")) }
fn jack_named(name: Str) -> Int { jacks.find(Text(name)) else panic("{name} isn't a jack") }

// The example's limits are 4 mm across, 6 along and 7 between any other two.
fn Site.first_limit(self, jack: Int) -> Int {
  var lowest = 9999
  for other, name in jacks {
    limit = if name[0] == jacks[jack][0] { 40 } else if name[1] == jacks[jack][1] { 60 } else { 70 }
    if other != jack { lowest = min(lowest, @gauges[other] + limit) }
  }

  lowest
}

fn Site.move_plates(edit self, jack: Int, order: Str) {
  (sign, list) = if order.strip_prefix("Put in ") is some(rest) {
    (1, rest)
  } else {
    (-1, order.strip_prefix("Take out ") else panic("{order} isn't an order"))
  }

  for pile in list.split_text(", ") {
    [count, "×", thickness, "mm"] = pile.words().list() else panic("{pile} isn't a pile")
    size = sizes.find(whole(thickness)) else panic("the truck never had that size")
    @truck[size] -= sign * whole(count)
    @stacks[jack][size] += sign * whole(count)
    expect @stacks[jack][size] >= 0 and @truck.all(left => left >= 0)
  }
}

// Does what the first so many lines of a packing step say.
fn Site.follow_lines(edit self, tab: BrowserTab, lines: Int) {
  for number in 1..=lines {
    line = ".check:nth-child({number})"
    for stack in tab.texts(css("{line} .as-confirmed")) { @put_back(stack) }
    name = tab.texts(css("{line} .jack")).first() else continue
    jack = jack_named(name)
    for order in tab.texts(css("{line} .move")) { @move_plates(jack, order) }
    total = if @packed_to(jack) == 0 { "No plates" } else { " {@packed_to(jack)}.0 mm" }
    expect tab.texts(css("{line} .sum"))[0].ends_with(total)
    expect @packed_to(jack) * 10 <= @gauges[jack]
  }
}

// Makes a stack as it's described, such as "A1: 2 + 1 = 3.0 mm" or "A1: One plate, 2.0 mm".
fn Site.put_back(edit self, words: Str) {
  (name, some(stack)) = words.cut_text(": ") else panic("{words} isn't a stack")
  jack = jack_named(name)
  plates = stack.cut_text(" = ").0.replace(".0", "").words().list().filter_map(it => it.to_int())
  for at, size in sizes {
    count = plates.count(plate => plate == size)
    @truck[at] += @stacks[jack][at] - count
    @stacks[jack][at] = count
  }
}

fn Site.build_stacks(edit self, tab: BrowserTab) {
  @follow_lines(tab, tab.count(css(".check")))
  pack(tab)
  expect tab.texts(css(".pile")) == List.filled_by(4, at => "{@truck[at]} × {sizes[at]} mm")
  for jack, total in tab.texts(css(".total")) {
    height = @packed_to(jack)
    expect total.ends_with(if height == 0 { "No plates" } else { " {height}.0 mm" })
  }
}

// A long stroke stops 0.3 mm short, so that the gauge and the order differ.
fn Site.pump(edit self, tab: BrowserTab) {
  order = heading(tab)
  [verb, name, "by", amount, "mm"] = order.words().list() else panic("{order} isn't an order")
  (jack, sign) = (jack_named(name), if verb == "Raise" { 1 } else { -1 })
  (now, stop) = (@gauges[jack], @gauges[jack] + sign * tenths(amount))
  dial: List<Int> = if verb == "Raise" { [now, stop, @first_limit(jack)] } else { [now, stop] }
  expect tab.texts(css(".dial dd")).map(figure => tenths(figure)) == dial
  expect @packed_to(jack) * 10 <= stop <= @first_limit(jack) - 5

  @gauges[jack] = if tenths(amount) > 30 { stop - sign * 3 } else { stop }
  @record(tab)
}

fn Site.record(self, tab: BrowserTab) {
  for jack, name in jacks {
    reading = "{@gauges[jack] / 10}.{@gauges[jack] % 10}"
    if tab.value("Gauge {name}") != reading { tab.type("Gauge {name}", reading) }
  }

  tab.click("Record the readings")
}

fn three_supports() -> BrowserTab {
  tab = open_tab("/")
  tab.type("Supports", "3")
  tab.type("Jacks on each", "2")
  tab.type("Target lift", "9")
  start(tab)
  tab
}

test "a crew that does just what the screen says gets three supports up and down" {
  set_time_limit(2m)
  tab = three_supports()
  var site = Site()
  var was_up = false
  for _ in 0..120 {
    match heading(tab) {
      "The deck is down" => break
      "The deck is up and packed" => {
        was_up = site.gauges.all(gauge => gauge >= 85)
          and jacks.all(name => site.packed_to(jack_named(name)) >= 7)
        tab.click("Begin the descent")
        site.record(tab)
      }
      else => if tab.count(css(".check")) > 0 { site.build_stacks(tab) } else { site.pump(tab) }
    }
  }

  expect was_up and heading(tab) == "The deck is down"
  expect site.gauges.all(gauge => 0 <= gauge <= 5) and site.truck == [6, 8, 12, 8]
}

type Detour = read_again | halt | recount | turn

fn Site.take_detour(edit self, tab: BrowserTab, detour: Detour) {
  match detour {
    :read_again => {
      tab.click("Read the gauges again")
      @record(tab)
    }
    :halt => {
      tab.click("Read the gauges again")
      Site { ..self, gauges: [300, 0, 0, 0, 0, 0] }.record(tab)
      @record(tab)
      release(tab)
    }
    :recount => recount(tab, [])
    :turn => {
      if tab.is_visible("Come down early") { come_down_early(tab) } else { go_back_up(tab) }
      @record(tab)
    }
  }
}

test "the stacks are as the page says, however a packing step is broken off" {
  set_time_limit(2m)
  detour = each(Detour.read_again, :halt, :recount, :turn)
  (lines_done, is_descent) = each((0, false), (1, false), (2, false), (1, true))
  tab = three_supports()
  var site = Site()
  site.build_stacks(tab)
  site.gauges = [40, 40, 20, 20, 20, 20]
  site.record(tab)
  site.build_stacks(tab)
  site.gauges = [72, 60, 40, 40, 20, 20]
  site.record(tab)
  if is_descent {
    site.build_stacks(tab)
    site.take_detour(tab, :turn)
  }

  expect tab.count(css(".check .jack")) >= max(1, lines_done)
  site.follow_lines(tab, lines_done)
  site.take_detour(tab, detour)

  // A second detour, with no plate touched, mustn't make the page forget the first.
  site.take_detour(tab, :read_again)
  site.build_stacks(tab)
  site.pump(tab)
  expect tab.count(css(".as-confirmed")) == 0
}

test "whatever stacks the engineer leaves in a halt, the job goes on from those" {
  set_time_limit(2m)

  // Every gauge ends up at `level`, over so many plates of 2 mm and of 1 mm.
  (level, twos, ones) = each((0, 0, 0), (12, 0, 1), (30, 1, 1), (60, 2, 1))
  tab = three_supports()
  var site = Site()
  site.build_stacks(tab)
  site.gauges = [50, 40, 40, 40, 20, 0]
  site.record(tab)
  site.build_stacks(tab)
  if each(false, true) {
    site.take_detour(tab, :turn)
    tab.click("Read the gauges again")
  }

  site.gauges = List.filled(6, level)
  site.gauges[0] += 90
  site.record(tab)
  site.gauges[0] = level
  site.record(tab)
  for jack, name in jacks {
    restate(tab, name, [("1", "{ones}"), ("2", "{twos}")])
    site.stacks[jack] = [0, 0, twos, ones]
    expect tab.count(css(".step.halted")) == 1
  }

  site.truck = [6, 8, 12 - 6 * twos, 8 - 6 * ones]
  release(tab)
  site.build_stacks(tab)
  if heading(tab) == "The deck is down" { expect level == 0 } else { site.pump(tab) }
}
