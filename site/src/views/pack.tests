import random
import test_tabs { BrowserTab, css }
import ../crew {
  at_first_lift, come_down_early, example_at_first_lift, example_at_the_top, go_back_up, heading,
  land_true, pack, read_again, record, record_all, recount, release, set_seats,
}

with test_tabs

const get_out = "Everyone is out from under the deck."

fn lines(tab: BrowserTab) -> List<Text> { tab.texts(css(".check .words")) }

fn with_a2_at(reading: Str) -> List<Str> { ["15", reading, "15", "15", "15", "15"] }

test "a deck that creeps at the top isn't lifted until everyone is out from under it" {
  set_time_limit(2m)
  tab = example_at_the_top()
  read_again(tab, with_a2_at("14.5"))
  expect lines(tab) == ["Every stack is in place, and sits square."]
  pack(tab)
  expect heading(tab) == "The deck is up and packed"

  read_again(tab, with_a2_at("14.4"))
  expect lines(tab) == ["Every stack is in place, and sits square.", get_out]
  tab.click("Every stack is in place, and sits square.")
  expect tab.is_disabled("Confirm the packing")
  tab.click(get_out)
  tab.click("Confirm the packing")
  expect heading(tab) == "Raise A2 by 0.6 mm"

  record(tab, [("A2", "15")])
  expect not lines(tab).has(get_out)
}

test "getting everyone out is the last line, after a halt, a recount, a reload or any stack" {
  set_time_limit(2m)
  tab = example_at_the_top()
  read_again(tab, with_a2_at("13.4"))
  expect heading(tab) == "Stop all jacks"
  record_all(tab, with_a2_at("14.4"))
  release(tab)
  expect lines(tab).last() == get_out
  recount(tab, [])
  expect lines(tab).last() == get_out
  tab.reload()
  expect lines(tab).last() == get_out

  read_again(tab, ["17", "14.4", "15", "15", "15", "15"])
  expect heading(tab) == "Pack under A1" and lines(tab)[1..] == [get_out]
}

test "no packing step on the first way up asks that everyone is out" {
  set_time_limit(2m)
  tab = example_at_first_lift()
  while heading(tab).starts_with("Raise") {
    land_true(tab)
    expect lines(tab).size > 0 and not lines(tab).has(get_out)
    pack(tab)
  }
}

type Happening = creep | halt | recount | reload | turn | seats

// Records a deck of four jacks that's at its target of 10, or nearly.
fn read_near_the_top(tab: BrowserTab, b1: Str) {
  if tab.is_visible("Read the gauges again") { tab.click("Read the gauges again") }
  record_all(tab, ["9.5", "9.5", b1, "9.5"])
}

fn happen(tab: BrowserTab, happening: Happening) {
  match happening {
    :creep => read_near_the_top(tab, "9.2")
    :halt => read_near_the_top(tab, "20")
    :recount => if tab.is_visible("Recount the truck") { recount(tab, []) }
    :reload => tab.reload()
    :turn if tab.is_visible("Begin the descent") => tab.click("Begin the descent")
    :turn if tab.is_visible("Come down early") => come_down_early(tab)
    :turn => if tab.is_visible("Go back up") { go_back_up(tab) }
    :seats => if tab.is_visible("Set the seats") { set_seats(tab, ["0", "0", "0", "0"]) }
  }
}

fn go_on(tab: BrowserTab) {
  if tab.count(css(".check")) > 0 { return pack(tab) }
  match heading(tab) {
    "The deck is up and packed" | "Stop all jacks" => happen(tab, :creep)
    "Wait for the engineer" => release(tab)
    "Check the stacks" => happen(tab, :turn)
    else => read_near_the_top(tab, "9.5")
  }
}

// The crew goes under the deck whenever it's called up and packed, and stays until it reads that it
// should be out.
test "whatever happens at the top, no stroke is shown while the crew is under the deck" {
  set_time_limit(4m)
  var dice = random.new(each(1..=6))
  tab = at_first_lift()
  read_near_the_top(tab, "9.5")
  pack(tab)
  var is_crew_under = true
  for _ in 0..30 {
    if heading(tab) == "The deck is up and packed" { is_crew_under = true }
    expect not (is_crew_under and tab.count(css(".stop")) > 0)
    if tab.has_text(css(".step"), "out from under the deck") { is_crew_under = false }
    if dice.below(2) == 0 { go_on(tab) } else { happen(tab, Happening.all[dice.below(6)]) }
  }
}
