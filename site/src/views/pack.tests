import test_tabs { BrowserTab, css }
import ../crew {
  example_at_first_lift, example_at_the_top, heading, land_true, pack, read_again, record,
  record_all, recount,
}

with test_tabs

const get_out = "Everyone is out from under the deck."

fn lines(tab: BrowserTab) -> List<Text> { tab.texts(css(".check .words")) }

fn with_a2_at(reading: Str) -> List<Str> { ["15", reading, "15", "15", "15", "15"] }

test "a deck that creeps at the top isn't lifted until everyone is out from under it" {
  set_time_limit(2m)
  tab = example_at_the_top()
  read_again(tab, with_a2_at("14.5"))
  expect lines(tab) == ["Every stack is in place, and sits square."]
  pack(tab)
  expect heading(tab) == "The deck is up and packed"

  read_again(tab, with_a2_at("14.4"))
  expect lines(tab) == ["Every stack is in place, and sits square.", get_out]
  tab.click("Every stack is in place, and sits square.")
  expect tab.is_disabled("Confirm the packing")
  tab.click(get_out)
  tab.click("Confirm the packing")
  expect heading(tab) == "Raise A2 by 0.6 mm"

  record(tab, [("A2", "15")])
  expect not lines(tab).has(get_out)
}

test "that line is still the last after a halt, a recount or a reload, and follows any stack" {
  set_time_limit(2m)
  tab = example_at_the_top()
  read_again(tab, with_a2_at("13.4"))
  expect heading(tab) == "Stop all jacks"
  record_all(tab, with_a2_at("14.4"))
  tab.type("Cleared by", "R. Okafor")
  tab.click("Resume the sequence")
  expect lines(tab).last() == get_out
  recount(tab, [])
  expect lines(tab).last() == get_out
  tab.reload()
  expect lines(tab).last() == get_out

  read_again(tab, ["17", "14.4", "15", "15", "15", "15"])
  expect heading(tab) == "Pack under A1" and lines(tab)[1..] == [get_out]
}

test "no packing step on the first way up has that line" {
  set_time_limit(2m)
  tab = example_at_first_lift()
  while heading(tab).starts_with("Raise") {
    land_true(tab)
    expect lines(tab).size > 0 and not lines(tab).has(get_out)
    pack(tab)
  }
}
