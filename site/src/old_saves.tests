// Jobs that earlier versions of the page saved.
import test_tabs { css }
import ./crew {
  at_target, begin_descent, close_and_reopen, follow, heading, logged, opened_with, pack,
  read_again, record_all, release, saved_at_the_top, set_seats,
}

with test_tabs

// The page's first version saved this, with a deck in the air and a halt behind it.
const first_version: Str = embed "golden/first-version.json"

test "a job that an earlier version saved goes on where it was" {
  tab = opened_with(first_version)
  expect heading(tab) == "Pack under A2"
  pack(tab)
  pack(tab)
  expect heading(tab) == "Read every gauge"
  record_all(tab, ["2.5", "5.6", "1.5", "1.5"])
  expect logged(tab)[0] == "Raise B1 to 5.0 mm: 3.5 mm low."
  pack(tab)
  expect heading(tab) == "Raise B1 by 3.5 mm"
}

test "a saved job whose packing couldn't be so isn't followed" {
  (honest, forged) = each(
    // The stack doesn't add up.
    (`{"plates":[500],"height":500}`, `{"plates":[500],"height":550}`),
    // The truck has no such plate.
    (`{"plates":[500],"height":500}`, `{"plates":[100,200,200],"height":500}`),
    // The new stack is taller than the gap.
    (`{"plates":[500],"height":500}`, `{"plates":[500,200],"height":700}`),
    // A1 is to have a plate that's still under A2.
    (`{"plates":[],"height":0},{"plates":[500]`, `{"plates":[200],"height":200},{"plates":[500]`),
    // The deck is inside its packing.
    (
      `"stacks":[{"plates":[],"height":0},{"plates":[200,200],"height":400}`,
      `"stacks":[{"plates":[],"height":0},{"plates":[500,200],"height":700}`,
    ),
  )
  expect first_version.contains(honest)
  tab = opened_with(first_version.replace(honest, forged))
  expect heading(tab) == "" and tab.has_text(css("main"), "The saved job couldn't be read.")
}

// An earlier version took readings of -1, 2, 0 and 0, and saved these. The first is at "Pack under
// A2", and the others are at each other step that it could reach with A1 at -1.
const below_zero: Str = embed "golden/below-zero.jsonl"

test "a job that was saved with a gauge below zero opens halted" {
  tab = opened_with(below_zero.lines()[each(0..6)])
  expect heading(tab) == "Stop all jacks"
  expect tab.texts(css(".breaches li")) == ["A1 reads below zero."]
  expect logged(tab)[0].ends_with("A1 reads below zero.")
}

test "a closed job that was saved below zero is halted once, and remembers its disturbed stack" {
  tab = opened_with(below_zero.lines()[0].replace(`{"job":`, `{"shelved":`))
  tab.click("Reopen Mill Creek Bridge (example)")
  tab.reload()
  record_all(tab, ["1", "2", "0", "0"])
  release(tab)
  expect tab.texts(css(".as-confirmed")) == ["A2: No plates"]
  expect logged(tab)[2..4] == [
    "Halted when the saved job was opened. A1 reads below zero.",
    "Raise A1 to 3.5 mm: 4.5 mm low.",
  ]
}

test "a job that opens halted logs gauges below zero, then limits, then packing" {
  (bare, packed) = (`"stacks":[{"plates":[],"height":0}`, `"stacks":[{"plates":[200],"height":200}`)
  (before, some(after)) = below_zero.lines()[0].cut_text(`"step":`) else panic("a job has a step")
  (_, some(log)) = after.cut_text(`"log":`) else panic("a job has a log")
  state = before.replace("[-100,200,0,0]", "[-100,350,0,-51]").replace(bare, packed)
  tab = opened_with(state + `"step":"halted","log":` + log)
  expect logged(tab)[0]
    == "Halted when the saved job was opened. A1 reads below zero. B2 reads below zero. "
      + "A2 is 4.5 mm above A1. The across limit is 4.0 mm. "
      + "A1 reads lower than its 2.0 mm of packing."
}

// An earlier version started this with a tolerance of 2 mm and a gap of 1.5.
const wide_tolerance: Str = embed "golden/wide-tolerance.json"

test "a job that was saved with a tolerance wider than its gap goes on as before" {
  tab = opened_with(wide_tolerance)
  expect heading(tab) == "Pack under A1"
  pack(tab)
  record_all(tab, ["2", "0", "0", "0"])
  pack(tab)
  expect heading(tab) == "Raise A2 by 4.0 mm"
}

// The page saved these before it had seats. They're a job of four jacks, at one step of each kind.
const second_version: Str = embed "golden/second-version.jsonl"

test "a job that was saved before there were seats comes down as it would have" {
  set_time_limit(2m)
  tab = opened_with(saved_at_the_top)
  begin_descent(tab, at_target)
  pack(tab)
  expect follow(tab).join(", ").replace("Lower ", "").replace(" mm", "")
    == "A1 by 3.5, A2 by 3.5, A3 by 5.5, B1 by 3.5, B2 by 3.5, B3 by 6.0, A1 by 3.5, A2 by 5.5, "
      + "B1 by 3.5, B2 by 6.0, A3 by 5.0, B3 by 4.5, A1 by 5.5, B1 by 6.0, A2 by 5.0, B2 by 4.5, "
      + "A3 by 4.5, B3 by 4.5, A1 by 2.5, B1 by 2.0, A2 by 1.0, B2 by 1.0"
  expect heading(tab) == "The deck is down"
}

test "a job from before there were seats opens at the step where it was saved" {
  (line, title) = each(
    (0, "Change 4 stacks"),
    (1, "Stop all jacks"),
    (2, "Read every gauge"),
    (3, "Make room under A1"),
    // This is a stroke, which is withheld after the reload.
    (4, "Read every gauge"),
    (5, "The deck is down"),
  )
  expect heading(opened_with(second_version.lines()[line])) == title
}

test "a job from before there were seats takes some, and keeps them when reloaded or reopened" {
  set_time_limit(2m)
  tab = opened_with(saved_at_the_top)
  seats = css(".seats td:last-child")
  expect tab.texts(seats) == ["0.0", "0.0", "0.0", "0.0", "0.0", "0.0"]
  set_seats(tab, ["2", "2", "2", "2", "2", "2"])
  tab.reload()
  close_and_reopen(tab)
  expect tab.texts(seats) == ["2.0", "2.0", "2.0", "2.0", "2.0", "2.0"]

  begin_descent(tab, at_target)
  pack(tab)
  expect follow(tab).size == 18 and heading(tab) == "The deck is down"
}

test "a job from before there were seats offers them if it had been up and packed, even in a halt" {
  line = each(0..6)
  expect opened_with(second_version.lines()[line]).is_visible("Set the seats") == (line > 0)
}

// The page saved these before a jack could be picked. The first is the example at stroke 4. The
// second is at "Lower A1 by 3.5 mm", with a clearance of 2 and seats of -1 at A and 1 at B.
const third_version: Str = embed "golden/third-version.jsonl"

test "a lift that was saved before there were picks goes on as it would have" {
  set_time_limit(2m)
  tab = opened_with(third_version.lines()[0])
  record_all(tab, ["3.5", "3.5", "5.5", "3.5", "0", "0"])
  expect logged(tab)[0] == "Raise B1 to 3.5 mm: on the mark."
  pack(tab)
  expect follow(tab).join(", ").replace("Raise ", "").replace(" mm", "")
    == "B2 by 3.5, B3 by 6.0, A1 by 3.5, A2 by 5.5, B1 by 3.5, B2 by 6.0, A3 by 5.0, B3 by 4.5, "
      + "A1 by 5.5, B1 by 6.0, A2 by 5.0, B2 by 4.5, A3 by 4.5, B3 by 4.5, A1 by 2.5, B1 by 2.0, "
      + "A2 by 1.0, B2 by 1.0"
  expect heading(tab) == "The deck is up and packed"
}

test "a descent that was saved before there were picks goes on as it would have" {
  tab = opened_with(third_version.lines()[1])
  record_all(tab, ["1.5", "5", "5", "5", "5", "5"])
  pack(tab)
  expect follow(tab).join(", ").replace("Lower ", "").replace(" mm", "")
    == "A2 by 3.5, A3 by 5.5, B1 by 3.5, B2 by 3.5, B3 by 4.0, A1 by 2.5, A2 by 2.5"
  expect heading(tab) == "The deck is down"
}

test "a job that an earlier version saved at the top gets everyone out before it's lifted again" {
  tab = opened_with(saved_at_the_top)
  read_again(tab, ["15", "14.4", "15", "15", "15", "15"])
  expect tab.texts(css(".check .words")).last() == "Everyone is out from under the deck."
}
