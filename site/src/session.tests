import test_tabs { BrowserTab, css, open_tab, wait }
import ./crew {
  at_first_lift, at_target, begin_descent, close_and_reopen, close_job, follow, heading, logged,
  pack, read_again, record, record_all, release, set_seats, set_up, start, start_practice,
}

with test_tabs

test "a practice job can be played through on the pretend bridge" {
  tab = set_up()
  tab.type("Target lift", "5")
  start_practice(tab)
  var stages = Set<Text>()
  for _ in 0..80 {
    stages.add(tab.texts(css("[aria-current=step]"))[0])
    if heading(tab) == "The deck is down" { break }
    if tab.count(css(".check")) > 0 {
      pack(tab)
    } else if tab.is_visible("Begin the descent") {
      tab.click("Begin the descent")
    } else {
      tab.click(css(".pretend button:first-of-type"))
      record(tab, [])
    }
  }

  expect stages == Set.of(["Raise", "Change bearings", "Lower", "Done"].map(it => Text(it)))
}

test "a practice shows what a halt is like" {
  tab = set_up()
  tab.click("Practice on a pretend bridge")
  pack(tab)
  tab.click("Pump too far")
  record(tab, [])
  expect tab.texts(css(".breaches li")) == ["A1 is 4.4 mm above A2. The across limit is 4.0 mm."]
  tab.click("Put it right")
  record(tab, [])
  expect heading(tab) == "Wait for the engineer"
}

test "a real job never offers made-up readings, even after a practice" {
  tab = set_up()
  tab.click("Practice on a pretend bridge")
  pack(tab)
  expect tab.is_visible("Work the jack") and tab.is_visible("Practice")
  tab.click("End practice")
  start(tab)
  pack(tab)
  expect not tab.is_visible("Work the jack") and not tab.is_visible("Practice")
}

test "a closed job reopens as it was, and a practice doesn't take its place" {
  tab = at_first_lift()
  record(tab, [("A1", "9")])
  tab.click("Close the job")
  expect tab.is_visible("Close a job that isn't finished?")
  tab.click("Close it")
  start_practice(tab)
  tab.click("End practice")
  tab.click("Reopen Mill Creek Bridge (example)")
  expect heading(tab) == "Stop all jacks" and not tab.is_visible("Put it right")
}

test "closing a second job warns that the first will be erased" {
  tab = at_first_lift()
  close_job(tab)
  tab.type("Name", "Ford Road")
  start(tab)
  tab.click("Close the job")
  expect tab.has_text(css("dialog"), "Mill Creek Bridge (example), will be erased")
}

test "a job that another tab has moved on isn't closed by an old question" {
  first = at_first_lift()
  second = open_tab("/")
  second.click("Close the job")
  record(first, [("A1", "3.5")])
  second.click("Close it")
  expect heading(first) == "Pack under A1" and heading(second) == "Pack under A1"
}

test "a halt still shows when the browser can't save it" {
  tab = at_first_lift()
  tab.set_storage_full(true)
  record(tab, [("A1", "9")])
  expect heading(tab) == "Stop all jacks"
}

// The page's first version saved this, with a deck in the air and a halt behind it.
const first_version: Str = embed "golden/first-version.json"

test "a job that an earlier version saved goes on where it was" {
  tab = open_tab("/")
  tab.store(:unsent, "job", first_version)
  tab.reload()
  expect heading(tab) == "Pack under A2"
  pack(tab)
  pack(tab)
  expect heading(tab) == "Read every gauge"
  record_all(tab, ["2.5", "5.6", "1.5", "1.5"])
  expect logged(tab)[0] == "Raise B1 to 5.0 mm: 3.5 mm low."
  pack(tab)
  expect heading(tab) == "Raise B1 by 3.5 mm"
}

test "a saved job whose packing couldn't be so isn't followed" {
  (honest, forged) = each(
    // The stack doesn't add up.
    (`{"plates":[500],"height":500}`, `{"plates":[500],"height":550}`),
    // The truck has no such plate.
    (`{"plates":[500],"height":500}`, `{"plates":[100,200,200],"height":500}`),
    // The new stack is taller than the gap.
    (`{"plates":[500],"height":500}`, `{"plates":[500,200],"height":700}`),
    // A1 is to have a plate that's still under A2.
    (`{"plates":[],"height":0},{"plates":[500]`, `{"plates":[200],"height":200},{"plates":[500]`),
    // The deck is inside its packing.
    (
      `"stacks":[{"plates":[],"height":0},{"plates":[200,200],"height":400}`,
      `"stacks":[{"plates":[],"height":0},{"plates":[500,200],"height":700}`,
    ),
  )
  expect first_version.contains(honest)
  tab = open_tab("/")
  tab.store(:unsent, "job", first_version.replace(honest, forged))
  tab.reload()
  expect heading(tab) == "" and tab.has_text(css("main"), "The saved job couldn't be read.")
}

test "a reading outside the limits halts the job, even from a tab that has fallen behind" {
  tab = at_first_lift()
  earlier = tab.stored(:unsent, "job")
  record(tab, [("A1", "3.5")])
  pack(tab)
  later = tab.stored(:unsent, "job")
  tab.store(:unsent, "job", earlier)
  wait(1s)
  tab.store(:unsent, "job", later, is_heard: false)
  expect heading(tab) == "Raise A1 by 3.5 mm"
  record(tab, [("A1", "9")])
  expect heading(tab) == "Stop all jacks"
}

// A phone freezes a tab that's in the background, which then hears only of the newest job.
test "a pretend bridge's readings aren't left in a real job's form" {
  tab = at_first_lift()
  real_job = tab.stored(:unsent, "job")
  close_job(tab)
  start_practice(tab)
  pack(tab)
  tab.click("Work the jack")
  expect tab.value("Gauge A1") != ""
  tab.store(:unsent, "job", real_job)
  wait(1s)
  expect not tab.is_visible("Practice") and tab.value("Gauge A1") == ""
}

// Takes a job to a step, and does part of that step.
fn get_part_way(tab: BrowserTab, step: Str) {
  if step != "first packing" { pack(tab) }
  match step {
    "first packing" => tab.click(css(".check:first-child input"))
    "stroke" => tab.type("Gauge A1", "3.3")
    "recount" => {
      record(tab, [("A1", "3.5")])
      tab.click("Recount the truck")
    }
    else => {
      record(tab, [("A1", "9")])
      record_all(tab, ["3.5", "0", "0", "0"])
      tab.type("Cleared by", "R. Okafor")
    }
  }
}

test "a tab that wakes to another job shows just what an untouched tab would" {
  step = each("first packing", "stroke", "recount", "release")
  tab = set_up()
  start(tab)
  get_part_way(tab, step)
  untouched = open_tab("/")

  elsewhere = open_tab("/", browser: "phone")
  elsewhere.type("Jacks on each", "2")
  start(elsewhere)
  get_part_way(elsewhere, step)
  tab.store(:unsent, "job", elsewhere.stored(:unsent, "job"))
  wait(1s)
  expect tab.screen() == untouched.screen()
}

// An earlier version took readings of -1, 2, 0 and 0, and saved these. The first is at "Pack under
// A2", and the others are at each other step that it could reach with A1 at -1.
const below_zero: Str = embed "golden/below-zero.jsonl"

test "a job that was saved with a gauge below zero opens halted" {
  tab = open_tab("/")
  tab.store(:unsent, "job", below_zero.lines()[each(0..6)])
  tab.reload()
  expect heading(tab) == "Stop all jacks"
  expect tab.texts(css(".breaches li")) == ["A1 reads below zero."]
  expect logged(tab)[0].ends_with("A1 reads below zero.")
}

test "such a job is halted once, even from the shelf, and remembers the stack that was in hand" {
  tab = open_tab("/")
  tab.store(:unsent, "job", below_zero.lines()[0].replace(`{"job":`, `{"shelved":`))
  tab.reload()
  tab.click("Reopen Mill Creek Bridge (example)")
  tab.reload()
  record_all(tab, ["1", "2", "0", "0"])
  release(tab)
  expect tab.texts(css(".as-confirmed")) == ["A2: No plates"]
  expect logged(tab)[2..4] == [
    "Halted when the saved job was opened. A1 reads below zero.",
    "Raise A1 to 3.5 mm: 4.5 mm low.",
  ]
}

// An earlier version started this with a tolerance of 2 mm and a gap of 1.5.
const wide_tolerance: Str = embed "golden/wide-tolerance.json"

test "a job that was saved with a tolerance wider than its gap goes on as before" {
  tab = open_tab("/")
  tab.store(:unsent, "job", wide_tolerance)
  tab.reload()
  expect heading(tab) == "Pack under A1"
  pack(tab)
  record_all(tab, ["2", "0", "0", "0"])
  pack(tab)
  expect heading(tab) == "Raise A2 by 4.0 mm"
}

// The page saved these before it had seats. The first is the example, up and packed. The others are
// a job of four jacks, at one step of each kind.
const at_the_top: Str = embed "golden/at-the-top.json"
const second_version: Str = embed "golden/second-version.jsonl"

fn opened_with(saved: Str) -> BrowserTab {
  tab = open_tab("/")
  tab.store(:unsent, "job", saved)
  tab.reload()
  tab
}

test "a job that was saved before there were seats comes down as it would have" {
  set_time_limit(2m)
  tab = opened_with(at_the_top)
  begin_descent(tab, at_target)
  pack(tab)
  expect follow(tab).join(", ").replace("Lower ", "").replace(" mm", "")
    == "A1 by 3.5, A2 by 3.5, A3 by 5.5, B1 by 3.5, B2 by 3.5, B3 by 6.0, A1 by 3.5, A2 by 5.5, "
      + "B1 by 3.5, B2 by 6.0, A3 by 5.0, B3 by 4.5, A1 by 5.5, B1 by 6.0, A2 by 5.0, B2 by 4.5, "
      + "A3 by 4.5, B3 by 4.5, A1 by 2.5, B1 by 2.0, A2 by 1.0, B2 by 1.0"
  expect heading(tab) == "The deck is down"
}

test "such a job opens at the step where it was saved" {
  (line, title) = each(
    (0, "Change 4 stacks"),
    (1, "Stop all jacks"),
    (2, "Read every gauge"),
    (3, "Make room under A1"),
    // This is a stroke, which is withheld after the reload.
    (4, "Read every gauge"),
    (5, "The deck is down"),
  )
  expect heading(opened_with(second_version.lines()[line])) == title
}

test "such a job takes seats, which outlast a reload, and closing and reopening it" {
  set_time_limit(2m)
  tab = opened_with(at_the_top)
  seats = css(".seats td:last-child")
  expect tab.texts(seats) == ["0.0", "0.0", "0.0", "0.0", "0.0", "0.0"]
  set_seats(tab, ["2", "2", "2", "2", "2", "2"])
  tab.reload()
  close_and_reopen(tab)
  expect tab.texts(seats) == ["2.0", "2.0", "2.0", "2.0", "2.0", "2.0"]

  begin_descent(tab, at_target)
  pack(tab)
  expect follow(tab).size == 18 and heading(tab) == "The deck is down"
}

test "such a job offers seats if it had been up and packed, even one that has halted since" {
  line = each(0..6)
  expect opened_with(second_version.lines()[line]).is_visible("Set the seats") == (line > 0)
}

test "a saved job whose seats couldn't be so isn't followed" {
  tab = opened_with(at_the_top)
  set_seats(tab, ["1", "0", "0", "0", "0", "0"])
  saved = tab.stored(:unsent, "job") else ""
  forged = each("-1,0,0,0,0,0", "351,0,0,0,0,0", "0,0,0,0,0", "1551,1551,1551,1551,1551,1551")
  tab.store(:unsent, "job", saved.replace(`"seats":[100,0,0,0,0,0]`, `"seats":[` + forged + "]"))
  tab.reload()
  expect heading(tab) == "" and tab.has_text(css("main"), "The saved job couldn't be read.")
}

test "seats that are being typed aren't set over those from another tab" {
  first = opened_with(at_the_top)
  second = open_tab("/")
  second.click("Set the seats")
  second.type("Seat A1", "1")
  set_seats(first, ["0", "3", "0", "0", "0", "0"])
  expect second.count(css("dialog")) == 0
  expect second.texts(css(".seats td:last-child"))[..2] == ["0.0", "3.0"]
}

// The page saved these before a jack could be picked. The first is the example at stroke 4. The
// second is at "Lower A1 by 3.5 mm", with a clearance of 2 and seats of -1 at A and 1 at B.
const third_version: Str = embed "golden/third-version.jsonl"

test "a lift that was saved before there were picks goes on as it would have" {
  set_time_limit(2m)
  tab = opened_with(third_version.lines()[0])
  record_all(tab, ["3.5", "3.5", "5.5", "3.5", "0", "0"])
  expect logged(tab)[0] == "Raise B1 to 3.5 mm: on the mark."
  pack(tab)
  expect follow(tab).join(", ").replace("Raise ", "").replace(" mm", "")
    == "B2 by 3.5, B3 by 6.0, A1 by 3.5, A2 by 5.5, B1 by 3.5, B2 by 6.0, A3 by 5.0, B3 by 4.5, "
      + "A1 by 5.5, B1 by 6.0, A2 by 5.0, B2 by 4.5, A3 by 4.5, B3 by 4.5, A1 by 2.5, B1 by 2.0, "
      + "A2 by 1.0, B2 by 1.0"
  expect heading(tab) == "The deck is up and packed"
}

test "so does a descent" {
  tab = opened_with(third_version.lines()[1])
  record_all(tab, ["1.5", "5", "5", "5", "5", "5"])
  pack(tab)
  expect follow(tab).join(", ").replace("Lower ", "").replace(" mm", "")
    == "A2 by 3.5, A3 by 5.5, B1 by 3.5, B2 by 3.5, B3 by 4.0, A1 by 2.5, A2 by 2.5"
  expect heading(tab) == "The deck is down"
}

test "a job that an earlier version saved at the top gets everyone out before it's lifted again" {
  tab = opened_with(at_the_top)
  read_again(tab, ["15", "14.4", "15", "15", "15", "15"])
  expect tab.texts(css(".check .words")).last() == "Everyone is out from under the deck."
}
