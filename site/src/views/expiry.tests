// A stroke is only shown while its readings are fresh.
import random
import test_tabs { BrowserTab, css, open_tab, wait }
import ../crew {
  close_and_reopen, close_job, example_at_first_lift, heading, logged, pack, record_all, start,
  start_practice,
}

with test_tabs

const zeros = ["0", "0", "0", "0", "0", "0"]

// Nothing on the screen tells of the stroke, in words or in the picture.
fn asks_for_readings(tab: BrowserTab) -> Bool {
  heading(tab) == "Read every gauge"
    and tab.count(css(".dial, .arrow, .moving, .moved, .same")) == 0
}

test "a stroke gives way 30 minutes after its readings, and what's been typed stays" {
  tab = example_at_first_lift()
  record_all(tab, ["3.5", "0", "0", "0", "0", "0"])
  wait(10m)
  pack(tab)
  wait(19m)
  expect heading(tab) == "Raise A2 by 3.5 mm"
  tab.type("Gauge A2", "1.0")
  wait(2m)
  expect asks_for_readings(tab) and tab.has_text(css(".step"), "more than 30 minutes old")
  expect tab.value("Gauge A2") == "1.0" and tab.is_focused("Gauge A2")

  record_all(tab, ["3.5", "1.0", "0", "0", "0", "0"])
  expect logged(tab)[0] == "Raise A2 to 3.5 mm: 2.5 mm low."
  pack(tab)
  expect heading(tab) == "Raise A3 by 4.5 mm"
}

test "a packing step doesn't expire, but leads to no stroke once its readings have" {
  tab = example_at_first_lift()
  record_all(tab, ["3.5", "0", "0", "0", "0", "0"])
  wait(45m)
  always(() => tab.count(css(".dial")) == 0, () => pack(tab))
  expect logged(tab)[0] == "A1: 2 + 1 = 3.0 mm." and asks_for_readings(tab)
}

test "a halt that couldn't be saved isn't followed by a stroke after a reload" {
  tab = example_at_first_lift()
  tab.set_storage_full(true)
  record_all(tab, ["4.5", "0", "0", "0", "0", "0"])
  expect heading(tab) == "Stop all jacks"
  tab.reload()
  expect asks_for_readings(tab)
  record_all(tab, ["4.5", "0", "0", "0", "0", "0"])
  expect heading(tab) == "Stop all jacks"
}

test "a reload or a reopening asks for new readings, and says why" {
  why = each("this page was loaded", "the job was reopened")
  tab = example_at_first_lift()
  if why == "this page was loaded" { tab.reload() } else { close_and_reopen(tab) }
  expect asks_for_readings(tab) and tab.has_text(css(".step"), why)
  record_all(tab, zeros)
  pack(tab)
  expect heading(tab) == "Raise A1 by 3.5 mm"
}

test "a job goes on when the browser can't save it" {
  tab = example_at_first_lift()
  tab.set_storage_full(true)
  tab.reload()
  record_all(tab, ["3.5", "0", "0", "0", "0", "0"])
  pack(tab)
  expect heading(tab) == "Raise A2 by 3.5 mm"
}

test "the pretend bridge doesn't make a stroke that's withheld" {
  tab = open_tab("/")
  start_practice(tab)
  pack(tab)
  tab.reload()
  expect tab.texts(css(".pretend button")) == ["Read the gauges"]
  tab.click("Read the gauges")
  expect tab.value("Gauge A1") == "0.0"
}

test "a new job isn't held back by the reopening of the last one" {
  tab = example_at_first_lift()
  close_and_reopen(tab)
  close_job(tab)
  start(tab)
  pack(tab)
  expect heading(tab) == "Raise A1 by 3.5 mm"
}

type Happening = pause | reload | reopen | go_on

// The test keeps its own account of the readings' age, and of which tabs may go by them.
test "whatever happens in two tabs, each shows a stroke just when its readings are fresh" {
  set_time_limit(4m)
  var dice = random.new(each(1..=4))
  tabs = [example_at_first_lift(), open_tab("/")]
  var minutes = 0, has_heard = [true, false], is_packed = true
  for _ in 0..40 {
    which = dice.below(2)
    tab = tabs[which]
    match if dice.below(3) == 0 { Happening.go_on } else { Happening.all[dice.below(4)] } {
      :pause => {
        wait(16m)
        minutes += 16
      }
      :reload => {
        tab.reload()
        has_heard[which] = false
      }
      :reopen => {
        close_and_reopen(tab)
        has_heard = [false, false]
      }
      :go_on if is_packed => {
        record_all(tab, zeros)
        (minutes, has_heard, is_packed) = (0, [true, true], false)
      }
      :go_on => {
        pack(tab)
        is_packed = true
      }
    }

    for at, seen in tabs {
      if not is_packed {
        expect heading(seen) == "No plates to change"
      } else if minutes <= 30 and has_heard[at] {
        expect heading(seen) == "Raise A1 by 3.5 mm"
      } else {
        expect asks_for_readings(seen)
      }
    }
  }
}
