import ./checklist { checks_for }
import ./length { Height }
import ./log { Release }
import ./samples { four_jacks, noon, plenty }

fn doubt_at(job: Job, now: Moment) -> Doubt? {
  doubt_about(job, Watch { since: noon, log_then: [], now }, 0)
}

test "readings last for exactly 30 minutes, and no other entry renews them" {
  var job = Job(four_jacks, plenty, noon)
  job.confirm_packing(noon)
  job.record([900, 0, 0, 0], noon)
  job.record([0, 0, 0, 0], noon + 5m)
  job.release(Release { by: "R. Okafor", reason: "" }, noon + 10m)
  job.recount(plenty, noon + 15m)
  job.confirm_packing(noon + 20m)
  if each(false, true) { job.pick(1, noon + 25m) }
  expect doubt_at(job, noon + 35m) is none
  expect doubt_at(job, noon + 35m + 1ms) is some(:too_old)
}

test "the first confirmation is a reading only if it said that every gauge reads zero" {
  var job = Job(four_jacks, plenty, noon)
  if each(false, true) { job.record([0, 0, Height(each(0, 10)), 0], noon) }
  said_zero = checks_for(job).has(:gauges_at_zero)
  job.confirm_packing(noon + 1h)
  expect (doubt_at(job, noon + 1h) is none) == said_zero
}

test "readings from before the page was loaded don't count, even if they arrive after" {
  var job = Job(four_jacks, plenty, noon)
  job.confirm_packing(noon)
  expect doubt_about(job, Watch(noon, job.log), 0) is some(:before_loading)
  expect doubt_about(job, Watch(noon + 1s, job.log[..1]), 0) is some(:before_loading)
  expect doubt_about(job, Watch(noon, job.log[..1]), 0) is none
}

test "a clock that's set back makes no reading younger, and new ones still count" {
  var job = Job(four_jacks, plenty, noon), watch = Watch(noon, [])
  job.confirm_packing(noon)
  watch.tick(noon + 70m, job.log)
  earlier = noon + each(10m, -50m)
  watch.tick(earlier, job.log)
  expect doubt_about(job, watch, 0) is some(:clock_changed)
  job.record([0, 0, 0, 0], earlier)
  expect doubt_about(job, watch, 0) is none
}
