import ./samples { four_jacks, noon, plenty }

test "a confirmation from an old screen isn't taken for the packing that's due now" {
  var job = Job(four_jacks, plenty, noon)
  old_screen = copy job.log
  expect deliver(edit job, old_screen, :gauges_read([300, 0, 0, 0]), noon)
  expect not deliver(edit job, old_screen, :packed, noon)
  expect job.step is :pack(_) and job.packing.stacks[0].height == 0
  expect deliver(edit job, copy job.log, :packed, noon)
  expect job.packing.stacks[0].height == 300
}

test "an old screen's reading is taken only if it's outside the limits, and is of this job" {
  var job = Job(four_jacks, plenty, noon)
  old_screen = copy job.log
  job.confirm_packing(noon)
  expect not deliver(edit job, old_screen, :gauges_read([350, 0, 0, 0]), noon)
  other_job = Job(four_jacks, plenty, noon - 1h)
  expect not deliver(edit job, other_job.log, :gauges_read([351, 0, 0, 0]), noon)
  expect deliver(edit job, old_screen, :gauges_read([351, 0, 0, 0]), noon) and job.step is :halted
}

test "an old screen's reading halts the job if it's below zero" {
  var job = Job(four_jacks, plenty, noon)
  old_screen = copy job.log
  job.confirm_packing(noon)
  expect not deliver(edit job, old_screen, :gauges_read([-50, 0, 0, 0]), noon)
  expect deliver(edit job, old_screen, :gauges_read([-51, 0, 0, 0]), noon) and job.step is :halted
}

test "an old screen sets no seats, and its reading halts the job if it's below the latest ones" {
  var job = Job(four_jacks, plenty, noon)
  job.turn(:down, noon)
  job.record([300, 300, 300, 300], noon)
  old_screen = copy job.log
  expect deliver(edit job, old_screen, :seats_set([200, 0, 0, 0]), noon)
  expect not deliver(edit job, old_screen, :seats_set([0, 0, 0, 0]), noon)
  expect not deliver(edit job, old_screen, :gauges_read([150, 0, 0, 0]), noon)
  expect deliver(edit job, old_screen, :gauges_read([149, 0, 0, 0]), noon) and job.step is :halted
}

test "a screen from before a pick neither picks nor has its readings taken for the picked stroke" {
  var job = Job(four_jacks, plenty, noon)
  job.confirm_packing(noon)
  old_screen = copy job.log
  expect deliver(edit job, old_screen, :picked(3), noon)
  expect not deliver(edit job, old_screen, :picked(1), noon)
  expect not deliver(edit job, old_screen, :gauges_read([300, 0, 0, 0]), noon)
  expect job.stroke()?.jack == 3 and job.strokes_made() == 0
}
