import ./samples { four_jacks, noon, plenty }

test "an order gives the distance to go, and the heights to watch for" {
  var job = Job(four_jacks, plenty, noon)
  job.record([300, 40, -20, 0], noon)
  expect order_for(job) is none
  job.confirm_packing(noon)
  expect order_for(job) == Order {
    headline: "Raise B1 by 3.2 mm",
    gauge_now: "-0.2",
    stop_at: "3.0",
    halts_above: "3.5",
  }

  job.turn(:down, noon)
  job.record([500, 420, 400, 400], noon)
  job.confirm_packing(noon)
  expect order_for(job)
    == Order { headline: "Lower A1 by 3.8 mm", gauge_now: "5.0", stop_at: "1.2", halts_above: none }
}
