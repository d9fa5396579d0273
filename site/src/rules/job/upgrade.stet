// How a job is saved, and how one from an earlier version is opened.
part of job

// Reading a saved job tests the claims above, so one that breaks them isn't loaded.
pub Job is Json {
  version = 3
  fn upgrade(take saved: JobV2) -> Job { with_zero_seats(saved) }
}

fn with_zero_seats(saved: JobV2) -> Job {
  claim never panics
  claim result.picked is none and every seat in result.seats { seat == 0 }
  claim result.plan == saved.plan and result.direction == saved.direction
  claim result.heights == saved.heights and result.packing == saved.packing
  claim result.step == saved.step
    and result.log == saved.log
    and result.disturbed == saved.disturbed

  JobV2 { plan, direction, heights, packing, disturbed, step, .. } = saved
  Job {
    plan,
    direction,
    seats: zero_seats(plan),
    heights,
    packing,
    disturbed,
    step,
    log: saved.log,
  }
}
