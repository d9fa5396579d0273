// The jobs that the browser keeps: one that's open, and one that was closed.
import json { Json }
import ./job { Job }
import ./log { Entry }
import ./report { Report, deliver }

pub type SavedJobs {
  pub readonly job: Job? = none,
  pub readonly is_practice: Bool = false,
  // The last real job that was closed, which can be opened again.
  pub readonly shelved: Job? = none,
  // How many entries `job` had in its log when it was last reopened.
  pub readonly reopened_after: Size = 0,
}
  // Only closing a job can lose or change a real one.
  claim every pub method except [close, report] {
    every job: Job {
      if keeps(old self, job) { keeps(self, job) }
    }
  }

pub SavedJobs is Json { is_saved = true }

spec fn keeps(saved: SavedJobs, job: Job) -> Bool {
  saved.shelved == some(job) or (saved.job == some(job) and not saved.is_practice)
}

pub fn SavedJobs.new() -> SavedJobs { SavedJobs {} }

pub fn SavedJobs.begin(edit self, fresh: Job, for_practice: Bool) {
  if @job is none {
    (@job, @is_practice, @reopened_after) = (fresh, for_practice, 0)
  }
}

// `seen` is what the crew was looking at, which another tab may have changed since.
fn SavedJobs.are_as(self, seen: SavedJobs) -> Bool {
  @job?.log == seen.job?.log and @shelved?.log == seen.shelved?.log
}

pub fn SavedJobs.close(edit self, seen: SavedJobs) {
  // The only job that's erased is the one that the crew was warned of.
  claim every job: Job {
    if keeps(old self, job) and not keeps(self, job) { seen.shelved?.log == some(job.log) }
  }

  if not @are_as(seen) { return }
  closed = @job.take() else return
  if not @is_practice { @shelved = closed }
}

// The closed job changes places with the open one, if there is one.
pub fn SavedJobs.reopen(edit self, seen: SavedJobs) -> Bool {
  // There's a way back to a closed job from anywhere but a practice, and it needs fresh readings.
  claim if old @are_as(seen)
      and old @shelved is some(closed)
      and (old @job is none or not old @is_practice) {
    result and @job == some(closed) and not @is_practice and @reopened_after == closed.log.size
  } else {
    not result and identical(self, old self)
  }

  if not @are_as(seen) or (@job is not none and @is_practice) { return false }
  closed = @shelved.take() else return false
  (@shelved, @is_practice, @reopened_after) = (@job.take(), false, closed.log.size)
  @job = closed
  true
}

// `seen` is the log as the crew saw it.
pub fn SavedJobs.report(edit self, seen: [Entry], news: Report, at: Moment) -> Bool {
  // A report never reaches the closed job, nor any but the one whose log the crew was looking at.
  claim @shelved == old @shelved and (@job is none) == (old @job is none)
  claim if old @job is some(open) and not open.log.starts_with(seen) { identical(self, old self) }

  // On a screen that's up to date, a reading always reaches the open job.
  claim if old @job is some(open) and open.log == seen and news is :gauges_read(_) { result }

  if edit @job is some(latest) { deliver(edit latest, seen, news, at) } else { false }
}
