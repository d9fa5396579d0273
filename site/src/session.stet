// The job in hand, which is saved in the browser at every step.
import json { Json }
import storage
import widgets/toasts
import ./rules/job { Job }
import ./rules/length { Positive }
import ./rules/plan { Plan }
import ./rules/report { Report, deliver }

// `shelved` is the last real job that was closed, which can be opened again.
data Saved { job: Job? = none, is_practice: Bool = false, shelved: Job? = none }
Saved is Json { is_saved = true }

// The :unsent area outlasts a crash of the browser, which may happen with a deck in the air.
live store = storage.slot("job", Saved {}, area: :unsent)

pub live current = @store.value.job
pub live is_practice = @store.value.is_practice
pub live shelved = @store.value.shelved
pub live is_unreadable = @store.is_unreadable

pub fn begin(plan: Plan, stock: Map<Positive, Size>, for_practice: Bool) {
  fresh = Job(plan, stock, Clock.now())
  @store.change(saved => if saved.job is none {
    (saved.job, saved.is_practice) = (fresh, for_practice)
  })
}

pub fn close(seen: Job) {
  @store.change(saved => {
    if saved.job?.log != seen.log { return }
    closed = saved.job.take()
    if not saved.is_practice { saved.shelved = closed }
  })
}

pub fn reopen() {
  @store.change(saved => if saved.job is none {
    (saved.job, saved.is_practice) = (saved.shelved.take(), false)
  })
}

// `seen` is the job as the crew saw it, which another tab may have moved on since.
pub fn report(seen: Job, news: Report) {
  now = Clock.now()
  was_taken = @store.change(saved => {
    if edit saved.job is some(latest) { deliver(edit latest, seen.log, news, now) } else { false }
  })

  if not was_taken {
    toasts.show("The job has moved on, so that wasn't recorded.", kind: :warning)
  }
}
