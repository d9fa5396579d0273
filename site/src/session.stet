// The job in hand, which is saved in the browser at every step.
import json { Json }
import storage
import tab
import widgets/toasts
import ./rules/freshness { Watch }
import ./rules/job { Job }
import ./rules/length { Positive }
import ./rules/log { Entry }
import ./rules/order { Showing, showing_for }
import ./rules/plan { Plan }
import ./rules/report { Report, deliver }

data Saved {
  job: Job? = none,
  is_practice: Bool = false,
  // The last real job that was closed, which can be opened again.
  shelved: Job? = none,
  // How many entries `job` had in its log when it was last reopened.
  reopened_after: Size = 0,
}

Saved is Json { is_saved = true }

// The :unsent area outlasts a crash of the browser, which may happen with a deck in the air.
live store = storage.slot("job", Saved {}, area: :unsent, on.outside_change: read_clock())

pub live current = @store.value.job
pub live is_practice = @store.value.is_practice
pub live shelved = @store.value.shelved
pub live is_unreadable = @store.is_unreadable

live entries = @current?.log else List<Entry>()
var watch = Watch(Clock.now(), @entries)

pub live showing = if @current is some(job) {
  showing_for(job, @watch, @store.value.reopened_after)
} else {
  Showing.no_stroke
}

pub live shown_stroke = if @showing is :stroke(stroke, _) { some(stroke) } else { none }

fn read_clock() { @watch.tick(Clock.now(), @entries) }

// One long sleep wouldn't do, since it stops while a phone is locked.
task keep_time {
  restart on tab.visible

  loop {
    read_clock()
    await sleep(1s)
  }
}

pub fn begin(plan: Plan, stock: Map<Positive, Size>, for_practice: Bool) {
  fresh = Job(plan, stock, Clock.now())
  @store.change(saved => if saved.job is none {
    (saved.job, saved.is_practice, saved.reopened_after) = (fresh, for_practice, 0)
  })
}

pub fn close(seen: Job) {
  @store.change(saved => {
    if saved.job?.log != seen.log { return }
    closed = saved.job.take()
    if not saved.is_practice { saved.shelved = closed }
  })
}

pub fn reopen() {
  @store.change(saved => if saved.job is none {
    (saved.job, saved.is_practice) = (saved.shelved.take(), false)
    if saved.job is some(job) { saved.reopened_after = job.log.size }
  })
}

// `seen` is the job as the crew saw it, which another tab may have moved on since.
pub fn report(seen: Job, news: Report) {
  read_clock()
  now = @watch.now
  was_taken = @store.change(saved => {
    if edit saved.job is some(latest) { deliver(edit latest, seen.log, news, now) } else { false }
  })

  if not was_taken {
    toasts.show("The job has moved on, so that wasn't recorded.", kind: :warning)
  }
}
