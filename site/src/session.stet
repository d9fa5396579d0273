// The job in hand, which is saved in the browser at every step.
import storage
import tab
import widgets/toasts
import ./rules/freshness { Watch }
import ./rules/job { Job }
import ./rules/length { Positive }
import ./rules/log { Entry }
import ./rules/order { Showing, showing_for }
import ./rules/plan { Plan }
import ./rules/report { Report }
import ./rules/saved_jobs { SavedJobs }

// The :unsent area outlasts a crash of the browser, which may happen with a deck in the air.
live store = storage.slot("job", SavedJobs(), area: :unsent, on.outside_change: read_clock())

pub live jobs = @store.value
pub live current = @store.value.job
pub live is_practice = @store.value.is_practice
pub live shelved = @store.value.shelved
pub live is_unreadable = @store.is_unreadable

live entries = @current?.log else List<Entry>()
var watch = Watch(Clock.now(), @entries)

pub live showing = if @current is some(job) {
  showing_for(job, @watch, @store.value.reopened_after)
} else {
  Showing.no_stroke
}

pub live shown_stroke = if @showing is :stroke(stroke, _) { some(stroke) } else { none }

fn read_clock() { @watch.tick(Clock.now(), @entries) }

// One long sleep wouldn't do, since it stops while a phone is locked.
task keep_time {
  restart on tab.visible

  loop {
    read_clock()
    await sleep(1s)
  }
}

pub fn begin(plan: Plan, stock: Map<Positive, Size>, for_practice: Bool) {
  fresh = Job(plan, stock, Clock.now())
  @store.change(it => it.begin(fresh, for_practice))
}

pub fn close(seen: SavedJobs) { @store.change(it => it.close(seen)) }

pub fn reopen(seen: SavedJobs) {
  if not @store.change(it => it.reopen(seen)) {
    toasts.show("The job has moved on, so nothing was reopened.", kind: :warning)
  }
}

// `seen` is the job as the crew saw it, which another tab may have moved on since.
pub fn report(seen: Job, news: Report) {
  read_clock()
  now = @watch.now
  was_taken = @store.change(it => it.report(seen.log, news, now))
  if not was_taken {
    toasts.show("The job has moved on, so that wasn't recorded.", kind: :warning)
  }
}
