// Decides whether a job's latest readings are fresh enough to pump by.
import ./job { Job }
import ./log { Entry }

pub const max_age_minutes = 30

// One tab's watch over the job. A halt that couldn't be saved may have come just before it began.
pub data Watch {
  since: Moment,
  // Times can tie, so this is what tells the entries from before the watch. A crashed browser gets
  // its last entries back a moment after loading, and `since` tells those.
  log_then: List<Entry>,
  now: Moment,
  clock_went_back: Bool = false,
}

pub fn Watch.new(now: Moment, log: [Entry]) -> Watch { Watch { since: now, log_then: log, now } }

// A clock that's set back would make old readings look new, so the watch begins again.
pub fn Watch.tick(edit self, now: Moment, log: [Entry]) {
  claim @now == now
  claim if now < old @now {
    @since == now and @log_then == log
  } else {
    @since == old @since and @log_then == old @log_then
  }

  if now < @now { (@since, @log_then, @clock_went_back) = (now, log, true) }
  @now = now
}

pub type Doubt = too_old | before_loading | before_reopening | clock_changed

// Gauges were recorded, or the first packing was confirmed with "Every gauge reads zero".
spec fn is_reading(job: Job, entry: Size) -> Bool {
  job.log[entry].event is :gauges_read(_)
    or (job.log[entry].event is :packed(_)
      and (every earlier in 0..entry { job.log[earlier].event is not :packed(_) })
      and every height in job.heights { height == 0 })
}

// `reopened_after` is how many entries the log had when the job was last reopened.
pub spec fn is_fresh(job: Job, watch: Watch, reopened_after: Size) -> Bool {
  any entry in 0..job.log.size {
    is_reading(job, entry)
      and (every later in entry + 1..job.log.size { not is_reading(job, later) })
      and watch.since <= job.log[entry].at <= watch.now
      and watch.now - job.log[entry].at <= 30m
      and watch.log_then.get(entry) != job.log[entry]
      and entry >= reopened_after
  }
}

pub fn doubt_about(job: Job, watch: Watch, reopened_after: Size) -> Doubt? {
  claim (result is none) == is_fresh(job, watch, reopened_after)

  position = latest_reading(job) else return :before_loading
  entry = job.log[position]
  if entry.at > watch.now { return :clock_changed }
  if watch.now - entry.at > 1m * max_age_minutes { return :too_old }
  if position < reopened_after { return :before_reopening }
  if entry.at < watch.since or watch.log_then.get(position) == entry {
    return if watch.clock_went_back { :clock_changed } else { :before_loading }
  }

  none
}

fn latest_reading(job: Job) -> Size? {
  recorded = job.log.find_last_where(entry => entry.event is :gauges_read(_))
  if job.heights.any(height => height != 0) { return recorded }
  zeroed = job.log.find_where(entry => entry.event is :packed(_)) else return recorded
  max(zeroed, recorded else zeroed)
}
