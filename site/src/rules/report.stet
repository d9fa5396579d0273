// What the crew tells the page, and how it reaches the job.
import ./job { Job, asks_for_packing }
import ./length { Height, Positive }
import ./log { Entry, Event, Release }
import ./seats { below_seats, is_above_bearings }
import ./stack { Stack, count_in }
import ./stroke { Direction }
import ./twist { excesses, is_within_limits }

pub type Report =
  | packed
  | gauges_read(List<Height>)
  | released(Release)
  | turned(Direction)
  | recounted(Map<Positive, Size>)
  | restated(jack: Size, stack: Stack)
  | seats_set(List<Height>)
  | picked(jack: Size)

spec fn tells_of(event: Event, news: Report) -> Bool {
  match news {
    :packed => event is :packed(_)
    :gauges_read(heights) => event is :gauges_read(reading) and reading.heights == heights
    :released(release) => event == :released(release)
    :turned(direction) => event == :turned(direction)
    :recounted(counted) => event is :recounted(piles) and every thickness: Int {
      count_in(piles, thickness) == (counted.get(thickness) else 0)
    }
    :restated(jack, stack) =>
      event is :restated(change) and change.jack == jack and change.after == stack
    :seats_set(seats) => event == :seats_set(seats)
    :picked(jack) => event is :picked(logged, _) and logged == jack
  }
}

// The news is of this job's deck, at this step or an earlier one, and has it outside its limits or
// below a seat.
spec fn shows_danger(news: Report, seen: [Entry], job: Job) -> Bool {
  job.log.starts_with(seen)
    and news is :gauges_read(heights)
    and not (is_within_limits(job.plan, heights)
      and is_above_bearings(job.plan, job.seats, heights))
}

// `seen` is the log as the crew saw it. If another tab has moved the job on since, the report is
// about a step that's over, and taking it could confirm packing that nobody has built.
pub fn deliver(edit latest: Job, seen: [Entry], news: Report, at: Moment) -> Bool {
  claim if seen != old latest.log { result == shows_danger(news, seen, old latest) }
  claim if not result { identical(latest, old latest) }
  claim if result {
    latest.log.size == old latest.log.size + 1
      and latest.log[old latest.log.size].at == at
      and tells_of(latest.log[old latest.log.size].event, news)
  }

  // On a screen that's up to date, a reading is always taken, and so is a confirmation that's due.
  claim if seen == old latest.log
      and (news is :gauges_read(_) or (news is :packed and asks_for_packing(old latest))) {
    result
  }

  // Such a reading halts the job, however old the screen that it was typed on.
  claim if shows_danger(news, seen, old latest) { latest.step is :halted }

  is_alarm = news is :gauges_read(heights)
    and latest.log.starts_with(seen)
    and not (excesses(latest.plan, heights).is_empty()
      and below_seats(latest.plan, latest.seats, heights).is_empty())
  if latest.log != seen and not is_alarm { return false }
  apply(edit latest, news, at) catch _ { return false }
  true
}

fn apply(edit latest: Job, news: Report, at: Moment) {
  match news {
    :packed => latest.confirm_packing(at)
    :gauges_read(heights) => latest.record(heights, at)
    :released(release) => latest.release(release, at)
    :turned(direction) => latest.turn(direction, at)
    :recounted(counted) => latest.recount(counted, at)
    :restated(jack, stack) => latest.restate(jack, stack, at)
    :seats_set(seats) => latest.set_seats(seats, at)
    :picked(jack) => latest.pick(jack, at)
  }
}
