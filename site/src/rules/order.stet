// The words and figures that the crew pumps by.
import ./freshness { Doubt, Watch, doubt_about, is_fresh }
import ./job { Job }
import ./seats { is_above_bearings }
import ./stroke { Stroke }

// `headline` is such as "Raise A1 by 3.5 mm". The rest are heights on that jack's gauge.
pub data Order { headline: Text, gauge_now: Text, stop_at: Text, halts_above: Text? }

pub fn verb_for(stroke: Stroke) -> Str {
  if stroke.to > stroke.from { "Raise" } else { "Lower" }
}

// This goes by the job's direction and its latest readings, where the code goes by the stroke.
spec fn tells_of(order: Order, job: Job, stroke: Stroke) -> Bool {
  (unit, now) = (job.plan.unit, job.heights[stroke.jack])
  name = job.plan.layout.jack_name(stroke.jack)
  order.gauge_now == unit.number(now)
    and order.stop_at == unit.number(stroke.to)
    and match job.direction {
      :up => order.headline == "Raise {name} by {unit.number(stroke.to - now)} {unit.symbol}"
        and order.halts_above == some(unit.number(job.halting_height(stroke.jack)))
      :down => order.headline == "Lower {name} by {unit.number(now - stroke.to)} {unit.symbol}"
        and order.halts_above is none
    }
}

// There's an order only while the job has a stroke to make.
pub fn order_for(job: Job) -> Order? {
  claim if job.step is :move(stroke) {
    result is some(order) and tells_of(order, job, stroke)
  } else {
    result is none
  }

  // However a job came to be, nobody pumps by a gauge that has the deck inside its bearings.
  claim result is none or is_above_bearings(job.plan, job.seats, job.heights)

  stroke = try job.stroke()
  (layout, unit) = (job.plan.layout, job.plan.unit)
  Order {
    headline: "{verb_for(stroke)} {layout.jack_name(stroke.jack)} by {unit.show(stroke.amount())}",
    gauge_now: unit.number(stroke.from),
    stop_at: unit.number(stroke.to),
    halts_above: if job.direction == :up {
      unit.number(job.halting_height(stroke.jack))
    } else {
      none
    },
  }
}

// What one tab may say of the job's stroke. Views draw this, and not `Job.stroke`.
pub type Showing = no_stroke | stroke(Stroke, Order) | withheld(Doubt)

pub fn showing_for(job: Job, watch: Watch, reopened_after: Size) -> Showing {
  claim match result {
    :no_stroke => job.step is not :move(_)
    :stroke(stroke, order) => job.step == :move(stroke)
      and tells_of(order, job, stroke)
      and is_fresh(job, watch, reopened_after)
      and is_above_bearings(job.plan, job.seats, job.heights)
    :withheld(_) => job.step is :move(_) and not is_fresh(job, watch, reopened_after)
  }

  (some(stroke), some(order)) = (job.stroke(), order_for(job)) else return :no_stroke
  if doubt_about(job, watch, reopened_after) is some(doubt) { return :withheld(doubt) }
  :stroke(stroke, order)
}
