// The words and figures that the crew pumps by.
import ./job { Job }
import ./stroke { Stroke }
import ./twist { is_above_bearings }

// `headline` is such as "Raise A1 by 3.5 mm". The rest are heights on that jack's gauge.
pub data Order { headline: Text, gauge_now: Text, stop_at: Text, halts_above: Text? }

pub fn verb_for(stroke: Stroke) -> Str {
  if stroke.to > stroke.from { "Raise" } else { "Lower" }
}

// This goes by the job's direction and its latest readings, where the code goes by the stroke.
spec fn tells_of(order: Order, job: Job, stroke: Stroke) -> Bool {
  (unit, now) = (job.plan.unit, job.heights[stroke.jack])
  name = job.plan.layout.jack_name(stroke.jack)
  order.gauge_now == unit.number(now)
    and order.stop_at == unit.number(stroke.to)
    and match job.direction {
      :up => order.headline == "Raise {name} by {unit.number(stroke.to - now)} {unit.symbol}"
        and order.halts_above == some(unit.number(job.halting_height(stroke.jack)))
      :down => order.headline == "Lower {name} by {unit.number(now - stroke.to)} {unit.symbol}"
        and order.halts_above is none
    }
}

// There's an order only while the job has a stroke to make.
pub fn order_for(job: Job) -> Order? {
  claim if job.step is :move(stroke) {
    result is some(order) and tells_of(order, job, stroke)
  } else {
    result is none
  }

  // However a job came to be, nobody pumps by a gauge that has the deck inside its bearings.
  claim result is none or is_above_bearings(job.plan, job.heights)

  stroke = try job.stroke()
  (layout, unit) = (job.plan.layout, job.plan.unit)
  Order {
    headline: "{verb_for(stroke)} {layout.jack_name(stroke.jack)} by {unit.show(stroke.amount())}",
    gauge_now: unit.number(stroke.from),
    stop_at: unit.number(stroke.to),
    halts_above: if job.direction == :up {
      unit.number(job.halting_height(stroke.jack))
    } else {
      none
    },
  }
}
