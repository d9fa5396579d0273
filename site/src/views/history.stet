// A chart of every gauge, reading by reading.
import ../rules/job { Job }
import ../rules/log { Reading }
import ./perspective { Point, line }

pub view History(job: Job) {
  readings = job.log.filter_map(entry => if entry.event is :gauges_read(reading) {
    some(reading)
  } else {
    none
  })

  if readings.is_empty() {
    <p class="empty">"The chart begins with the first reading."</p>
  } else {
    <Chart job={job} readings={readings}/>
  }
}

view Chart(job: Job, readings: List<Reading>) {
  (plan, jacks) = (job.plan, job.heights.size)

  <div class="chart">
    <span class="level" style.top="{y_of(job, plan.target)}%">
      "Target"<br/>{plan.unit.show(plan.target)}
    </span>
    <span class="level" style.top="{y_of(job, 0)}%">
      if job.seats.all(seat => seat == 0) { "Bearings" } else { "Old bearings" }
    </span>
    <svg
      viewBox="0 0 100 100"
      preserveAspectRatio="none"
      role="img"
      aria-label="The height of each jack at each reading"
    >
      <path class="guide" d="M0 {y_of(job, plan.target)}H100M0 {y_of(job, 0)}H100"/>
      for at, reading in readings key at {
        if not reading.breaches.is_empty() {
          <path class="halt" d="M{x_of(at, readings.size)} 0V100"/>
        }
      }
      for jack in 0..jacks {
        <path
          class="trace series-{jack % 8}"
          class.dashed={jack >= 8}
          d={trace_of(job, readings, jack)}
        />
      }
    </svg>
  </div>
  <div class="legend">
    for jack in 0..jacks {
      <span class="series-{jack % 8}" class.dashed={jack >= 8}>
        {job.plan.layout.jack_name(jack)}
      </span>
    }
    if readings.any(reading => not reading.breaches.is_empty()) { <span class="halt">"Halt"</span> }
  </div>
}

// Every line starts at the left edge, with the deck on its bearings.
fn trace_of(job: Job, readings: [Reading], jack: Size) -> Text {
  points = List.filled_by(readings.size, at => Point {
    x: x_of(at, readings.size),
    y: y_of(job, readings[at].heights[jack]),
  })

  line([Point { x: 0.0, y: y_of(job, 0) }] + points)
}

fn x_of(at: Int, count: Int) -> F64 { 100.0 * F64(at + 1) / F64(count) }

// A wild reading runs to the chart's edge, and doesn't squash the rest.
fn y_of(job: Job, height: Int) -> F64 {
  clearance = job.plan.clearance
  (95.0 - 80.0 * F64(height + clearance) / F64(job.plan.target + clearance)).clamp(0.0, 100.0)
}
