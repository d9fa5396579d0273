// The form that takes a reading from every gauge.
import ../rules/draft { advice }
import ../rules/job { Job }
import ../rules/length { Height }
import ../rules/practice
import ../session
import ./jack_fields { JackEntries, JackField, SupportRow }

// Every gauge starts blank, so that none is logged as read unless the crew has entered it.
pub fn blank_gauges(job: Job) -> JackEntries {
  JackEntries { typed: List.filled(job.heights.size, Text("")) }
}

pub view Readings(job: Job) {
  var gauges = blank_gauges(job)

  <ReadingsForm job={job} gauges={edit @gauges}/>
}

pub view ReadingsForm(job: Job, edit gauges: JackEntries) {
  fn submit() {
    if @gauges.send(job.plan.unit) is some(heights) { session.report(job, :gauges_read(heights)) }
  }

  fn fill_in(readings: List<Height>) {
    @gauges.typed = readings.map(height => job.plan.unit.number(height))
  }

  layout = job.plan.layout

  <form on.submit={submit()}>
    if session.is_practice { <PretendBridge job={job} on.read={fill_in(value)}/> }
    for support in 0..layout.supports {
      <SupportRow layout={layout} support={support} class="gauges" class.many={layout.girders > 3}>
        view cell(jack) { <Gauge job={job} jack={jack} gauges={edit @gauges}/> }
      </SupportRow>
    }
    <button class="primary large">"Record the readings"</button>
  </form>
}

view Gauge(job: Job, jack: Size, edit gauges: JackEntries) {
  <div class="gauge" class.moved={session.shown_stroke?.jack == jack}>
    <JackField
      plan={job.plan}
      noun="Gauge"
      jack={jack}
      entries={edit @gauges}
      if_blank="Read this gauge."
      if_unreadable={advice(job.plan.unit)}
      may_be_negative={expected(job, jack) <= job.plan.tolerance}
    />
    if session.shown_stroke is some(stroke) and stroke.jack != jack {
      last = job.plan.unit.number(job.heights[jack])
      <button
        type="button"
        class="same"
        aria-label="Same {last} for {job.plan.layout.jack_name(jack)}"
        on.click={@gauges.typed[jack] = last}
      >
        <span>"Same "</span><b>{last}</b>
      </button>
    }
  </div>
}

view PretendBridge(job: Job, on.read: List<Height>) {
  <div class="pretend">
    <span>"Pretend bridge"</span>
    if session.showing is :withheld(_) {
      <button type="button" on.click={on.read(job.heights)}>"Read the gauges"</button>
    } else {
      <button type="button" on.click={on.read(practice.readings(job, Random.below(1_000_000)))}>
        match job.step {
          :move(_) => "Work the jack"
          :halted => "Put it right"
          else => "Read the gauges"
        }
      </button>
    }
    if session.shown_stroke is some(stroke) and job.direction == :up {
      <button type="button" on.click={on.read(practice.overshoot(job, stroke))}>
        "Pump too far"
      </button>
    }
  </div>
}

// A stroke that's withheld may or may not have been made, so its lower end is taken.
fn expected(job: Job, jack: Size) -> Height {
  stroke = job.stroke() else return job.heights[jack]
  if stroke.jack != jack { return job.heights[jack] }
  if session.showing is :withheld(_) { min(stroke.from, stroke.to) } else { stroke.to }
}
