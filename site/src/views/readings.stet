// The form that takes a reading from every gauge.
import ../rules/draft { advice }
import ../rules/job { Job }
import ../rules/length { Height }
import ../rules/practice
import ../session
import ./fields { LengthField }

// Every gauge starts blank, so that none is logged as read unless the crew has entered it.
pub fn blank_gauges(job: Job) -> List<Text> { List.filled(job.heights.size, Text("")) }

pub view Readings(job: Job) {
  var typed = blank_gauges(job)

  <ReadingsForm job={job} typed={edit @typed}/>
}

pub view ReadingsForm(job: Job, edit typed: List<Text>) {
  var was_sent = false
  live heights = @typed.filter_map(text => job.plan.unit.read(text))

  fn submit() {
    @was_sent = true
    if @heights.size == @typed.size { session.report(job, :gauges_read(@heights)) }
  }

  fn fill_in(readings: List<Height>) {
    @typed = readings.map(height => job.plan.unit.number(height))
  }

  fn problem(jack: Size) -> Text? {
    if not @was_sent or job.plan.unit.read(@typed[jack]) is not none { return none }
    if @typed[jack].is_blank() { "Read this gauge." } else { advice(job.plan.unit) }
  }

  layout = job.plan.layout

  <form on.submit={submit()}>
    if session.is_practice { <PretendBridge job={job} on.read={fill_in(value)}/> }
    for support in 0..layout.supports {
      <div
        class="gauges"
        class.many={layout.girders > 3}
        role="group"
        aria-label={layout.support_name(support)}
      >
        for girder in 0..layout.girders {
          jack = layout.jack_at(support, girder)
          <div class="gauge" class.moved={session.shown_stroke?.jack == jack}>
            <LengthField
              label="Gauge {layout.jack_name(jack)}"
              typed={@typed[jack]}
              unit={job.plan.unit}
              problem={problem(jack)}
              may_be_negative={expected(job, jack) <= job.plan.tolerance}
              on.typed={@typed[jack] = value}
            />
            if session.shown_stroke is some(stroke) and stroke.jack != jack {
              last = job.plan.unit.number(job.heights[jack])
              <button
                type="button"
                class="same"
                aria-label="Same {last} for {layout.jack_name(jack)}"
                on.click={@typed[jack] = last}
              >
                <span>"Same "</span><b>{last}</b>
              </button>
            }
          </div>
        }
      </div>
    }
    <button class="primary large">"Record the readings"</button>
  </form>
}

view PretendBridge(job: Job, on.read: List<Height>) {
  <div class="pretend">
    <span>"Pretend bridge"</span>
    if session.showing is :withheld(_) {
      <button type="button" on.click={on.read(job.heights)}>"Read the gauges"</button>
    } else {
      <button type="button" on.click={on.read(practice.readings(job, Random.below(1_000_000)))}>
        match job.step {
          :move(_) => "Work the jack"
          :halted => "Put it right"
          else => "Read the gauges"
        }
      </button>
    }
    if session.shown_stroke is some(stroke) and job.direction == :up {
      <button type="button" on.click={on.read(practice.overshoot(job, stroke))}>
        "Pump too far"
      </button>
    }
  </div>
}

// A stroke that's withheld may or may not have been made, so its lower end is taken.
fn expected(job: Job, jack: Size) -> Height {
  stroke = job.stroke() else return job.heights[jack]
  if stroke.jack != jack { return job.heights[jack] }
  if session.showing is :withheld(_) { min(stroke.from, stroke.to) } else { stroke.to }
}
