// The one thing that the crew should do now.
import locale
import ../rules/backup { Shortage }
import ../rules/freshness { Doubt, max_age_minutes }
import ../rules/job { Job }
import ../rules/log { Release }
import ../rules/stroke { Stroke }
import ../session
import ../wording { describe_shortages }
import ./detours { Detours }
import ./halt { HaltStep }
import ./jack_fields { JackEntries }
import ./pack { PackStep }
import ./readings { Readings, ReadingsForm, blank_gauges }
import ./records { download_log }
import ./restate { CheckStacksStep }
import ./seats { SeatTable }
import ./title { Title }
import ./warnings { OverTarget, StuckWarning }

pub view StepPanel(job: Job) {
  // This outlasts any readings that are taken during a halt.
  var release = Release { by: "", reason: "" }

  // Each entry in the log begins a new step, so no tick or reading is carried over to it.
  <CurrentStep job={job} release={edit @release} key={job.log.size}/>
}

view CurrentStep(job: Job, edit release: Release) {
  // This is what's in the gauges under a stroke, which a pick has to look at.
  var gauges = blank_gauges(job)

  <section class="panel step" class.halted={job.step is :halted} aria-label="What to do now">
    match job.instruction() {
      :check_stacks(jacks) => <CheckStacksStep job={job} jacks={jacks}/>
      :pack(proposal) => <PackStep job={job} proposal={proposal}/>
      :move(_) => <MoveStep job={job} gauges={edit @gauges}/>
      :read_gauges => <ReadStep job={job}/>
      :find_plates(shortage) => <ShortStep job={job} shortage={shortage}/>
      :hold => <HoldStep job={job}/>
      :done => <DoneStep job={job}/>
      :halted => <HaltStep job={job} release={edit @release}/>
    }
    <OverTarget job={job}/>
    <Detours job={job} typed={@gauges.typed}/>
  </section>
}

// The title and the form stay in place when a stroke gives way, and so do the typing and the focus.
view MoveStep(job: Job, edit gauges: JackEntries) {
  (kicker, headline) = if session.showing is :stroke(stroke, order) {
    (place_of(job, stroke), order.headline)
  } else {
    (Text("Before any more pumping"), Text("Read every gauge"))
  }

  <Title kicker={kicker}>{headline}</Title>
  if session.showing is :stroke(_, order) {
    <StuckWarning job={job}/>
    <dl class="dial">
      <div><dt>"Gauge now"</dt><dd>{order.gauge_now}</dd></div>
      <div class="stop"><dt>"Stop at"</dt><dd>{order.stop_at}</dd></div>
      if order.halts_above is some(height) {
        <div><dt>"Halts above"</dt><dd>{height}</dd></div>
      }
    </dl>
    <p>
      "Stop there, lock the jack off, and read every gauge. Press “Same” under each one that you can see hasn't moved."
    </p>
  } else if session.showing is :withheld(doubt) {
    <p class="alert warning" role="alert">
      "{describe_doubt(doubt)} Lock the jacks off where they are, even part way through a stroke."
    </p>
  }
  <ReadingsForm job={job} gauges={edit @gauges}/>
}

fn place_of(job: Job, stroke: Stroke) -> Text {
  layout = job.plan.layout
  support = layout.support_name(layout.support_of(stroke.jack))
  "Stroke {job.strokes_made() + 1} · {support}, girder {layout.girder_of(stroke.jack) + 1}"
}

fn describe_doubt(doubt: Doubt) -> Text {
  match doubt {
    :too_old => "The latest readings are more than {max_age_minutes} minutes old."
    :before_loading => "The gauges haven't been read since this page was loaded."
    :before_reopening => "The gauges haven't been read since the job was reopened."
    :clock_changed => "The clock has been set back, so the latest readings may be old."
  }
}

view ReadStep(job: Job) {
  <Title kicker={if job.direction == :up { "Before raising" } else { "Before lowering" }}>
    "Read every gauge"
  </Title>
  <p>
    "Get everyone out from under the deck. It may have crept, so the next stroke comes from fresh readings."
  </p>
  <Readings job={job}/>
}

view ShortStep(job: Job, shortage: Shortage) {
  <Title kicker="Waiting">"More plates are needed"</Title>
  <p class="alert warning">{describe_shortages(job.plan, [shortage])}</p>
  <p>"Keep the jacks locked off. Fetch more plates and recount the truck, or come down early."</p>
  if job.picked is some(jack) {
    <p>"To go on without picking {job.plan.layout.jack_name(jack)}, read the gauges again."</p>
  }
}

view HoldStep(job: Job) {
  <Title kicker="Holding">"The deck is up and packed"</Title>
  <p>"{describe_heights(job)} Keep the jacks locked off while the bearings are changed."</p>
  <p>
    "It will come down on these seats. If the new bearings are of another height, set them first."
  </p>
  <SeatTable job={job}/>
  <button class="primary large" on.click={session.report(job, :turned(:down))}>
    "Begin the descent"
  </button>
}

view DoneStep(job: Job) {
  took = job.log[job.log.size - 1].at - job.log[0].at

  <Title kicker="Finished">"The deck is down"</Title>
  <p>"{describe_heights(job)} Let the jacks off, and check that every bearing is seated."</p>
  <SeatTable job={job}/>
  <dl class="dial totals">
    <div><dt>"Strokes"</dt><dd>{job.strokes_made()}</dd></div>
    <div><dt>"Halts"</dt><dd>{job.halts_cleared()}</dd></div>
    <div><dt>"Time"</dt><dd>{locale.duration(took)}</dd></div>
  </dl>
  <button class="primary large" on.click={download_log(job)}>"Download the finished log"</button>
}

fn describe_heights(job: Job) -> Text {
  (lowest, highest) = (job.heights.min() else 0, job.heights.max() else 0)
  unit = job.plan.unit
  if lowest == highest { return "Every gauge reads {unit.show(lowest)}." }
  "The gauges read from {unit.number(lowest)} to {unit.show(highest)}."
}
