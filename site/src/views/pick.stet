// The jacks that the crew may move in place of the one on the screen.
import ../rules/job { Job }
import ../session

pub view PickJack(job: Job, typed: List<Text>) {
  stroke = session.shown_stroke else return
  layout = job.plan.layout

  // A sentence takes the focus, and not a button, so that a key that's pressed twice picks nothing.
  if has_new_reading(job, typed) {
    <p class="condition" tabindex="-1" autofocus>"Record these readings first, or clear them."</p>
  } else {
    <p class="condition" tabindex="-1" autofocus>
      "Only if {layout.jack_name(stroke.jack)} hasn't been moved."
    </p>
    <div class="picks">
      for jack in job.other_jacks() {
        <button class="large" on.click={session.report(job, :picked(jack))}>
          {layout.jack_name(jack)}
        </button>
      }
    </div>
  }
}

// A pick clears the gauges, and goes on from their last readings.
fn has_new_reading(job: Job, typed: [Text]) -> Bool {
  for jack, text in typed {
    if not text.is_blank() and job.plan.unit.read(text) != job.heights[jack] { return true }
  }

  false
}
