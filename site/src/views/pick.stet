// The jacks that the crew may move in place of the one on the screen.
import ../rules/job { Job }
import ../session

pub view PickJack(job: Job) {
  stroke = session.shown_stroke else return
  layout = job.plan.layout

  // This takes the focus, and not a button, so that a key that's pressed twice picks nothing.
  <p class="condition" tabindex="-1" autofocus>
    "Only if {layout.jack_name(stroke.jack)} hasn't been moved."
  </p>
  <div class="picks">
    for jack in job.other_jacks() {
      <button class="large" on.click={session.report(job, :picked(jack))}>
        {layout.jack_name(jack)}
      </button>
    }
  </div>
}
