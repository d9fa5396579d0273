// Rehearses the job as the form is filled in, and says whether it can be done.
import widgets/dialog
import ../rules/draft { Outcome }
import ../rules/plan { Plan }
import ../rules/rehearsal { Rehearsal, max_strokes }
import ../session
import ../wording { describe_figures, describe_shortages }
import ./player { Player }

// A long rehearsal stops this often, to let the page take what's being typed.
const time_between_pauses = 30ms

pub view Preview(outcome: Outcome) {
  var latest: Rehearsal? = none

  // The name plays no part in a rehearsal, so a new one doesn't start another.
  live figures = outcome.plan.map(plan => Plan { ..plan, name: "" })
  live stock = outcome.stock

  // The latest rehearsal stays on the screen while the next one runs, but its verdict doesn't
  // count.
  live current = if @latest is some(it) and @figures == it.plan() and @stock == it.stock() {
    some(it)
  } else {
    none
  }

  live workable = if @current?.verdict is some(:workable) { outcome.plan } else { none }

  action start() {
    skip if running

    plan = @workable else return
    plates = copy @stock
    detail = "{describe_figures(plan)} They can't be changed once the job has started."
    if await dialog.confirm(
      "Are these your engineer's figures?",
      detail: detail,
      accept: "Yes, start",
    ) {
      session.begin(plan, plates, false)
    }
  }

  fn practice() {
    if @workable is some(plan) { session.begin(plan, @stock, true) }
  }

  task rehearse {
    restart on @figures, @stock

    plan = @figures else return
    var rehearsal = Rehearsal(plan, @stock)
    var resumed = Clock.monotonic()
    while rehearsal.verdict is none {
      rehearsal.advance()
      if Clock.monotonic() - resumed > time_between_pauses {
        await sleep(1ms)
        resumed = Clock.monotonic()
      }
    }

    @latest = rehearsal
  }

  <div class="preview">
    if @latest is some(rehearsal) {
      <section class="panel" class.stale={outcome.plan is none} aria-label="Rehearsal">
        <Player rehearsal={rehearsal}/>
      </section>
    }
    <section class="panel start">
      <div class="verdict" role="status">
        if @current is some(rehearsal) {
          <Verdict rehearsal={rehearsal}/>
        } else if outcome.plan is none {
          <p class="alert">
            "{outcome.problems.size.with_noun("entry", "entries")} to fill in or mend before the job can be rehearsed."
          </p>
        } else {
          <p class="alert">"Rehearsing…"</p>
        }
      </div>
      <div class="buttons">
        <button class="large" disabled={@workable is none} on.click={practice()}>
          "Practice on a pretend bridge"
        </button>
        <button class="primary large" disabled={@workable is none} on.click={start()}>
          "Start the job"
        </button>
      </div>
      if session.shelved is some(job) {
        <button class="ghost" on.click={session.reopen(session.jobs)}>
          "Reopen {job.plan.name}"
        </button>
      }
    </section>
  </div>
}

view Verdict(rehearsal: Rehearsal) {
  verdict = rehearsal.verdict else return

  match verdict {
    :workable => <p class="alert success">
      "The plates will do. If every stroke lands true, it takes {rehearsal.lifts} strokes up and {rehearsal.descents} down."
    </p>
    :short_of_plates(shortage, direction) => <p class="alert danger">
      "The plates run short on the way {direction.name}. {describe_shortages(rehearsal.plan(), [shortage])}"
    </p>
    :too_many_strokes => <p class="alert danger">
      "That would take more than {max_strokes.with_commas()} strokes. Check the figures and their units."
    </p>
  }
}
