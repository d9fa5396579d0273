// The things that a crew may need to do out of the usual order.
import icons { Drawing, Icon }
import widgets/dialog
import ../rules/job { Job }
import ../rules/stroke { Direction }
import ../session
import ./fields { PlatesForm, rows_of }
import ./pick { PickJack }
import ./readings { Readings }
import ./restate { Restate }
import ./seats { SetSeats }

table Form | title: Str              | icon: Drawing {
  pick     | "Use another jack"      | icons.arrow_left_right
  readings | "Read the gauges again" | icons.gauge
  recount  | "Recount the truck"     | icons.truck
  restate  | "Restate a stack"       | icons.layers
  seats    | "Set the seats"         | icons.arrow_down_to_line
}

fn is_offered(form: Form, job: Job) -> Bool {
  match form {
    // A stroke that's withheld may have been made, so it can't be dropped.
    :pick => session.shown_stroke is not none and not job.other_jacks().is_empty()
    // The other steps already have the form for readings.
    :readings => job.step is not :move(_) | :read_gauges and job.breaches().is_empty()
    :recount => job.step is :pack(_) | :find_plates(_)
    :restate => not job.restatable_jacks().is_empty()
    :seats => job.offers_seats()
  }
}

// `typed` is what's in the gauges under a stroke.
pub view Detours(job: Job, typed: List<Text>) {
  var open: Form? = none

  action turn(direction: Direction) {
    skip if running

    // The job may move on in another tab while the question is open.
    seen = copy job
    question = if direction == :up { "Raise the deck again?" } else { "Bring the deck down now?" }
    detail = "You'll read every gauge, and then be guided from where the deck is."
    if await dialog.confirm(question, detail: detail, accept: "Yes, go {direction.name}") {
      session.report(seen, :turned(direction))
    }
  }

  offered = Form.all.filter(form => is_offered(form, job))

  <div class="detours">
    for form in offered {
      <Detour title={form.title} icon={form.icon} on.click={@open = form}/>
    }
    match job.early_turn() {
      some(:up) => <Detour title="Go back up" icon={icons.arrow_up} on.click={turn(:up)}/>
      some(:down) => <Detour
        title="Come down early"
        icon={icons.arrow_down}
        on.click={turn(:down)}
      />
      none => {}
    }
  </div>
  if @open is some(form) and (form is not :pick or offered.has(form)) {
    <dialog.AlertDialog aria-labelledby="detour" on.close={@open = none}>
      <div class="sheet">
        <h2 id="detour">{form.title}</h2>
        match form {
          :pick => <PickJack job={job} typed={typed}/>
          :readings => <Readings job={job}/>
          :recount => <Recount job={job}/>
          :restate => <Restate job={job}/>
          :seats => <SetSeats job={job}/>
        }
        <button class="ghost" on.click={@open = none}>"Cancel"</button>
      </div>
    </dialog.AlertDialog>
  }
}

view Detour(title: Str, icon: Drawing, ...button) {
  <button class="ghost" ...><Icon name={icon}/>{title}</button>
}

view Recount(job: Job) {
  <p>"Count every plate that isn't in a stack you've already confirmed."</p>
  <PlatesForm
    unit={job.plan.unit}
    first_rows={rows_of(job.plan.unit, job.packing.on_truck())}
    objection={_ => none}
    on.send={session.report(job, :recounted(value))}
  >
    <button class="primary large">"Save the count"</button>
  </PlatesForm>
}
