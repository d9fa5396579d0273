// The things that a crew may need to do out of the usual order.
import icons { Icon }
import widgets/dialog
import ../rules/draft { Problem, read_plates }
import ../rules/job { Job }
import ../rules/stroke { Direction }
import ../session
import ./fields { PlateRows, rows_of }
import ./pick { PickJack }
import ./readings { Readings }
import ./restate { Restate }
import ./seats { SetSeats }

table Form | title: Str {
  pick     | "Use another jack"
  readings | "Read the gauges again"
  recount  | "Recount the truck"
  restate  | "Restate a stack"
  seats    | "Set the seats"
}

// `typed` is what's in the gauges under a stroke.
pub view Detours(job: Job, typed: List<Text>) {
  var open: Form? = none

  action turn(direction: Direction) {
    skip if running

    // The job may move on in another tab while the question is open.
    seen = copy job
    question = if direction == :up { "Raise the deck again?" } else { "Bring the deck down now?" }
    detail = "You'll read every gauge, and then be guided from where the deck is."
    if await dialog.confirm(question, detail: detail, accept: "Yes, go {direction.name}") {
      session.report(seen, :turned(direction))
    }
  }

  // A stroke that's withheld may have been made, so it can't be dropped.
  may_pick = session.shown_stroke is not none and not job.other_jacks().is_empty()

  // The other steps already have the form for readings.
  is_reading = job.step is :move(_) | :read_gauges or not job.breaches().is_empty()
  is_off_bearings = List
    .filled_by(job.seats.size, jack => job.heights[jack] - job.seats[jack])
    .any(lift => lift > job.plan.tolerance)
  has_plates_in = job.packing.stacks.any(stack => not stack.plates.is_empty())

  <div class="detours">
    if may_pick {
      <button class="ghost" on.click={@open = :pick}>
        <Icon name={icons.arrow_left_right}/>"Use another jack"
      </button>
    }
    if not is_reading {
      <button class="ghost" on.click={@open = :readings}>
        <Icon name={icons.gauge}/>"Read the gauges again"
      </button>
    }
    if job.step is :pack(_) | :find_plates(_) {
      <button class="ghost" on.click={@open = :recount}>
        <Icon name={icons.truck}/>"Recount the truck"
      </button>
    }
    if not job.restatable_jacks().is_empty() {
      <button class="ghost" on.click={@open = :restate}>
        <Icon name={icons.layers}/>"Restate a stack"
      </button>
    }
    if job.offers_seats() {
      <button class="ghost" on.click={@open = :seats}>
        <Icon name={icons.arrow_down_to_line}/>"Set the seats"
      </button>
    }
    if job.step is not :halted | :hold {
      if job.direction == :down {
        <button class="ghost" on.click={turn(:up)}>
          <Icon name={icons.arrow_up}/>"Go back up"
        </button>
      } else if is_off_bearings or has_plates_in {
        <button class="ghost" on.click={turn(:down)}>
          <Icon name={icons.arrow_down}/>"Come down early"
        </button>
      }
    }
  </div>
  if @open is some(form) and (form is not :pick or may_pick) {
    <dialog.AlertDialog aria-labelledby="detour" on.close={@open = none}>
      <div class="sheet">
        <h2 id="detour">{form.title}</h2>
        match form {
          :pick => <PickJack job={job} typed={typed}/>
          :readings => <Readings job={job}/>
          :recount => <Recount job={job}/>
          :restate => <Restate job={job}/>
          :seats => <SetSeats job={job}/>
        }
        <button class="ghost" on.click={@open = none}>"Cancel"</button>
      </div>
    </dialog.AlertDialog>
  }
}

view Recount(job: Job) {
  var rows = rows_of(job.plan.unit, job.packing.on_truck())
  var problems = List<Problem>()

  fn submit() {
    var found = List<Problem>()
    counted = read_plates(@rows, job.plan.unit, edit found)
    @problems = found
    if found.is_empty() { session.report(job, :recounted(counted)) }
  }

  <p>"Count every plate that isn't in a stack you've already confirmed."</p>
  <form on.submit={submit()}>
    <PlateRows rows={edit @rows} unit={job.plan.unit} problems={@problems}/>
    <button class="primary large">"Save the count"</button>
  </form>
}
