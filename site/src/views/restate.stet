// The step that names the stacks that may not go back, and the form that says what a stack now
// holds.
import ../rules/draft { PlateRow, Problem, read_plates }
import ../rules/job { Job, Objection }
import ../rules/stack { Stack, into_piles }
import ../session
import ../wording { describe_top }
import ./fields { PlateRows, rows_of }
import ./title { Title }
import ./warnings { StuckWarning }

pub view CheckStacksStep(job: Job, jacks: List<Size>) {
  <Title kicker="Packing">"Check the stacks"</Title>
  <StuckWarning job={job}/>
  for jack in jacks {
    <p class="alert warning">
      "{job.plan.layout.jack_name(jack)}'s stack may not go back. Say what's under it."
    </p>
  }
  <p>
    "The last packing step wasn't confirmed, and what stood there before is too tall for the deck's latest reading. Move no plates, and press “Restate a stack”."
  </p>
}

pub view Restate(job: Job) {
  live choices = job.restatable_jacks()
  var jack = @choices[0]

  <label>
    "Jack"
    <select value={edit @jack}>
      for choice in @choices {
        <option value="{choice}">{job.plan.layout.jack_name(choice)}</option>
      }
    </select>
  </label>
  <StackForm job={job} jack={@jack} key={@jack}/>
}

view StackForm(job: Job, jack: Size) {
  var rows = first_rows(job, jack)
  var problems = List<Problem>()

  fn submit() {
    var found = List<Problem>()
    stack = Stack.from_counts(read_plates(@rows, job.plan.unit, edit found))
    if found.is_empty() and job.objection_to(jack, stack) is some(objection) {
      found.push(Problem { place: :plates, message: explain(job, jack, stack, objection) })
    }

    @problems = found
    if found.is_empty() { session.report(job, :restated(jack, stack)) }
  }

  name = job.plan.layout.jack_name(jack)

  <p>
    "List the plates that are under {name} now. It last read {job.plan.unit.show(job.heights[jack])}."
  </p>
  <form on.submit={submit()}>
    <PlateRows rows={edit @rows} unit={job.plan.unit} problems={@problems}/>
    <button class="primary large">"Save the stack"</button>
    <button
      type="button"
      class="large"
      on.click={session.report(job, :restated(jack, Stack.empty()))}
    >
      "No plates under {name}"
    </button>
  </form>
}

fn first_rows(job: Job, jack: Size) -> List<PlateRow> {
  piles = into_piles(job.packing.stacks[jack].plates)
  if piles.is_empty() { [PlateRow {}] } else { rows_of(job.plan.unit, piles) }
}

fn explain(job: Job, jack: Size, stack: Stack, objection: Objection) -> Text {
  (name, unit) = (job.plan.layout.jack_name(jack), job.plan.unit)
  match objection {
    :too_tall => "A stack of {unit.show(stack.height)} is too tall, since {name} reads {unit.show(job.heights[jack])}."
      + describe_top(job.plan, job.plan.top_of(stack))
    :not_on_hand(pile) => {
      size = "{unit.stamp(pile.thickness)} {unit.symbol}"
      if pile.count == 0 {
        return "There's no {size} plate in {name}'s stack or on the truck."
      }

      "{name}'s stack and the truck only have {pile.count} × {size} between them."
    }
  }
}
