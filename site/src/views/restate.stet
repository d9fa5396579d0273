// The step that names the stacks that may not go back, and the form that says what a stack now
// holds.
import ../rules/draft { PlateRow }
import ../rules/job { Job }
import ../rules/stack { Stack, into_piles }
import ../session
import ../wording { describe_top }
import ./fields { PlatesForm, rows_of }
import ./title { Title }
import ./warnings { StuckWarning }

pub view CheckStacksStep(job: Job, jacks: List<Size>) {
  <Title kicker="Packing">"Check the stacks"</Title>
  <StuckWarning job={job}/>
  for jack in jacks {
    <p class="alert warning">
      "{job.plan.layout.jack_name(jack)}'s stack may not go back. Say what's under it."
    </p>
  }
  <p>
    "The last packing step wasn't confirmed, and what stood there before is too tall for the deck's latest reading. Move no plates, and press “Restate a stack”."
  </p>
}

pub view Restate(job: Job) {
  live choices = job.restatable_jacks()
  var jack = @choices[0]

  <label>
    "Jack"
    <select value={edit @jack}>
      for choice in @choices {
        <option value="{choice}">{job.plan.layout.jack_name(choice)}</option>
      }
    </select>
  </label>
  <StackForm job={job} jack={@jack} key={@jack}/>
}

view StackForm(job: Job, jack: Size) {
  name = job.plan.layout.jack_name(jack)

  <p>
    "List the plates that are under {name} now. It last read {job.plan.unit.show(job.heights[jack])}."
  </p>
  <PlatesForm
    unit={job.plan.unit}
    first_rows={first_rows(job, jack)}
    objection={counts => explain_objection(job, jack, Stack.from_counts(counts))}
    on.send={session.report(job, :restated(jack, Stack.from_counts(value)))}
  >
    <button class="primary large">"Save the stack"</button>
    <button
      type="button"
      class="large"
      on.click={session.report(job, :restated(jack, Stack.empty()))}
    >
      "No plates under {name}"
    </button>
  </PlatesForm>
}

fn first_rows(job: Job, jack: Size) -> List<PlateRow> {
  piles = into_piles(job.packing.stacks[jack].plates)
  if piles.is_empty() { [PlateRow {}] } else { rows_of(job.plan.unit, piles) }
}

fn explain_objection(job: Job, jack: Size, stack: Stack) -> Text? {
  (name, unit) = (job.plan.layout.jack_name(jack), job.plan.unit)
  match try job.objection_to(jack, stack) {
    :too_tall => "A stack of {unit.show(stack.height)} is too tall, since {name} reads {unit.show(job.heights[jack])}."
      + describe_top(job.plan, job.plan.top_of(stack))
    :not_on_hand(pile) => {
      size = "{unit.stamp(pile.thickness)} {unit.symbol}"
      if pile.count == 0 {
        return "There's no {size} plate in {name}'s stack or on the truck."
      }

      "{name}'s stack and the truck only have {pile.count} × {size} between them."
    }
  }
}
