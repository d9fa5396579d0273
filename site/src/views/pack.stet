// Says which plates to move, and waits until the crew has ticked off each stack.
import ../rules/checklist { Check, checks_for, last_check }
import ../rules/job { Job }
import ../rules/log { Restack }
import ../rules/plan { Plan }
import ../rules/sequence { Proposal }
import ../session
import ../wording { describe_shortages, describe_stack, list_piles }
import ./stacks { StackPicture }
import ./title { Title }
import ./warnings { StuckWarning }

fn wording_of(check: Check, plan: Plan) -> Text {
  short = "{plan.unit.show(plan.clearance)} short of"
  match check {
    :gauges_at_zero => "Every gauge reads zero, with the deck on its bearings."
    :cribbing_snug => {
      "Cribbing stands beside each jack, built {if plan.clearance == 0 { "snug to" } else { short }} the deck."
    }
    :gauges_as_recorded =>
      "The gauges were zeroed with the deck on its bearings, and still read as you last recorded."
    :cribbing_to_zero => {
      "Cribbing stands beside each jack, built {if plan.clearance == 0 { "up to" } else { short }} where the deck sat on its bearings."
    }
    :stacks_put_back => "The last packing step wasn't confirmed. If you moved any plates for it, put them back like this."
    :stacks_in_place => "Every stack is in place, and sits square."
    :everyone_out => "Everyone is out from under the deck."
  }
}

pub view PackStep(job: Job, proposal: Proposal) {
  var ticked = Set<Text>()

  fn tick(item: Text, is_done: Bool) {
    if is_done { @ticked.add(item) } else { _ = @ticked.swap_remove(item) }
  }

  changes = job.changes()
  checks = checks_for(job)
  last = last_check(job)
  lines = checks.size + changes.size + (if last is none { 0 } else { 1 })
  shortages = job.descent_warnings()

  <Title kicker="Packing">{headline(job, proposal, changes)}</Title>
  <StuckWarning job={job}/>
  if not shortages.is_empty() {
    <p class="alert warning">
      "{describe_shortages(job.plan, shortages)} Find more plates, or ask your engineer before you go on."
    </p>
  }
  <div class="checks">
    for check in checks {
      <CheckLine job={job} check={check} on.tick={tick(check.name, value)}/>
    }
    for change in changes key change.jack {
      name = job.plan.layout.jack_name(change.jack)
      <Line name="{name} is done" on.tick={tick(name, value)}>
        <Change job={job} change={change}/>
      </Line>
    }
    if last is some(check) {
      <CheckLine job={job} check={check} on.tick={tick(check.name, value)}/>
    }
  </div>
  <button
    class="primary large"
    disabled={@ticked.size < lines}
    on.click={session.report(job, :packed)}
  >
    "Confirm the packing"
  </button>
  <p class="muted">
    "Tick each line, in order, once it's done. Keep your hands out of the gap, and never force a plate."
  </p>
}

fn headline(job: Job, proposal: Proposal, changes: [Restack]) -> Text {
  if job.is_before_first_packing() { return "Before the first lift" }
  if changes.is_empty() {
    return if job.disturbed.is_empty() { "No plates to change" } else { "Put the stacks back" }
  }

  if job.direction == :down and proposal.next is none { return "Take out the last plates" }
  if changes.size > 2 { return "Change {changes.size} stacks" }
  names = changes.map(change => job.plan.layout.jack_name(change.jack)).join(" and ")
  is_making_room = changes.all(change => change.after.height < change.before.height)
  if is_making_room { "Make room under {names}" } else { "Pack under {names}" }
}

view Line(name: Str, children: view(), on.tick: Bool) {
  var is_done = false

  <label class="check">
    <input type="checkbox" aria-label={name} checked={edit @is_done} on.change={on.tick(checked)}/>
    <span class="words">children()</span>
  </label>
}

view CheckLine(job: Job, check: Check, on.tick: Bool) {
  <Line name={wording_of(check, job.plan)} on.tick={on.tick(value)}>
    <span class="moves">
      {wording_of(check, job.plan)}
      if check == :stacks_put_back { <DisturbedStacks job={job}/> }
    </span>
  </Line>
}

view DisturbedStacks(job: Job) {
  for jack, stack in job.packing.stacks key jack {
    if job.disturbed.has(jack) {
      <b class="as-confirmed">
        "{job.plan.layout.jack_name(jack)}: {describe_stack(job.plan.unit, stack)}"
      </b>
    }
  }
}

view Change(job: Job, change: Restack) {
  unit = job.plan.unit
  swap = change.swap()

  <strong class="jack">{job.plan.layout.jack_name(change.jack)}</strong>
  <span class="moves">
    if not swap.take_out.is_empty() {
      <span class="move">"Take out " <b>{list_piles(unit, swap.take_out)}</b></span>
    }
    if not swap.put_in.is_empty() {
      <span class="move">"Put in " <b>{list_piles(unit, swap.put_in)}</b></span>
    }
    <span class="sum">{describe_stack(unit, change.after)}</span>
  </span>
  <span class="picture">
    <StackPicture
      job={job}
      stack={change.after}
      deck={job.heights[change.jack]}
      full_scale={job.plan.max_stroke}
    />
  </span>
}
