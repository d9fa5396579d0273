// Says which plates to move, and waits until the crew has ticked off each stack.
import ../rules/job { Job, Proposal }
import ../rules/log { Restack }
import ../session
import ../wording { describe_shortage, describe_stack, list_piles }
import ./stacks { StackPicture }
import ./step { Title }

const first_checks = [
  "Every gauge reads zero, with the deck on its bearings.",
  "Cribbing stands beside each jack, built snug to the deck.",
]

const usual_checks = ["Every stack is in place, and sits square."]

pub view PackStep(job: Job, proposal: Proposal) {
  var ticked = Set<Text>()

  fn tick(item: Text, is_done: Bool) {
    if is_done { @ticked.add(item) } else { _ = @ticked.swap_remove(item) }
  }

  changes = job.changes()
  is_disturbed = not job.disturbed.is_empty()
  is_first = not job.log.any(entry => entry.event is :packed(_))
  checks = if is_first {
    first_checks[..]
  } else if changes.is_empty() and not is_disturbed {
    usual_checks[..]
  } else {
    []
  }

  <Title kicker="Packing">
    {if is_first { "Before the first lift" } else { headline(job, proposal, changes) }}
  </Title>
  if job.descent_warning() is some(shortage) {
    <p class="alert warning">
      "{describe_shortage(job.plan, shortage)} Find more plates, or ask your engineer before you go on."
    </p>
  }
  <div class="checks">
    // The lines below start from the confirmed stacks, so this one has to come first.
    if is_disturbed {
      <Check name="The stacks are back as they were" on.tick={tick("put back", value)}>
        <PutBack job={job}/>
      </Check>
    }
    for change in changes key change.jack {
      name = job.plan.layout.jack_name(change.jack)
      <Check name="{name} is done" on.tick={tick(name, value)}>
        <Change job={job} change={change}/>
      </Check>
    }
    for check in checks {
      <Check name={check} on.tick={tick(check, value)}>{check}</Check>
    }
  </div>
  <button
    class="primary large"
    disabled={@ticked.size < changes.size + checks.size + (if is_disturbed { 1 } else { 0 })}
    on.click={session.report(job, :packed)}
  >
    "Confirm the packing"
  </button>
  <p class="muted">
    "Tick each line, in order, once it's done. Keep your hands out of the gap, and never force a plate."
  </p>
}

fn headline(job: Job, proposal: Proposal, changes: [Restack]) -> Text {
  if changes.is_empty() {
    return if job.disturbed.is_empty() { "No plates to change" } else { "Put the stacks back" }
  }

  if job.direction == :down and proposal.next is none { return "Take out the last plates" }
  if changes.size > 2 { return "Change {changes.size} stacks" }
  names = changes.map(change => job.plan.layout.jack_name(change.jack)).join(" and ")
  is_making_room = changes.all(change => change.after.height < change.before.height)
  if is_making_room { "Make room under {names}" } else { "Pack under {names}" }
}

view Check(name: Str, children: view(), on.tick: Bool) {
  var is_done = false

  <label class="check">
    <input type="checkbox" aria-label={name} checked={edit @is_done} on.change={on.tick(checked)}/>
    <span class="words">children()</span>
  </label>
}

view PutBack(job: Job) {
  <span class="moves">
    "The last packing step wasn't confirmed. If you moved any plates for it, put them back like this."
    for jack, stack in job.packing.stacks key jack {
      if job.disturbed.has(jack) {
        <b class="as-confirmed">
          "{job.plan.layout.jack_name(jack)}: {describe_stack(job.plan.unit, stack)}"
        </b>
      }
    }
  </span>
}

view Change(job: Job, change: Restack) {
  unit = job.plan.unit
  swap = change.swap()

  <strong class="jack">{job.plan.layout.jack_name(change.jack)}</strong>
  <span class="moves">
    if not swap.take_out.is_empty() {
      <span class="move">"Take out " <b>{list_piles(unit, swap.take_out)}</b></span>
    }
    if not swap.put_in.is_empty() {
      <span class="move">"Put in " <b>{list_piles(unit, swap.put_in)}</b></span>
    }
    <span class="sum">{describe_stack(unit, change.after)}</span>
  </span>
  <span class="picture">
    <StackPicture
      job={job}
      stack={change.after}
      deck={job.heights[change.jack]}
      full_scale={job.plan.max_stroke}
    />
  </span>
}
