// The bar above a job, with its name, how far it has got, and the ways out.
import widgets/dialog
import ../rules/job { Job }
import ../session

table Stage | label: Str {
  raise     | "Raise"
  hold      | "Change bearings"
  lower     | "Lower"
  done      | "Done"
}

fn stage_of(job: Job) -> Stage {
  match job.step {
    :hold => :hold
    :done => :done
    else => if job.direction == :up { :raise } else { :lower }
  }
}

pub view Heading(job: Job) {
  action close() {
    skip if running

    seen = copy session.jobs
    if not session.is_practice {
      is_unfinished = job.step is not :done
      question = if is_unfinished { "Close a job that isn't finished?" } else { "Close this job?" }
      if not await dialog.confirm(
        question,
        detail: closing_detail(seen.shelved),
        accept: "Close it",
        is_destructive: is_unfinished,
      ) {
        return
      }
    }

    session.close(seen)
  }

  action reopen(name: Text) {
    skip if running

    seen = copy session.jobs
    detail =
      "{job.plan.name} will be closed in its place, and can be reopened too. Neither is erased."
    if await dialog.confirm("Reopen {name}?", detail: detail, accept: "Reopen it") {
      session.reopen(seen)
    }
  }

  <header>
    <h1>{job.plan.name}</h1>
    if session.is_practice { <span class="badge warning">"Practice"</span> }
    <ol aria-label="Stages">
      for stage in Stage.all {
        <li
          class.past={Int(stage) < Int(stage_of(job))}
          aria-current={if stage == stage_of(job) { "step" } else { "false" }}
        >
          {stage.label}
        </li>
      }
    </ol>
    <div class="exits">
      if not session.is_practice and session.shelved is some(closed) {
        <button on.click={reopen(closed.plan.name)}>"Reopen {closed.plan.name}"</button>
      }
      <button on.click={close()}>
        if session.is_practice { "End practice" } else { "Close the job" }
      </button>
    </div>
  </header>
}

fn closing_detail(shelved: Job?) -> Text {
  earlier = shelved else return "You can reopen it until another job is closed."
  "You can reopen it. The job that was closed before, {earlier.plan.name}, will be erased with its log."
}
