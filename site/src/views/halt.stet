// Says why the sequence has halted, and takes what's needed to go on.
import unicode
import ../rules/job { Job }
import ../rules/log { Release }
import ../session
import ../wording { describe_breach }
import ./readings { Readings }
import ./title { Title }

// One knocked gauge can put its jack at odds with every other, and the log has them all.
const breaches_shown = 4

pub view HaltStep(job: Job, edit release: Release) {
  breaches = job.breaches()

  if breaches.is_empty() {
    <Title kicker="Halted">"Wait for the engineer"</Title>
    <p>
      "The latest readings are inside the limits. Nothing moves until someone answers for going on."
    </p>
    <ReleaseForm job={job} typed={edit @release}/>
  } else {
    <Title kicker="Halted">"Stop all jacks"</Title>
    <ul class="breaches" role="alert">
      for at, breach in breaches[..min(breaches.size, breaches_shown)] key at {
        <li>{describe_breach(job.plan, breach)}</li>
      }
      if breaches.size > breaches_shown {
        <li>"The log has {breaches.size - breaches_shown} more."</li>
      }
    </ul>
    <p>
      "Lock the jacks off, leave the packing, and call your engineer. When it's been put right, or if a number was mistyped, read every gauge again. If the engineer has a stack changed, restate it."
    </p>
    <Readings job={job}/>
  }
}

view ReleaseForm(job: Job, edit typed: Release) {
  live release = Release { by: unicode.trim(@typed.by), reason: unicode.trim(@typed.reason) }

  <form on.submit={if not @release.by.is_empty() { session.report(job, :released(@release)) }}>
    <label>"Cleared by" <input autocomplete="off" maxlength="80" value={edit @typed.by}/></label>
    <label>
      "What was found" <input autocomplete="off" maxlength="300" value={edit @typed.reason}/>
    </label>
    <button class="primary large" disabled={@release.by.is_empty()}>"Resume the sequence"</button>
  </form>
}
