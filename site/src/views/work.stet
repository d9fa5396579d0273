// The screen for a job that's under way.
import ../rules/job { Job }
import ../rules/rehearsal { Scene, scene_of }
import ../session
import ./bridge { Bridge }
import ./heading { Heading }
import ./meters { Meters }
import ./records { Records }
import ./stacks { Stacks }
import ./step { StepPanel }

pub view Work(job: Job) {
  <main class="work">
    <Heading job={job}/>
    // No name is carried over from one halt to the next.
    <StepPanel job={job} key={job.halts_cleared()}/>
    <section class="panel" aria-label="The deck">
      <Bridge
        plan={job.plan}
        scene={Scene { ..scene_of(job), stroke: session.shown_stroke }}
        flagged={job.breaches().flat_map(breach => breach.jacks())}
      />
      <Meters job={job}/>
    </section>
    <Stacks job={job}/>
    <Records job={job}/>
  </main>
}
