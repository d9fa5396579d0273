// The screen for a job that's under way.
import ../rules/job { Job }
import ../rules/rehearsal { scene_of }
import ./bridge { Bridge }
import ./heading { Heading }
import ./meters { Meters }
import ./records { Records }
import ./stacks { Stacks }
import ./step { StepPanel }

pub view Work(job: Job) {
  <main class="work">
    <Heading job={job}/>
    // Each entry in the log begins a new step, so no tick or reading is carried over to it.
    <StepPanel job={job} key={job.log.size}/>
    <section class="panel" aria-label="The deck">
      <Bridge
        plan={job.plan}
        scene={scene_of(job)}
        flagged={job.breaches().flat_map(breach => breach.jacks())}
      />
      <Meters job={job}/>
    </section>
    <Stacks job={job}/>
    <Records job={job}/>
  </main>
}
