// How much of each difference limit the deck is using.
import ../rules/job { Job }
import ../rules/plan { Relation }
import ../rules/twist { widest }

pub view Meters(job: Job) {
  <ul class="meters" aria-label="Height differences">
    for relation in Relation.all { <Meter job={job} relation={relation}/> }
  </ul>
}

view Meter(job: Job, relation: Relation) {
  (layout, unit) = (job.plan.layout, job.plan.unit)
  spread = widest(job.plan, job.heights, relation)
  limit = job.plan.limits.of(relation)

  <li class="meter" class.over={spread.difference > limit}>
    <span class="name">{relation.label}</span>
    <span class="figure"><b>{unit.number(spread.difference)}</b>" of {unit.show(limit)}"</span>
    <span class="track">
      <span class="fill" style.width="{min(100, spread.difference * 100 / limit)}%"></span>
    </span>
    <small>
      if spread.difference == 0 {
        "Level"
      } else {
        "{layout.jack_name(spread.high)} above {layout.jack_name(spread.low)}"
      }
    </small>
  </li>
}
