// The packing under each jack, drawn to scale, and what's left on the truck.
import ../rules/backup { backed_to }
import ../rules/job { Job }
import ../rules/length { Positive }
import ../rules/stack { Stack }
import ../wording { describe_stack }

pub view Stacks(job: Job) {
  unit = job.plan.unit

  <section class="panel stacks">
    <header>
      <h2>"Confirmed packing"</h2>
      <div class="truck">
        <span class="muted">"On the truck"</span>
        for pile in job.packing.on_truck() key pile.thickness {
          <span
            class="pile plate-{color_of(job, pile.thickness)}"
            class.none-left={pile.count == 0}
          >
            "{pile.count} × {unit.stamp(pile.thickness)} {unit.symbol}"
          </span>
        }
      </div>
    </header>
    <ul>
      for jack, stack in job.packing.stacks key jack {
        gap = job.heights[jack] - backed_to(job.plan, stack, job.seats[jack], job.direction)
        <li>
          <div class="title">
            <b>{job.plan.layout.jack_name(jack)}</b>
            <span class="gap" class.loose={gap > job.plan.max_gap}>
              "Gap {unit.show(max(0, gap))}"
            </span>
          </div>
          <StackPicture
            job={job}
            stack={stack}
            deck={job.heights[jack]}
            full_scale={max(job.plan.target, job.heights.max() else 0)}
          />
          <span class="total">{describe_stack(unit, stack)}</span>
        </li>
      }
    </ul>
  </section>
}

// A size keeps its color all through the job, since new sizes go at the end of the stock.
fn color_of(job: Job, thickness: Positive) -> Int {
  (job.packing.stock.keys().find(thickness) else panic("a plate is always in the stock")) % 6
}

const floor = 96.0
const headroom = 84.0

// `full_scale` is the reading that fills the picture, unless the deck or the stack is higher.
pub view StackPicture(job: Job, stack: Stack, deck: Int, full_scale: Int) {
  highest = max(full_scale, max(deck, job.plan.top_of(stack)))
  scale = headroom / F64(max(1, highest + job.plan.clearance))
  opening = max(0, deck + job.plan.clearance)

  <svg class="stack-picture" viewBox="0 0 140 106" aria-hidden="true">
    <rect class="deck" y={floor - F64(opening) * scale - 12.0} width="140" height="12" rx="2"/>
    <rect class="cribbing" x="12" y={floor} width="116" height="10" rx="2"/>
    for at, plate in stack.plates key at {
      top = floor - F64(stack.plates[..=at].sum()) * scale
      thickness = F64(plate) * scale
      <rect
        class="plate plate-{color_of(job, plate)}"
        x="24"
        y={top}
        width="92"
        height={thickness}
      />
      if thickness >= 10.5 {
        <text x="70" y={top + thickness / 2.0 + 4.0}>{job.plan.unit.stamp(plate)}</text>
      }
    }
  </svg>
}
