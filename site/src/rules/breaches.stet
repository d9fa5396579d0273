// The reasons for which readings halt a job.
import ./backup { fits, top }
import ./length { Height }
import ./log { Breach }
import ./plan { Plan }
import ./seats { below_seats, is_above_bearings }
import ./stack { Stack }
import ./twist { excesses, is_excess, is_within_limits }

// The readings keep the limits, and none puts the deck inside its packing or its bearings.
pub spec fn is_in_order(plan: Plan, seats: [Height], stacks: [Stack], heights: [Height]) -> Bool {
  is_within_limits(plan, heights)
    and is_above_bearings(plan, seats, heights)
    and every jack in 0..heights.size { fits(plan, stacks[jack], heights[jack] + plan.tolerance) }
}

spec fn is_breach(
  breach: Breach,
  plan: Plan,
  seats: [Height],
  stacks: [Stack],
  heights: [Height],
) -> Bool {
  match breach {
    :too_far_apart(spread) => is_excess(spread, plan, heights)
    :below_packing(jack, packed_to) => jack < heights.size
      and jack < stacks.size
      and packed_to == top(plan, stacks[jack])
      and stacks[jack].height > 0
      and heights[jack] + plan.tolerance < packed_to
    :below_zero(jack) =>
      jack < heights.size and seats[jack] == 0 and heights[jack] + plan.tolerance < 0
    :below_seat(jack, seat) => jack < heights.size
      and seats[jack] == seat
      and seat != 0
      and heights[jack] + plan.tolerance < seat
  }
}

// The list has every reason to halt, and no false one. It's empty only if the readings are in
// order.
pub spec fn are_the_breaches(
  found: [Breach],
  plan: Plan,
  seats: [Height],
  stacks: [Stack],
  heights: [Height],
) -> Bool {
  found.is_empty() == is_in_order(plan, seats, stacks, heights) and every breach: Breach {
    found.has(breach) == is_breach(breach, plan, seats, stacks, heights)
  }
}

pub fn find_breaches(
  plan: Plan,
  seats: [Height],
  stacks: [Stack],
  heights: [Height],
) -> List<Breach> {
  require stacks.size == heights.size and seats.size == heights.size
  claim are_the_breaches(result, plan, seats, stacks, heights)

  var found = excesses(plan, heights).map(spread => Breach.too_far_apart(spread))
  for jack, stack in stacks {
    invariant found.is_empty()
      == (is_within_limits(plan, heights)
        and every seen in 0..jack { fits(plan, stacks[seen], heights[seen] + plan.tolerance) })

    invariant every breach: Breach {
      found.has(breach)
        == (is_breach(breach, plan, seats, stacks, heights)
          and breach is not :below_zero(_) | :below_seat(_, _)
          and not (breach is :below_packing(later, _) and later >= jack))
    }

    if stack.height > 0 and plan.top_of(stack) > heights[jack] + plan.tolerance {
      found.push(:below_packing(jack, plan.top_of(stack)))
    }
  }

  // A gauge that's wrong may be the cause of all the rest, so it's named first.
  sunk = below_seats(plan, seats, heights).map(jack => {
    if seats[jack] == 0 { Breach.below_zero(jack) } else { Breach.below_seat(jack, seats[jack]) }
  })

  sunk + found
}
