// A jack's seat is what its gauge reads with the deck on its bearing.
import ./length { Height }
import ./plan { Limits, Plan }
import ./twist { Spread, excesses, permitted }

pub fn zero_seats(plan: Plan) -> List<Height> { List.filled(plan.layout.jack_count(), Height(0)) }

// The deck can come down on these. None is lower than the cribbing, and no two are further apart
// than a stroke may leave their jacks.
pub spec fn can_land_on(plan: Plan, seats: [Height]) -> Bool {
  every a in 0..seats.size {
    seats[a] >= -plan.clearance and every b in 0..seats.size {
      seats[a] - seats[b] <= permitted(plan, a, b) - plan.tolerance
    }
  }
}

// The deck can't sink through its bearings, so a gauge that says it has is wrong, or its seat is.
pub spec fn is_above_bearings(plan: Plan, seats: [Height], heights: [Height]) -> Bool {
  seats.size == heights.size
    and every jack in 0..heights.size { heights[jack] + plan.tolerance >= seats[jack] }
}

// The jacks that read below their seats by more than the tolerance.
pub fn below_seats(plan: Plan, seats: [Height], heights: [Height]) -> List<Size> {
  require seats.size == heights.size
  claim result.is_empty() == is_above_bearings(plan, seats, heights)
  claim every jack: Size {
    result.has(jack) == (jack < heights.size and heights[jack] + plan.tolerance < seats[jack])
  }

  var found = List<Size>()
  for jack, height in heights {
    if height < seats[jack] - plan.tolerance { found.push(jack) }
  }

  found
}

// Why seats can't be as the crew has entered them.
pub type Fault = below_cribbing(jack: Size) | above_deck(jack: Size) | too_far_apart(Spread)

spec fn is_fault(fault: Fault, plan: Plan, seats: [Height], heights: [Height]) -> Bool {
  match fault {
    :below_cribbing(jack) => jack < seats.size and seats[jack] + plan.clearance < 0
    :above_deck(jack) => jack < seats.size and seats[jack] - heights[jack] > plan.tolerance
    :too_far_apart(spread) => spread.high < seats.size
      and spread.low < seats.size
      and spread.difference == seats[spread.high] - seats[spread.low]
      and spread.difference + plan.tolerance > permitted(plan, spread.high, spread.low)
  }
}

// Every reason to refuse these seats, with the deck at these heights.
pub fn faults_in(plan: Plan, seats: [Height], heights: [Height]) -> List<Fault> {
  require seats.size == heights.size
  claim result.is_empty() == (can_land_on(plan, seats) and is_above_bearings(plan, seats, heights))
  claim every fault: Fault { result.has(fault) == is_fault(fault, plan, seats, heights) }

  var found = below_seats(plan, seats, heights).map(jack => Fault.above_deck(jack))
  for jack, seat in seats {
    invariant found.is_empty()
      == (is_above_bearings(plan, seats, heights)
        and every seen in 0..jack { seats[seen] >= -plan.clearance })

    invariant every fault: Fault {
      found.has(fault)
        == (is_fault(fault, plan, seats, heights)
          and fault is not :too_far_apart(_)
          and not (fault is :below_cribbing(later) and later >= jack))
    }

    if seat < -plan.clearance { found.push(:below_cribbing(jack)) }
  }

  found + excesses(less_tolerance(plan), seats).map(spread => Fault.too_far_apart(spread))
}

// The plan with each difference limit as tight as a stroke keeps it.
fn less_tolerance(plan: Plan) -> Plan {
  (limits, margin) = (plan.limits, plan.tolerance)
  tighter = Limits {
    across: limits.across - margin,
    along: limits.along - margin,
    diagonal: limits.diagonal - margin,
  }

  Plan { ..plan, limits: tighter, tolerance: 0 }
}
