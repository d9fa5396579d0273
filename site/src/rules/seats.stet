// A jack's seat is what its gauge reads with the deck on its bearing.
import ./length { Height }
import ./plan { Plan }
import ./twist { permitted }

pub fn zero_seats(plan: Plan) -> List<Height> { List.filled(plan.layout.jack_count(), Height(0)) }

// The deck can come down on these. None is lower than the cribbing, and no two are further apart
// than a stroke may leave their jacks.
pub spec fn can_land_on(plan: Plan, seats: [Height]) -> Bool {
  every a in 0..seats.size {
    seats[a] >= -plan.clearance and every b in 0..seats.size {
      seats[a] - seats[b] <= permitted(plan, a, b) - plan.tolerance
    }
  }
}

// The deck can't sink through its bearings, so a gauge that says it has is wrong, or its seat is.
pub spec fn is_above_bearings(plan: Plan, seats: [Height], heights: [Height]) -> Bool {
  seats.size == heights.size
    and every jack in 0..heights.size { heights[jack] + plan.tolerance >= seats[jack] }
}

// The jacks that read below their seats by more than the tolerance.
pub fn below_seats(plan: Plan, seats: [Height], heights: [Height]) -> List<Size> {
  require seats.size == heights.size
  claim result.is_empty() == is_above_bearings(plan, seats, heights)
  claim every jack: Size {
    result.has(jack) == (jack < heights.size and heights[jack] + plan.tolerance < seats[jack])
  }

  var found = List<Size>()
  for jack, height in heights {
    if height < seats[jack] - plan.tolerance { found.push(jack) }
  }

  found
}
