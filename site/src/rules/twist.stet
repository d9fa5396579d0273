// Compares the jacks' heights with the engineer's difference limits.
import ./length { Height }
import ./plan { Plan, Relation }

// This is the rule itself, written apart from the code that it judges.
pub spec fn permitted(plan: Plan, a: Int, b: Int) -> Int {
  girders = plan.layout.girders
  if a / girders == b / girders { return plan.limits.across }
  if a % girders == b % girders { plan.limits.along } else { plan.limits.diagonal }
}

pub spec fn is_within_limits(plan: Plan, heights: [Height]) -> Bool {
  every a in 0..heights.size {
    every b in 0..heights.size { heights[a] - heights[b] <= permitted(plan, a, b) }
  }
}

// One jack stands `difference` above another.
pub data Spread { high: Size, low: Size, difference: Int }

// Those jacks really are that far apart, and it's more than they may be.
pub spec fn is_excess(spread: Spread, plan: Plan, heights: [Height]) -> Bool {
  spread.high < heights.size
    and spread.low < heights.size
    and spread.difference == heights[spread.high] - heights[spread.low]
    and spread.difference > permitted(plan, spread.high, spread.low)
}

// Every pair of jacks that's further apart than its limit.
pub fn excesses(plan: Plan, heights: [Height]) -> List<Spread> {
  claim result.is_empty() == is_within_limits(plan, heights)
  claim every spread in result { is_excess(spread, plan, heights) }
  claim every spread: Spread {
    if is_excess(spread, plan, heights) { result.has(spread) }
  }

  var found = List<Spread>()
  for high in 0..heights.size {
    for low in 0..heights.size {
      invariant every spread: Spread {
        found.has(spread)
          == (is_excess(spread, plan, heights)
            and (spread.high < high or (spread.high == high and spread.low < low)))
      }

      difference = heights[high] - heights[low]
      if difference > plan.limit_between(high, low) { found.push(Spread { high, low, difference }) }
    }
  }

  found
}

// The pair that's furthest apart, of those that stand in this relation.
pub fn widest(plan: Plan, heights: [Height], relation: Relation) -> Spread {
  var found = Spread { high: 0, low: 0, difference: 0 }
  for high in 0..heights.size {
    for low in 0..heights.size {
      difference = heights[high] - heights[low]
      if plan.layout.relation(high, low) == relation and difference > found.difference {
        found = Spread { high, low, difference }
      }
    }
  }

  found
}
