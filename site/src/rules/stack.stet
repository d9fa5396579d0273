// One stack of packing plates, and the search for the best stack to fill a gap.
import json { Json }
import ./length { Positive }

// The plates are thicknesses, from the bottom up.
pub type Stack { pub readonly plates: List<Positive>, pub readonly height: Int }
  // A stack adds up exactly to its stated height.
  claim @height == @plates.sum()

pub Stack is Json

pub fn Stack.empty() -> Stack { Stack { plates: [], height: 0 } }

// Claims count plates with this, and the code with `count_of`, so that one slip can't fool both.
pub spec fn copies_in(plates: [Positive], thickness: Int) -> Int {
  plates.count(plate => plate == thickness)
}

pub fn Stack.count_of(self, thickness: Int) -> Size {
  claim result == copies_in(@plates, thickness)

  @plates.count(plate => plate == thickness)
}

fn Stack.topped_with(self, plate: Positive) -> Stack {
  Stack { plates: @plates + [plate], height: @height + plate }
}

// The plates of this stack that the other has no match for.
pub fn Stack.plates_not_in(self, other: Stack) -> List<Positive> {
  var left = copy @plates
  for plate in other.plates {
    if left.find(plate) is some(at) { _ = left.remove(at) }
  }

  left
}

// So many plates of one thickness.
pub data Pile { thickness: Positive, count: Size }

pub spec fn count_in(piles: [Pile], thickness: Int) -> Int {
  piles.sum(pile => if pile.thickness == thickness { pile.count } else { 0 })
}

// The stack fits under the ceiling, and uses only the piles and `extra` more plates of one kind.
spec fn is_buildable(stack: Stack, ceiling: Int, piles: [Pile], plate: Int, extra: Int) -> Bool {
  stack.height <= max(0, ceiling) and every thickness: Int {
    copies_in(stack.plates, thickness)
      <= count_in(piles, thickness) + (if thickness == plate { extra } else { 0 })
  }
}

// The tallest stack that fits under `ceiling`, made of as few plates as will do. Its plates are in
// the order of the piles. Taking the thickest plate first isn't enough: it would fill a gap of 6
// with a 5, and miss two 3s.
pub fn tallest_stack(piles: [Pile], ceiling: Int) -> Stack {
  claim result.height <= max(0, ceiling)
  claim every thickness: Int {
    copies_in(result.plates, thickness) <= count_in(piles, thickness)
  }

  // This holds the stack with the fewest plates for each height that can be made so far.
  var best = Map<Int, Stack>()
  best[0] = Stack.empty()
  for at, pile in piles {
    invariant every _, stack in best { is_buildable(stack, ceiling, piles[..at], 0, 0) }

    var growing = best.values()
    for added in 0..pile.count {
      invariant every _, stack in best {
        is_buildable(stack, ceiling, piles[..at], pile.thickness, added)
      }

      invariant every stack in growing {
        is_buildable(stack, ceiling, piles[..at], pile.thickness, added)
      }

      if growing.is_empty() { break }
      growing = growing
        .filter(stack => is_worth_topping(stack, pile.thickness, ceiling, best))
        .map(stack => stack.topped_with(pile.thickness))
      for stack in growing {
        invariant every _, kept in best {
          is_buildable(kept, ceiling, piles[..at], pile.thickness, added + 1)
        }

        best[stack.height] = stack
      }
    }
  }

  best.values().max_by(stack => stack.height) else Stack.empty()
}

// Whether the stack would still fit with one more plate, and beat the best so far of that height.
fn is_worth_topping(stack: Stack, plate: Positive, ceiling: Int, best: Map<Int, Stack>) -> Bool {
  if stack.height + plate > ceiling { return false }
  rival = best.get(stack.height + plate) else return true
  stack.plates.size + 1 < rival.plates.size
}
