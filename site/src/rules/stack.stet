// One stack of packing plates, and the search for the best stack to fill a gap.
import json { Json }
import ./length { Positive }

// The plates are thicknesses, from the bottom up.
pub type Stack { pub readonly plates: List<Positive>, pub readonly height: Int }
  // A stack adds up exactly to its stated height.
  claim @height == @plates.sum()

pub Stack is Json

pub fn Stack.empty() -> Stack { Stack { plates: [], height: 0 } }

// A stack of so many plates of each thickness, with the thickest at the bottom.
pub fn Stack.from_counts(counts: Map<Positive, Size>) -> Stack {
  claim every thickness: Int {
    copies_in(result.plates, thickness) == (counts.get(thickness) else 0)
  }

  var plates = List<Positive>()
  for thickness, count in counts { plates.grow_by(count, thickness) }
  plates.sort_by(plate => -plate)
  Stack { plates, height: plates.sum() }
}

// Claims count plates with this, and the code with `count_of`, so that one slip can't fool both.
pub spec fn copies_in(plates: [Positive], thickness: Int) -> Int {
  plates.count(plate => plate == thickness)
}

pub fn Stack.count_of(self, thickness: Int) -> Size {
  claim result == copies_in(@plates, thickness)

  @plates.count(plate => plate == thickness)
}

fn Stack.topped_with(self, plate: Positive) -> Stack {
  Stack { plates: @plates + [plate], height: @height + plate }
}

// The plates of this stack that the other has no match for.
pub fn Stack.plates_not_in(self, other: Stack) -> List<Positive> {
  claim every thickness: Int {
    copies_in(result, thickness)
      == max(0, copies_in(@plates, thickness) - copies_in(other.plates, thickness))
  }

  var left = copy @plates
  for plate in other.plates {
    if left.find(plate) is some(at) { _ = left.remove(at) }
  }

  left
}

// So many plates of one thickness.
pub data Pile { thickness: Positive, count: Size }

pub spec fn count_in(piles: [Pile], thickness: Int) -> Int {
  piles.sum(pile => if pile.thickness == thickness { pile.count } else { 0 })
}

// Sorts plates into a pile for each thickness, in the order that they first come.
pub fn into_piles(plates: [Positive]) -> List<Pile> {
  claim every thickness: Int { count_in(result, thickness) == copies_in(plates, thickness) }
  claim every pile in result { pile.count > 0 }

  var piles = List<Pile>()
  for plate in plates {
    if piles.find_where(pile => pile.thickness == plate) is some(at) {
      piles[at].count += 1
    } else {
      piles.push(Pile { thickness: plate, count: 1 })
    }
  }

  piles
}

// The plates fit under the ceiling, and come from the piles and `extra` more plates of one kind.
spec fn is_buildable(
  plates: [Positive],
  ceiling: Int,
  piles: [Pile],
  plate: Int,
  extra: Int,
) -> Bool {
  plates.sum() <= max(0, ceiling) and every thickness: Int {
    copies_in(plates, thickness)
      <= count_in(piles, thickness) + (if thickness == plate { extra } else { 0 })
  }
}

// `best` has a stack of each height that those plates can make.
spec fn has_every_height(
  best: Map<Int, Stack>,
  ceiling: Int,
  piles: [Pile],
  plate: Int,
  extra: Int,
) -> Bool {
  every plates: List<Positive> {
    if is_buildable(plates, ceiling, piles, plate, extra) { best.has(plates.sum()) }
  }
}

// The tallest stack that fits under `ceiling`, made of as few plates as will do. Its plates are in
// the order of the piles. Taking the thickest plate first isn't enough: it would fill a gap of 6
// with a 5, and miss two 3s.
pub fn tallest_stack(piles: [Pile], ceiling: Int) -> Stack {
  claim result.height <= max(0, ceiling)
  claim every thickness: Int {
    copies_in(result.plates, thickness) <= count_in(piles, thickness)
  }

  // No choice of those plates comes closer to the ceiling.
  claim every rival: List<Positive> {
    if rival.sum() <= ceiling
        and every thickness: Int { copies_in(rival, thickness) <= count_in(piles, thickness) } {
      rival.sum() <= result.height
    }
  }

  // This holds the stack with the fewest plates for each height that can be made so far.
  var best = Map<Int, Stack>()
  best[0] = Stack.empty()
  proof no_plates_make_no_height(best, ceiling)
  for at, pile in piles {
    invariant every height, stack in best {
      stack.height == height and is_buildable(stack.plates, ceiling, piles[..at], 0, 0)
    }

    invariant has_every_height(best, ceiling, piles[..at], 0, 0)

    var growing = best.values()
    for added in 0..pile.count {
      invariant every height, stack in best {
        stack.height == height
          and is_buildable(stack.plates, ceiling, piles[..at], pile.thickness, added)
      }

      invariant every stack in growing {
        is_buildable(stack.plates, ceiling, piles[..at], pile.thickness, added)
      }

      invariant has_every_height(best, ceiling, piles[..at], pile.thickness, added)
      invariant every height, _ in best {
        is_topped(best, height, pile.thickness, ceiling)
          or any stack in growing { stack.height == height }
      }

      if growing.is_empty() {
        proof more_plates_add_nothing(best, ceiling, piles[..at], pile.thickness, added, pile.count)
        break
      }

      spec before = best
      growing = growing
        .filter(stack => is_worth_topping(stack, pile.thickness, ceiling, best))
        .map(stack => stack.topped_with(pile.thickness))
      prove every height, _ in before {
        is_topped(before, height, pile.thickness, ceiling)
          or any stack in growing { stack.height == height + pile.thickness }
      }

      for done, stack in growing {
        invariant every height, kept in best {
          kept.height == height
            and is_buildable(kept.plates, ceiling, piles[..at], pile.thickness, added + 1)
        }

        invariant every height, _ in before { best.has(height) }
        invariant every kept in growing[..done] { best.has(kept.height) }
        invariant every height, _ in best {
          before.has(height) or any kept in growing { kept.height == height }
        }

        best[stack.height] = stack
      }

      proof one_more_plate(before, best, ceiling, piles[..at], pile.thickness, added)
    }

    prove has_every_height(best, ceiling, piles[..at], pile.thickness, pile.count)
  }

  best.values().max_by(stack => stack.height) else Stack.empty()
}

// One more plate on a stack of this height makes nothing new.
spec fn is_topped(best: Map<Int, Stack>, height: Int, plate: Int, ceiling: Int) -> Bool {
  height + plate > ceiling or best.has(height + plate)
}

proof fn no_plates_make_no_height(best: Map<Int, Stack>, ceiling: Int) {
  require best.has(0)
  claim has_every_height(best, ceiling, [], 0, 0)

  prove every plates: List<Positive> {
    if is_buildable(plates, ceiling, [], 0, 0) { plates.size == 0 }
  } by {
    if plates.size > 0 { prove copies_in(plates, plates[0]) > 0 }
  }
}

// A stack that needs the extra plate is a shorter one with that plate on top.
proof fn one_more_plate(
  before: Map<Int, Stack>,
  after: Map<Int, Stack>,
  ceiling: Int,
  piles: [Pile],
  plate: Positive,
  extra: Int,
) {
  require extra >= 0 and has_every_height(before, ceiling, piles, plate, extra)
  require every height, _ in before {
    after.has(height) and is_topped(after, height, plate, ceiling)
  }

  claim has_every_height(after, ceiling, piles, plate, extra + 1)

  prove every plates: List<Positive> {
    if is_buildable(plates, ceiling, piles, plate, extra + 1) { after.has(plates.sum()) }
  } by {
    if plates.find(plate) is some(at) {
      prove is_buildable(plates.without(at), ceiling, piles, plate, extra)
    }
  }
}

proof fn more_plates_add_nothing(
  best: Map<Int, Stack>,
  ceiling: Int,
  piles: [Pile],
  plate: Positive,
  extra: Int,
  all: Int,
) {
  require 0 <= extra <= all and has_every_height(best, ceiling, piles, plate, extra)
  require every height, _ in best { is_topped(best, height, plate, ceiling) }
  decreases all - extra
  claim has_every_height(best, ceiling, piles, plate, all)

  if extra < all {
    one_more_plate(best, best, ceiling, piles, plate, extra)
    more_plates_add_nothing(best, ceiling, piles, plate, extra + 1, all)
  }
}

// Whether the stack would still fit with one more plate, and beat the best so far of that height.
fn is_worth_topping(stack: Stack, plate: Positive, ceiling: Int, best: Map<Int, Stack>) -> Bool {
  if stack.height + plate > ceiling { return false }
  rival = best.get(stack.height + plate) else return true
  stack.plates.size + 1 < rival.plates.size
}
