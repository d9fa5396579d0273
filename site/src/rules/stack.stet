// One stack of packing plates, and piles of plates that are alike.
import json { Json }
import ./length { Positive }

// The plates are thicknesses, from the bottom up.
pub type Stack { pub readonly plates: List<Positive>, pub readonly height: Int }
  // A stack adds up exactly to its stated height.
  claim @height == @plates.sum()

pub Stack is Json

pub fn Stack.empty() -> Stack { Stack { plates: [], height: 0 } }

// Stacks the piles in order, with the first at the bottom.
pub fn Stack.from_piles(piles: [Pile]) -> Stack {
  claim result.height == height_of(piles)
  claim every thickness: Int {
    copies_in(result.plates, thickness) == count_in(piles, thickness)
  }

  var plates = List<Positive>()
  for at, pile in piles {
    invariant plates.sum() == height_of(piles[..at])

    plates.grow_by(pile.count, pile.thickness)
  }

  Stack { plates, height: plates.sum() }
}

// A stack of so many plates of each thickness, with the thickest at the bottom.
pub fn Stack.from_counts(counts: Map<Positive, Size>) -> Stack {
  claim every thickness: Int {
    copies_in(result.plates, thickness) == (counts.get(thickness) else 0)
  }

  var piles = List<Pile>()
  for thickness, count in counts { piles.push(Pile { thickness, count }) }
  Stack.from_piles(thickest_first(piles))
}

// Claims count plates with this, and the code with `count_of`, so that one slip can't fool both.
pub spec fn copies_in(plates: [Positive], thickness: Int) -> Int {
  plates.count(plate => plate == thickness)
}

pub fn Stack.count_of(self, thickness: Int) -> Size {
  claim result == copies_in(@plates, thickness)

  @plates.count(plate => plate == thickness)
}

// The plates of this stack that the other has no match for.
pub fn Stack.plates_not_in(self, other: Stack) -> List<Positive> {
  claim every thickness: Int {
    copies_in(result, thickness)
      == max(0, copies_in(@plates, thickness) - copies_in(other.plates, thickness))
  }

  var left = copy @plates
  for plate in other.plates {
    if left.find(plate) is some(at) { _ = left.remove(at) }
  }

  left
}

// So many plates of one thickness.
pub data Pile { thickness: Positive, count: Size }

pub spec fn count_in(piles: [Pile], thickness: Int) -> Int {
  piles.sum(pile => if pile.thickness == thickness { pile.count } else { 0 })
}

pub fn thickest_first(piles: [Pile]) -> List<Pile> { piles.sorted_by(pile => -pile.thickness) }

// Sorts plates into a pile for each thickness, in the order that they first come.
pub fn into_piles(plates: [Positive]) -> List<Pile> {
  claim every thickness: Int { count_in(result, thickness) == copies_in(plates, thickness) }
  claim every pile in result { pile.count > 0 }

  var piles = List<Pile>()
  for plate in plates {
    if piles.find_where(pile => pile.thickness == plate) is some(at) {
      piles[at].count += 1
    } else {
      piles.push(Pile { thickness: plate, count: 1 })
    }
  }

  piles
}

pub spec fn height_of(piles: [Pile]) -> Int { piles.sum(pile => pile.count * pile.thickness) }
