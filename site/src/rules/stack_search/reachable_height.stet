// The search for how high some plates can get under a ceiling, and the proof that no stack gets
// higher.
import ../length { Positive }
import ../stack { Pile, copies_in, count_in, height_of }

// The plates fit under the ceiling, and come from the piles.
spec fn is_buildable(plates: [Positive], ceiling: Int, piles: [Pile]) -> Bool {
  plates.sum() <= ceiling
    and every thickness: Int { copies_in(plates, thickness) <= count_in(piles, thickness) }
}

// If every plate is a whole number of some step, then so is every stack.
pub fn rounded_down(piles: [Pile], ceiling: Int) -> Int {
  proved require ceiling >= 0
  claim 0 <= result <= ceiling
  claim every plates: List<Positive> {
    if is_buildable(plates, ceiling, piles) { plates.sum() <= result }
  }

  var step = piles.first()?.thickness else 1
  for pile in piles {
    if pile.count > 0 { step = step.gcd(pile.thickness) }
  }

  prove every plates: List<Positive> {
    if is_buildable(plates, ceiling, piles) { plates.sum() % step == 0 }
  } by {
    stacks_go_up_in_steps(plates, piles, step)
  }

  ceiling - ceiling % step
}

proof fn stacks_go_up_in_steps(plates: [Positive], piles: [Pile], step: Positive) {
  require every pile in piles { pile.count == 0 or pile.thickness % step == 0 }
  require every thickness: Int { copies_in(plates, thickness) <= count_in(piles, thickness) }
  claim plates.sum() % step == 0

  if plates.size > 0 {
    prove copies_in(plates, plates[0]) > 0
    prove plates[0] % step == 0
    stacks_go_up_in_steps(plates[1..], piles, step)
  }
}

// The height of the tallest stack of these plates that fits under the ceiling.
pub fn best_height(piles: [Pile], ceiling: Int) -> Int {
  proved require ceiling >= 0
  claim 0 <= result <= ceiling
  claim every plates: List<Positive> {
    if is_buildable(plates, ceiling, piles) { plates.sum() <= result }
  }

  // The heights that have been made are listed, and marked to look them up quickly.
  var heights: List<Int> = [0]
  var marks = List.filled(ceiling + 1, u8(0)), tallest = 0
  marks[0] = 1
  proof no_plates_make_no_height(marks, -height_of(piles))
  for at, pile in piles {
    invariant every height in 0..=ceiling {
      marks[height] == 0 or (heights.has(height) and height <= tallest)
    }

    invariant has_every_height(marks, tallest - height_of(piles[at..]), piles[..at])

    // A stack this low wouldn't pass the tallest, even with all the plates that are left.
    too_low = tallest - piles[at..].sum(it => it.count * it.thickness)
    spec tallest_before = tallest
    var growing = heights.filter(height => height > too_low)
    for added in 0..pile.count {
      invariant marks.size == ceiling + 1 and tallest_before <= tallest <= ceiling

      invariant has_every_height_with(
        marks,
        too_low + added * pile.thickness,
        piles[..at],
        pile.thickness,
        added,
      )
      invariant every height in 0..=ceiling {
        height <= too_low or is_topped(marks, marks, height, pile.thickness) or growing.has(height)
      }

      if tallest == ceiling { return ceiling }
      if growing.is_empty() {
        proof more_plates_add_nothing(
          marks,
          too_low,
          piles[..at],
          pile.thickness,
          added,
          pile.count,
        )
        break
      }

      spec before = marks
      growing = growing
        .map(height => height + pile.thickness)
        .filter(height => height <= ceiling and marks[height] == 0)
      prove every height in 0..=ceiling {
        height <= too_low
          or is_topped(before, before, height, pile.thickness)
          or growing.has(height + pile.thickness)
      }

      for done, height in growing {
        invariant every other in 0..=ceiling {
          (marks[other] != 0) == (before[other] != 0 or growing[..done].has(other))
            and (marks[other] == 0 or other <= tallest)
        }

        (marks[height], tallest) = (1, max(tallest, height))
      }

      heights.extend(growing)
      proof one_more_plate(before, marks, too_low, piles[..at], pile.thickness, added)
    }

    prove has_every_height_with(
      marks,
      too_low + pile.count * pile.thickness,
      piles[..at],
      pile.thickness,
      pile.count,
    )
  }

  tallest
}

// The search takes up a pile a plate at a time, so part way through one it has the earlier piles
// and `extra` more plates of that one's thickness.
spec fn is_buildable_with(
  plates: [Positive],
  ceiling: Int,
  piles: [Pile],
  plate: Int,
  extra: Int,
) -> Bool {
  plates.sum() <= ceiling and every thickness: Int {
    copies_in(plates, thickness)
      <= count_in(piles, thickness) + (if thickness == plate { extra } else { 0 })
  }
}

// Each height above `floor` that the piles can make is marked. The last mark is the ceiling's.
spec fn has_every_height(marks: [u8], floor: Int, piles: [Pile]) -> Bool {
  every plates: List<Positive> {
    if is_buildable(plates, marks.size - 1, piles) {
      plates.sum() <= floor or marks[plates.sum()] != 0
    }
  }
}

spec fn has_every_height_with(
  marks: [u8],
  floor: Int,
  piles: [Pile],
  plate: Int,
  extra: Int,
) -> Bool {
  every plates: List<Positive> {
    if is_buildable_with(plates, marks.size - 1, piles, plate, extra) {
      plates.sum() <= floor or marks[plates.sum()] != 0
    }
  }
}

// If this height was marked before, then one more plate on it is marked after, or doesn't fit.
spec fn is_topped(before: [u8], after: [u8], height: Int, plate: Int) -> Bool {
  before[height] == 0 or height + plate >= after.size or after[height + plate] != 0
}

proof fn no_plates_make_no_height(marks: [u8], floor: Int) {
  require marks.size > 0 and marks[0] != 0
  claim has_every_height(marks, floor, [])

  prove every plates: List<Positive> {
    if is_buildable(plates, marks.size - 1, []) { plates.size == 0 }
  } by {
    if plates.size > 0 { prove copies_in(plates, plates[0]) > 0 }
  }
}

// A stack that needs the extra plate is a shorter one with that plate on top.
proof fn one_more_plate(
  before: [u8],
  after: [u8],
  floor: Int,
  piles: [Pile],
  plate: Positive,
  extra: Int,
) {
  require extra >= 0 and has_every_height_with(before, floor + extra * plate, piles, plate, extra)
  require after.size == before.size and every height in 0..before.size {
    (before[height] == 0 or after[height] != 0)
      and (height <= floor or is_topped(before, after, height, plate))
  }

  claim has_every_height_with(after, floor + (extra + 1) * plate, piles, plate, extra + 1)

  prove every plates: List<Positive> {
    if is_buildable_with(plates, after.size - 1, piles, plate, extra + 1) {
      plates.sum() <= floor + (extra + 1) * plate or after[plates.sum()] != 0
    }
  } by {
    if plates.find(plate) is some(at) {
      prove is_buildable_with(plates.without(at), after.size - 1, piles, plate, extra)
    }
  }
}

proof fn more_plates_add_nothing(
  marks: [u8],
  floor: Int,
  piles: [Pile],
  plate: Positive,
  extra: Int,
  all: Int,
) {
  require 0 <= extra <= all
    and has_every_height_with(marks, floor + extra * plate, piles, plate, extra)
  require every height in 0..marks.size {
    height <= floor or is_topped(marks, marks, height, plate)
  }

  decreases all - extra
  claim has_every_height_with(marks, floor + all * plate, piles, plate, all)

  if extra < all {
    one_more_plate(marks, marks, floor, piles, plate, extra)
    more_plates_add_nothing(marks, floor, piles, plate, extra + 1, all)
  }
}
