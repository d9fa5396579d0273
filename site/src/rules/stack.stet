// One stack of packing plates, and the search for the best stack to fill a gap.
import json { Json }
import ./length { Positive }

// The plates are thicknesses, from the bottom up.
pub type Stack { pub readonly plates: List<Positive>, pub readonly height: Int }
  // A stack adds up exactly to its stated height.
  claim @height == @plates.sum()

pub Stack is Json

pub fn Stack.empty() -> Stack { Stack { plates: [], height: 0 } }

// A stack of so many plates of each thickness, with the thickest at the bottom.
pub fn Stack.from_counts(counts: Map<Positive, Size>) -> Stack {
  claim every thickness: Int {
    copies_in(result.plates, thickness) == (counts.get(thickness) else 0)
  }

  var plates = List<Positive>()
  for thickness, count in counts { plates.grow_by(count, thickness) }
  plates.sort_by(plate => -plate)
  Stack { plates, height: plates.sum() }
}

// Claims count plates with this, and the code with `count_of`, so that one slip can't fool both.
pub spec fn copies_in(plates: [Positive], thickness: Int) -> Int {
  plates.count(plate => plate == thickness)
}

pub fn Stack.count_of(self, thickness: Int) -> Size {
  claim result == copies_in(@plates, thickness)

  @plates.count(plate => plate == thickness)
}

// The plates of this stack that the other has no match for.
pub fn Stack.plates_not_in(self, other: Stack) -> List<Positive> {
  claim every thickness: Int {
    copies_in(result, thickness)
      == max(0, copies_in(@plates, thickness) - copies_in(other.plates, thickness))
  }

  var left = copy @plates
  for plate in other.plates {
    if left.find(plate) is some(at) { _ = left.remove(at) }
  }

  left
}

// So many plates of one thickness.
pub data Pile { thickness: Positive, count: Size }

pub spec fn count_in(piles: [Pile], thickness: Int) -> Int {
  piles.sum(pile => if pile.thickness == thickness { pile.count } else { 0 })
}

// Sorts plates into a pile for each thickness, in the order that they first come.
pub fn into_piles(plates: [Positive]) -> List<Pile> {
  claim every thickness: Int { count_in(result, thickness) == copies_in(plates, thickness) }
  claim every pile in result { pile.count > 0 }

  var piles = List<Pile>()
  for plate in plates {
    if piles.find_where(pile => pile.thickness == plate) is some(at) {
      piles[at].count += 1
    } else {
      piles.push(Pile { thickness: plate, count: 1 })
    }
  }

  piles
}

spec fn height_of(piles: [Pile]) -> Int { piles.sum(pile => pile.count * pile.thickness) }

// How many extra plates a first search allows. This only changes how long a search takes.
const short_search = 15

// The tallest stack that fits under `ceiling`, made of as few plates as will do, with the thickest
// at the bottom. Taking the thickest plate first isn't enough: it would fill a gap of 6 with a 5,
// and miss two 3s.
pub fn tallest_stack(piles: [Pile], ceiling: Int) -> Stack {
  claim result.height <= max(0, ceiling)
  claim every thickness: Int {
    copies_in(result.plates, thickness) <= count_in(piles, thickness)
  }

  // No choice of those plates comes closer to the ceiling.
  claim every rival: List<Positive> {
    if rival.sum() <= ceiling
        and every thickness: Int { copies_in(rival, thickness) <= count_in(piles, thickness) } {
      rival.sum() <= result.height
    }
  }

  if ceiling <= 0 { return Stack.empty() }
  sorted = piles.sorted_by(pile => -pile.thickness)
  room = rounded_down(sorted, ceiling)

  // Shims make a great many heights, which are slow to list. But they usually fill the gap exactly,
  // and a short search shows that.
  if fewest_plates(sorted, room, short_search) is some(stack) { return stack }
  height = tallest_height(sorted, room)
  fewest_plates(sorted, height, height) else panic("the plates make that height")
}

// If every plate is a whole number of some step, then so is every stack.
fn rounded_down(piles: [Pile], ceiling: Int) -> Int {
  proved require ceiling >= 0
  claim 0 <= result <= ceiling
  claim every plates: List<Positive> {
    if is_buildable(plates, ceiling, piles, 0, 0) { plates.sum() <= result }
  }

  var step = piles.first()?.thickness else 1
  for pile in piles {
    if pile.count > 0 { step = step.gcd(pile.thickness) }
  }

  prove every plates: List<Positive> {
    if is_buildable(plates, ceiling, piles, 0, 0) { plates.sum() % step == 0 }
  } by {
    stacks_go_up_in_steps(plates, piles, step)
  }

  ceiling - ceiling % step
}

proof fn stacks_go_up_in_steps(plates: [Positive], piles: [Pile], step: Positive) {
  require every pile in piles { pile.count == 0 or pile.thickness % step == 0 }
  require every thickness: Int { copies_in(plates, thickness) <= count_in(piles, thickness) }
  claim plates.sum() % step == 0

  if plates.size > 0 {
    prove copies_in(plates, plates[0]) > 0
    prove plates[0] % step == 0
    stacks_go_up_in_steps(plates[1..], piles, step)
  }
}

// The fewest plates that make exactly this height, from piles that are thickest first. A tight
// limit on plates keeps the search small, so it starts from the least that might do. It gives up
// once it has allowed `most_extra` more.
fn fewest_plates(piles: [Pile], height: Int, most_extra: Int) -> Stack? {
  proved require height >= 0
  claim if result is some(stack) {
    stack.height == height and every thickness: Int {
      copies_in(stack.plates, thickness) <= count_in(piles, thickness)
    }
  }

  least = try least_plates(piles, height)
  var extra = 0
  loop {
    if choose(piles, height, least + extra) is some(chosen) { return Stack.from_piles(chosen) }
    if extra >= most_extra { return none }
    extra += extra / 2 + 2
  }
}

// No stack of this height has fewer plates, and there's none at all if the piles fall short.
fn least_plates(piles: [Pile], height: Int) -> Int? {
  var left = height, plates = 0
  for pile in piles {
    if left <= pile.count * pile.thickness { return plates + left.ceil_div(pile.thickness) }
    (left, plates) = (left - pile.count * pile.thickness, plates + pile.count)
  }

  if left == 0 { plates } else { none }
}

// What's been taken so far, how many plates that is, and how many came from the latest pile.
data Choice { taken: List<Pile> = [], plates: Int = 0, from_latest: Int = 0 }

// A tie goes to the choice that takes fewer from the latest pile, which is the thinnest so far.
fn Choice.beats(self, plates: Int, from_latest: Int) -> Bool {
  @plates < plates or (@plates == plates and @from_latest < from_latest)
}

// What to take from each pile to make exactly this height, if `limit` plates are enough.
fn choose(piles: [Pile], height: Int, limit: Int) -> List<Pile>? {
  proved require height >= 0
  claim if result is some(taken) { is_taken_from(taken, piles, height) }

  // This holds the best choice for each gap that's left to fill.
  var best = Map<Int, Choice>()
  best[height] = Choice {}
  for at, pile in piles {
    invariant are_choices(best, piles[..at], height)

    var next = Map<Int, Choice>()
    for gap, choice in best {
      invariant are_choices(next, piles[..at + 1], height)

      for count in reverse 0..=min(pile.count, gap / pile.thickness) {
        (left, plates) = (gap - count * pile.thickness, choice.plates + count)

        // The later piles are thinner, so taking fewer from this one never lowers the estimate.
        still_needed = least_plates(piles[at + 1..], left) else break
        if plates + still_needed > limit { break }
        if next.get(left) is some(rival) and rival.beats(plates, count) { continue }
        var taken = copy choice.taken
        if count > 0 { taken.push(Pile { ..pile, count }) }
        next[left] = Choice { taken, plates, from_latest: count }
      }
    }

    best = next
  }

  best.get(0)?.taken
}

spec fn is_taken_from(taken: [Pile], piles: [Pile], height: Int) -> Bool {
  height_of(taken) == height
    and every thickness: Int { count_in(taken, thickness) <= count_in(piles, thickness) }
}

spec fn are_choices(choices: Map<Int, Choice>, piles: [Pile], height: Int) -> Bool {
  every gap, choice in choices {
    gap >= 0 and is_taken_from(choice.taken, piles, height - gap)
  }
}

fn Stack.from_piles(piles: [Pile]) -> Stack {
  claim result.height == height_of(piles)
  claim every thickness: Int {
    copies_in(result.plates, thickness) == count_in(piles, thickness)
  }

  var plates = List<Positive>()
  for at, pile in piles {
    invariant plates.sum() == height_of(piles[..at])

    plates.grow_by(pile.count, pile.thickness)
  }

  Stack { plates, height: plates.sum() }
}

// The plates fit under the ceiling, and come from the piles and `extra` more plates of one kind.
spec fn is_buildable(
  plates: [Positive],
  ceiling: Int,
  piles: [Pile],
  plate: Int,
  extra: Int,
) -> Bool {
  plates.sum() <= ceiling and every thickness: Int {
    copies_in(plates, thickness)
      <= count_in(piles, thickness) + (if thickness == plate { extra } else { 0 })
  }
}

// Each height above `floor` that those plates can make is marked. The last mark is the ceiling's.
spec fn has_every_height(marks: [u8], floor: Int, piles: [Pile], plate: Int, extra: Int) -> Bool {
  every plates: List<Positive> {
    if is_buildable(plates, marks.size - 1, piles, plate, extra) {
      plates.sum() <= floor or marks[plates.sum()] != 0
    }
  }
}

// The height of the tallest stack of these plates that fits under the ceiling.
fn tallest_height(piles: [Pile], ceiling: Int) -> Int {
  proved require ceiling >= 0
  claim 0 <= result <= ceiling
  claim every plates: List<Positive> {
    if is_buildable(plates, ceiling, piles, 0, 0) { plates.sum() <= result }
  }

  // The heights that have been made are listed, and marked to look them up quickly.
  var heights: List<Int> = [0]
  var marks = List.filled(ceiling + 1, u8(0)), tallest = 0
  marks[0] = 1
  proof no_plates_make_no_height(marks, -height_of(piles))
  for at, pile in piles {
    invariant every height in 0..=ceiling {
      marks[height] == 0 or (heights.has(height) and height <= tallest)
    }

    invariant has_every_height(marks, tallest - height_of(piles[at..]), piles[..at], 0, 0)

    // A stack this low wouldn't pass the tallest, even with all the plates that are left.
    too_low = tallest - piles[at..].sum(it => it.count * it.thickness)
    spec tallest_before = tallest
    var growing = heights.filter(height => height > too_low)
    for added in 0..pile.count {
      invariant marks.size == ceiling + 1 and tallest_before <= tallest <= ceiling

      invariant has_every_height(
        marks,
        too_low + added * pile.thickness,
        piles[..at],
        pile.thickness,
        added,
      )
      invariant every height in 0..=ceiling {
        height <= too_low or is_topped(marks, marks, height, pile.thickness) or growing.has(height)
      }

      if tallest == ceiling { return ceiling }
      if growing.is_empty() {
        proof more_plates_add_nothing(
          marks,
          too_low,
          piles[..at],
          pile.thickness,
          added,
          pile.count,
        )
        break
      }

      spec before = marks
      growing = growing
        .map(height => height + pile.thickness)
        .filter(height => height <= ceiling and marks[height] == 0)
      prove every height in 0..=ceiling {
        height <= too_low
          or is_topped(before, before, height, pile.thickness)
          or growing.has(height + pile.thickness)
      }

      for done, height in growing {
        invariant every other in 0..=ceiling {
          (marks[other] != 0) == (before[other] != 0 or growing[..done].has(other))
            and (marks[other] == 0 or other <= tallest)
        }

        (marks[height], tallest) = (1, max(tallest, height))
      }

      heights.extend(growing)
      proof one_more_plate(before, marks, too_low, piles[..at], pile.thickness, added)
    }

    prove has_every_height(
      marks,
      too_low + pile.count * pile.thickness,
      piles[..at],
      pile.thickness,
      pile.count,
    )
  }

  tallest
}

// If this height was marked before, then one more plate on it is marked after, or doesn't fit.
spec fn is_topped(before: [u8], after: [u8], height: Int, plate: Int) -> Bool {
  before[height] == 0 or height + plate >= after.size or after[height + plate] != 0
}

proof fn no_plates_make_no_height(marks: [u8], floor: Int) {
  require marks.size > 0 and marks[0] != 0
  claim has_every_height(marks, floor, [], 0, 0)

  prove every plates: List<Positive> {
    if is_buildable(plates, marks.size - 1, [], 0, 0) { plates.size == 0 }
  } by {
    if plates.size > 0 { prove copies_in(plates, plates[0]) > 0 }
  }
}

// A stack that needs the extra plate is a shorter one with that plate on top.
proof fn one_more_plate(
  before: [u8],
  after: [u8],
  floor: Int,
  piles: [Pile],
  plate: Positive,
  extra: Int,
) {
  require extra >= 0 and has_every_height(before, floor + extra * plate, piles, plate, extra)
  require after.size == before.size and every height in 0..before.size {
    (before[height] == 0 or after[height] != 0)
      and (height <= floor or is_topped(before, after, height, plate))
  }

  claim has_every_height(after, floor + (extra + 1) * plate, piles, plate, extra + 1)

  prove every plates: List<Positive> {
    if is_buildable(plates, after.size - 1, piles, plate, extra + 1) {
      plates.sum() <= floor + (extra + 1) * plate or after[plates.sum()] != 0
    }
  } by {
    if plates.find(plate) is some(at) {
      prove is_buildable(plates.without(at), after.size - 1, piles, plate, extra)
    }
  }
}

proof fn more_plates_add_nothing(
  marks: [u8],
  floor: Int,
  piles: [Pile],
  plate: Positive,
  extra: Int,
  all: Int,
) {
  require 0 <= extra <= all and has_every_height(marks, floor + extra * plate, piles, plate, extra)
  require every height in 0..marks.size {
    height <= floor or is_topped(marks, marks, height, plate)
  }

  decreases all - extra
  claim has_every_height(marks, floor + all * plate, piles, plate, all)

  if extra < all {
    one_more_plate(marks, marks, floor, piles, plate, extra)
    more_plates_add_nothing(marks, floor, piles, plate, extra + 1, all)
  }
}
