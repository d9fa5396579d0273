// The search for the fewest plates that make one exact height. `stack_of_height` starts from
// `lower_bound`, and calls `search_within` with more and more plates allowed.
import ../stack { Pile, Stack, copies_in, count_in, height_of }

// The fewest plates that make exactly this height, from piles that are thickest first. A tight
// limit on plates keeps the search small. It gives up once it has allowed `max_extra_plates` more
// than the lower bound.
pub fn stack_of_height(piles: [Pile], height: Int, max_extra_plates: Int) -> Stack? {
  proved require height >= 0
  claim if result is some(stack) {
    stack.height == height and every thickness: Int {
      copies_in(stack.plates, thickness) <= count_in(piles, thickness)
    }
  }

  least = try lower_bound(piles, height)
  var extra = 0
  loop {
    if search_within(piles, height, least + extra) is some(chosen) {
      return Stack.from_piles(chosen)
    }

    if extra >= max_extra_plates { return none }
    extra += extra / 2 + 2
  }
}

// No stack of this height has fewer plates, and there's none at all if the piles fall short.
fn lower_bound(piles: [Pile], height: Int) -> Int? {
  var left = height, plates = 0
  for pile in piles {
    if left <= pile.count * pile.thickness { return plates + left.ceil_div(pile.thickness) }
    (left, plates) = (left - pile.count * pile.thickness, plates + pile.count)
  }

  if left == 0 { plates } else { none }
}

// What's been taken so far, how many plates that is, and how many came from the latest pile.
data Choice { taken: List<Pile> = [], plates: Int = 0, from_latest: Int = 0 }

// A tie goes to the choice that takes fewer from the latest pile, which is the thinnest so far.
fn Choice.beats(self, plates: Int, from_latest: Int) -> Bool {
  @plates < plates or (@plates == plates and @from_latest < from_latest)
}

// What to take from each pile to make exactly this height, if `max_plates` plates are enough.
fn search_within(piles: [Pile], height: Int, max_plates: Int) -> List<Pile>? {
  proved require height >= 0
  claim if result is some(taken) { is_taken_from(taken, piles, height) }

  // This holds the best choice for each gap that's left to fill.
  var best = Map<Int, Choice>()
  best[height] = Choice {}
  for at, pile in piles {
    invariant are_choices(best, piles[..at], height)

    var next = Map<Int, Choice>()
    for gap, choice in best {
      invariant are_choices(next, piles[..at + 1], height)

      for count in reverse 0..=min(pile.count, gap / pile.thickness) {
        (left, plates) = (gap - count * pile.thickness, choice.plates + count)

        // The later piles are thinner, so taking fewer from this one never lowers the estimate.
        still_needed = lower_bound(piles[at + 1..], left) else break
        if plates + still_needed > max_plates { break }
        if next.get(left) is some(rival) and rival.beats(plates, count) { continue }
        var taken = copy choice.taken
        if count > 0 { taken.push(Pile { ..pile, count }) }
        next[left] = Choice { taken, plates, from_latest: count }
      }
    }

    best = next
  }

  best.get(0)?.taken
}

spec fn is_taken_from(taken: [Pile], piles: [Pile], height: Int) -> Bool {
  height_of(taken) == height
    and every thickness: Int { count_in(taken, thickness) <= count_in(piles, thickness) }
}

spec fn are_choices(choices: Map<Int, Choice>, piles: [Pile], height: Int) -> Bool {
  every gap, choice in choices {
    gap >= 0 and is_taken_from(choice.taken, piles, height - gap)
  }
}
