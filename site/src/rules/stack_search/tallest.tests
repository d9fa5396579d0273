import random
import ../length { max_ticks }
import ../samples { piles_of }

test "a gap is filled with the fewest plates, thickest at the bottom" {
  stack = tallest_stack(piles_of([(10, 2), (5, 2), (2, 9), (1, 9)]), 18)
  expect stack.plates == [10, 5, 2, 1] and stack.height == 18
}

test "two thin plates are chosen where one thick one would leave a gap" {
  expect tallest_stack(piles_of([(5, 4), (3, 4)]), 6).plates == [3, 3]
}

test "a stack falls short when the plates run out or don't fit" {
  expect tallest_stack(piles_of([(5, 1), (2, 0), (1, 2)]), 20).plates == [5, 1, 1]
  expect tallest_stack(piles_of([(5, 4)]), each(-3, 0, 4)).plates.is_empty()
  expect tallest_stack([], 9).plates.is_empty()
}

type Thin = Int where 1 <= it <= 12
type Few = Int where 0 <= it <= 4
type Gap = Int where 0 <= it <= 70

test "no choice of plates is taller, or as tall with fewer" (drawn: [(Thin, Few); 4], gap: Gap) {
  piles = drawn.map(((thickness, count)) => Pile { thickness, count })

  // This lists the height and the number of plates of every possible choice.
  var choices: List<(Int, Int)> = [(0, 0)]
  for pile in piles {
    var more = List<(Int, Int)>()
    for (height, plates) in choices {
      for n in 0..=pile.count { more.push((height + n * pile.thickness, plates + n)) }
    }

    choices = more
  }

  best = choices.filter(it => it.0 <= gap).min_by(it => (-it.0, it.1))
  stack = tallest_stack(piles, gap)
  expect best == some((stack.height, stack.plates.size))
}

// This keeps the best stack of every height, a plate at a time. Of stacks that tie, it keeps the
// one that it made first. That decides which plates are left for other jacks, and so a job's
// verdict.
fn plain_stack(piles: [Pile], ceiling: Int) -> List<Positive> {
  var best = Map<Int, List<Positive>>()
  best[0] = []
  for pile in piles {
    var growing = best.values()
    for _ in 0..pile.count {
      growing = growing.map(plates => plates + [pile.thickness]).filter(plates => {
        rival = best.get(plates.sum())?.size else Int.max_value()
        plates.sum() <= ceiling and plates.size < rival
      })

      for plates in growing { best[plates.sum()] = plates }
    }
  }

  best.values().max_by(plates => plates.sum()) else []
}

test "each stack has the very plates that a plain search of every height picks" (seed: u16) {
  var dice = random.new(seed)
  (thickest, most) = ([6, 30, 200][dice.below(3)], [2, 6, 60][dice.below(3)])
  drawn = List.filled_by(1 + dice.below(6), _ => {
    Pile { thickness: 1 + dice.below(1 + dice.below(thickest)), count: dice.below(most + 1) }
  })

  piles = drawn.sorted_by(pile => -pile.thickness)
  ceiling = dice.below(min(600, thickest * most * 2))
  expect tallest_stack(piles, ceiling).plates == plain_stack(piles, ceiling)
}

// In ticks of an inch, from 1/32 down to 0.001.
const shims: List<Positive> = [250, 200, 160, 125, 80, 40, 24, 16, 8]

// A rehearsal builds some thousands of stacks, and the time limit is what this checks.
test "whatever shims the truck has, a job's tall stacks are found quickly" {
  set_time_limit(30s)
  var dice = random.new(each(1..=12))
  var piles = piles_of([(8000, 12), (4000, 4), (2000, 4), (1000, 4), (500, 4)])
  for thickness in shims {
    piles.push(Pile { thickness, count: [0, 0, 5, 40, 500, 9999][dice.below(6)] })
  }

  for _ in 0..3000 {
    ceiling = dice.below(max_ticks + 1)
    expect ceiling - 500 < tallest_stack(piles, ceiling).height <= ceiling
  }
}
