fn piles_of(pairs: [(Positive, Size)]) -> List<Pile> {
  pairs.map(((thickness, count)) => Pile { thickness, count })
}

test "a gap is filled with the fewest plates, thickest at the bottom" {
  stack = tallest_stack(piles_of([(10, 2), (5, 2), (2, 9), (1, 9)]), 18)
  expect stack.plates == [10, 5, 2, 1] and stack.height == 18
}

test "two thin plates are chosen where one thick one would leave a gap" {
  expect tallest_stack(piles_of([(5, 4), (3, 4)]), 6).plates == [3, 3]
}

test "a stack falls short when the plates run out or don't fit" {
  expect tallest_stack(piles_of([(5, 1), (2, 0), (1, 2)]), 20).plates == [5, 1, 1]
  expect tallest_stack(piles_of([(5, 4)]), each(-3, 0, 4)).plates.is_empty()
  expect tallest_stack([], 9).plates.is_empty()
}

test "the difference between two stacks counts repeated plates" {
  before = tallest_stack(piles_of([(2, 3), (1, 1)]), 7)
  after = tallest_stack(piles_of([(5, 1), (2, 1), (1, 1)]), 8)
  expect before.plates_not_in(after) == [2, 2] and after.plates_not_in(before) == [5]
}

type Thin = Int where 1 <= it <= 12
type Few = Int where 0 <= it <= 4
type Gap = Int where 0 <= it <= 70

test "no choice of plates is taller, or as tall with fewer" (drawn: [(Thin, Few); 4], gap: Gap) {
  piles = drawn.map(((thickness, count)) => Pile { thickness, count })

  // This lists the height and the number of plates of every possible choice.
  var choices: List<(Int, Int)> = [(0, 0)]
  for pile in piles {
    var more = List<(Int, Int)>()
    for (height, plates) in choices {
      for n in 0..=pile.count { more.push((height + n * pile.thickness, plates + n)) }
    }

    choices = more
  }

  best = choices.filter(it => it.0 <= gap).min_by(it => (-it.0, it.1))
  stack = tallest_stack(piles, gap)
  expect best == some((stack.height, stack.plates.size))
}

test "plates are sorted into one pile for each thickness" {
  expect into_piles([5, 2, 2, 5, 1, 2]) == piles_of([(5, 2), (2, 3), (1, 1)])
  expect into_piles([]).is_empty()
}
