import ./samples { at_zero, four_jacks, stock_of }

fn packed_at(heights: List<Height>) -> Packing {
  empty = Packing(stock_of([(500, 4), (200, 4), (100, 2)]), 4)
  propose(four_jacks, at_zero, empty, heights, :up, none)
}

fn heights_of(packing: Packing) -> List<Int> { packing.stacks.map(stack => stack.height) }

test "a stack is only rebuilt when its gap is wider than the engineer allows" {
  packing = packed_at([520, 100, 101, 0])
  expect heights_of(packing) == [500, 0, 100, 0]
  expect heights_of(propose(four_jacks, at_zero, packing, [600, 100, 202, 0], :up, none))
    == [500, 0, 200, 0]
}

test "a stack that the deck has settled onto is left alone" {
  packing = packed_at([500, 0, 0, 0])
  expect propose(four_jacks, at_zero, packing, [480, 0, 0, 0], :up, none) == packing
}

test "plates come out before the deck goes down, and all of them at the end" {
  packing = packed_at([700, 700, 500, 500])
  stroke = Stroke { jack: 1, from: 700, to: 450 }
  before_stroke = propose(four_jacks, at_zero, packing, [700, 700, 500, 500], :down, stroke)
  expect heights_of(before_stroke) == [700, 400, 500, 500]
  expect heights_of(propose(four_jacks, at_zero, packing, [0, 0, 0, 0], :down, none))
    == [0, 0, 0, 0]
}

test "a shortage is seen before the lift that would cause it" {
  packing = packed_at([700, 700, 700, 700])
  expect shortage_now(four_jacks, packing.stacks, [700, 700, 700, 700]) is none
  expect shortage_now(four_jacks, packing.stacks, [700, 700, 801, 700])
    == Shortage { jack: 2, height: 801, reach: 700 }
  expect shortage_after(four_jacks, packing, Stroke { jack: 0, from: 700, to: 1000 }) is none
  expect shortage_after(four_jacks, packing, Stroke { jack: 0, from: 700, to: 1001 })
    == Shortage { jack: 0, height: 1001, reach: 900 }
}

test "a descent isn't warned of a gap that the plates on the truck can close" {
  packing = packed_at([500, 0, 0, 0])
  stroke = Stroke { jack: 0, from: 700, to: 500 }
  expect shortages_below(four_jacks, at_zero, packing, [700, 500, 500, 500], stroke).is_empty()
  expect shortages_below(four_jacks, at_zero, packing, [700, 500, 2700, 500], stroke)
    == [Shortage { jack: 2, height: 2700, reach: 2500 }]
}

test "a bearing is backup on the way down, and never on the way up" {
  (empty, seats) = (packed_at(at_zero), List.filled(4, Height(200)))
  heights: List<Height> = [400, 300, 301, 200]
  stroke = Stroke { jack: 0, from: 400, to: 300 }
  expect heights_of(propose(four_jacks, seats, empty, heights, :up, none)) == [400, 300, 300, 0]
  expect heights_of(propose(four_jacks, seats, empty, heights, :down, stroke)) == [0, 0, 300, 0]

  no_plates = Packing(stock_of([]), 4)
  expect shortages_below(four_jacks, seats, no_plates, heights, stroke)
    == [Shortage { jack: 2, height: 301, reach: 0 }]
}

test "a descent builds no stack whose top isn't above the seat, and leaves none under a landing" {
  (was, to, left) = each((500, 300, 300), (500, 299, 0), (200, 299, 200), (200, 200, 0))
  seats = List.filled(4, Height(200))
  stroke = Stroke { jack: 0, from: 500, to }
  proposed =
    propose(four_jacks, seats, packed_at([was, 0, 0, 0]), [500, 200, 200, 200], :down, stroke)
  expect heights_of(proposed) == [left, 0, 0, 0]
}
