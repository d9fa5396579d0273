import ./samples { piles_of, stock_of }

test "counted plates are stacked with the thickest at the bottom" {
  stack = Stack.from_counts(stock_of([(1, 2), (5, 1), (3, 0), (2, 1)]))
  expect stack.plates == [5, 2, 1, 1] and stack.height == 9
}

test "the difference between two stacks counts repeated plates" {
  before = Stack.from_piles(piles_of([(2, 3), (1, 1)]))
  after = Stack.from_piles(piles_of([(5, 1), (2, 1), (1, 1)]))
  expect before.plates_not_in(after) == [2, 2] and after.plates_not_in(before) == [5]
}

test "plates are sorted into one pile for each thickness" {
  expect into_piles([5, 2, 2, 5, 1, 2]) == piles_of([(5, 2), (2, 3), (1, 1)])
  expect into_piles([]).is_empty()
}
