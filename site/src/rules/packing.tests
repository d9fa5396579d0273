import ./samples { stock_of }

fn truck_of(packing: Packing) -> List<(Int, Int)> {
  packing.on_truck().map(pile => (pile.thickness, pile.count))
}

test "a plate under one jack isn't offered to another" {
  var packing = Packing(stock_of([(1, 3), (5, 1)]), 2)
  packing.restack(0, 6)
  packing.restack(1, 6)
  expect packing.stacks[0].plates == [5, 1] and packing.stacks[1].plates == [1, 1]
  expect truck_of(packing) == [(5, 0), (1, 0)]
}

test "a jack reuses its own plates, and the rest go back on the truck" {
  var packing = Packing(stock_of([(5, 1), (2, 2)]), 2)
  packing.restack(0, 4)
  packing.restack(0, 7)
  expect packing.stacks[0].plates == [5, 2]
  expect truck_of(packing) == [(5, 0), (2, 1)]
}

test "a recount changes the truck and leaves the stacks" {
  var packing = Packing(stock_of([(5, 3)]), 2)
  packing.restack(0, 10)
  packing.recount(each(stock_of([(5, 0), (8, 4)]), stock_of([(8, 4)])))
  expect packing.stacks[0].plates == [5, 5]
  expect truck_of(packing) == [(8, 4), (5, 0)]
}
