// Where the crew's plates are: in a stack beside some jack, or on the truck.
import json { Json }
import ./length { Positive }
import ./stack { Pile, Stack, copies_in, count_in, into_piles, thickest_first }
import ./stack_search/tallest { tallest_stack }

// How many plates of this thickness are in all the stacks together.
pub spec fn in_use(stacks: [Stack], thickness: Int) -> Int {
  stacks.sum(stack => copies_in(stack.plates, thickness))
}

fn count_in_use(stacks: [Stack], thickness: Int) -> Int {
  claim result == in_use(stacks, thickness)

  stacks.sum(stack => stack.count_of(thickness))
}

// `stock` has the number of plates of each thickness that are on hand, whether in use or not.
pub type Packing { pub readonly stock: Map<Positive, Size>, pub readonly stacks: List<Stack> }
  // The stacks use only plates on hand, and no plate is in two places.
  claim every stack in @stacks {
    every plate in stack.plates { @stock.has(plate) }
  }
  // allow(slow-guard): a truck carries a few sizes of plate.
  claim every thickness, count in @stock { in_use(@stacks, thickness) <= count }

pub Packing is Json

pub fn Packing.new(take stock: Map<Positive, Size>, jack_count: Size) -> Packing {
  claim result.stock == stock and result.stacks.size == jack_count
  claim every stack in result.stacks { stack.plates.is_empty() }

  Packing { stock, stacks: List.filled(jack_count, Stack.empty()) }
}

// How many plates of this thickness are on hand and in no stack.
pub spec fn spare(packing: Packing, thickness: Int) -> Int {
  (packing.stock.get(thickness) else 0) - in_use(packing.stacks, thickness)
}

// The crew has these plates for this jack, between its own stack and the truck.
pub spec fn can_build(packing: Packing, jack: Size, plates: [Positive]) -> Bool {
  every thickness: Int {
    copies_in(plates, thickness)
      <= spare(packing, thickness) + copies_in(packing.stacks[jack].plates, thickness)
  }
}

// Some stack of those plates is `height` tall, and no taller one fits under the ceiling.
pub spec fn is_tallest(packing: Packing, jack: Size, ceiling: Int, height: Int) -> Bool {
  height <= max(0, ceiling)
    and (any plates: List<Positive> { can_build(packing, jack, plates) and plates.sum() == height })
    and every plates: List<Positive> {
      if can_build(packing, jack, plates) and plates.sum() <= ceiling { plates.sum() <= height }
    }
}

// A crew that rebuilds the stacks one at a time, from the first, never needs a plate that's still
// under a later jack.
pub spec fn can_build_in_order(now: Packing, stacks: [Stack]) -> Bool {
  stacks.size == now.stacks.size and every done in 0..stacks.size {
    every thickness, count in now.stock {
      in_use(stacks[..done], thickness) + in_use(now.stacks[done..], thickness) <= count
    }
  }
}

// The plates that aren't in any stack, thickest first.
pub fn Packing.on_truck(self) -> List<Pile> {
  claim every thickness: Int { count_in(result, thickness) == spare(self, thickness) }

  free_plates(@stock, @stacks)
}

fn free_plates(stock: Map<Positive, Size>, stacks: [Stack]) -> List<Pile> {
  proved require every thickness, count in stock { in_use(stacks, thickness) <= count }
  proved require every stack in stacks {
    every plate in stack.plates { stock.has(plate) }
  }

  claim every thickness: Int {
    count_in(result, thickness) == (stock.get(thickness) else 0) - in_use(stacks, thickness)
  }

  var piles = List<Pile>()
  for thickness, count in stock {
    piles.push(Pile { thickness, count: count - count_in_use(stacks, thickness) })
  }

  thickest_first(piles)
}

// Rebuilds one jack's stack as tall as will fit, from its own plates and those on the truck.
pub fn Packing.restack(edit self, jack: Size, ceiling: Int) {
  require jack < @stacks.size
  claim identical(@stock, old @stock) and @stacks.size == old @stacks.size
  claim can_build(old self, jack, @stacks[jack].plates)
  claim is_tallest(old self, jack, ceiling, @stacks[jack].height)
  claim every other in 0..@stacks.size { other == jack or @stacks[other] == (old @stacks)[other] }

  @stacks[jack] = Stack.empty()
  @stacks[jack] = tallest_stack(free_plates(@stock, @stacks), ceiling)
}

// A size that this stack has too many of, and how many the jack's own stack and the truck have.
pub fn Packing.too_few_for(self, jack: Size, stack: Stack) -> Pile? {
  require jack < @stacks.size
  claim (result is none) == can_build(self, jack, stack.plates)
  claim if result is some(pile) {
    pile.count == spare(self, pile.thickness) + copies_in(@stacks[jack].plates, pile.thickness)
      and pile.count < copies_in(stack.plates, pile.thickness)
  }

  for pile in into_piles(stack.plates) {
    thickness = pile.thickness
    on_truck = (@stock.get(thickness) else 0) - count_in_use(@stacks, thickness)
    count = on_truck + @stacks[jack].count_of(thickness)
    if count < stack.count_of(thickness) { return Pile { thickness, count } }
  }

  none
}

// The plates that the old stack had, and the new one hasn't, go back on the truck.
pub fn Packing.restate(edit self, jack: Size, take stack: Stack) {
  proved require jack < @stacks.size and can_build(self, jack, stack.plates)
  claim identical(@stock, old @stock) and @stacks == (old @stacks).with_item_at(jack, stack)

  @stacks[jack] = stack
}

// Corrects the count of what's on the truck, which has none of a size that wasn't counted. The
// plates under the deck stay on hand.
pub fn Packing.recount(edit self, counted: Map<Positive, Size>) {
  claim @stacks == old @stacks
  claim every thickness: Int { spare(self, thickness) == (counted.get(thickness) else 0) }

  sizes = @stock.keys() + counted.keys()
  for at, thickness in sizes {
    invariant every size, _ in @stock { sizes.has(size) }
    invariant every size in sizes[..at] {
      @stock.get(size) == in_use(@stacks, size) + (counted.get(size) else 0)
    }

    @stock[thickness] = count_in_use(@stacks, thickness) + (counted.get(thickness) else 0)
  }

  prove every size: Positive {
    sizes.has(size)
      or (not counted.has(size) and not @stock.has(size) and in_use(@stacks, size) == 0)
  }
}
