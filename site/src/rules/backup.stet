// Decides which stacks have to change before the next stroke, and whether the plates will do.
import ./length { Height, Positive }
import ./packing { Packing, can_build, can_build_in_order, in_use, is_tallest }
import ./plan { Plan }
import ./stack { Stack }
import ./stroke { Direction, Stroke, height_after }

// Where the deck is about to come down over this jack, if it is. Once no stroke is left, it settles
// on every seat.
fn landing(seats: [Height], jack: Size, direction: Direction, next: Stroke?) -> Int? {
  if direction == :up { return none }
  stroke = next else return seats[jack]
  if stroke.jack == jack { stroke.to } else { none }
}

// What would catch the deck with no plates under it. Going up, that's the cribbing, since the
// bearing may come out.
fn floor_under(plan: Plan, seat: Height, direction: Direction) -> Int {
  if direction == :up { -plan.clearance } else { seat }
}

// Where the gap under the deck is measured to.
pub fn backed_to(plan: Plan, stack: Stack, seat: Height, direction: Direction) -> Int {
  max(plan.top_of(stack), floor_under(plan, seat, direction))
}

// Where a stack comes up to, on the gauge. Claims use this, and the code uses `Plan.top_of`.
pub spec fn top(plan: Plan, stack: Stack) -> Int { stack.height - plan.clearance }

// The stack goes under a deck at this height. One with no plates always does.
pub spec fn fits(plan: Plan, stack: Stack, deck: Int) -> Bool {
  stack.height <= 0 or top(plan, stack) <= deck
}

// No plate stands where the deck is about to go, and none at all under a jack that's going to its
// seat.
pub spec fn is_clear(
  plan: Plan,
  seats: [Height],
  stacks: [Stack],
  direction: Direction,
  next: Stroke?,
) -> Bool {
  seats.size == stacks.size
    and (direction == :up or every jack in 0..stacks.size {
      stacks[jack].height <= 0 or match next {
        some(stroke) =>
          stroke.jack != jack or (top(plan, stacks[jack]) <= stroke.to and stroke.to > seats[jack])
        none => false
      }
    })
}

// The stack fits under the deck. On a descent, it also has no plates unless its top is above the
// seat.
pub spec fn may_build(
  plan: Plan,
  stack: Stack,
  seat: Height,
  deck: Int,
  direction: Direction,
) -> Bool {
  fits(plan, stack, deck) and (direction == :up or stack.height <= 0 or top(plan, stack) > seat)
}

// The height that a jack's stack is built for. On a descent, that's where the deck is going.
pub spec fn deck_height(
  seats: [Height],
  heights: [Height],
  direction: Direction,
  next: Stroke?,
  jack: Size,
) -> Int {
  if direction == :up { return heights[jack] }
  stroke = next else return seats[jack]
  if stroke.jack == jack { stroke.to } else { heights[jack] }
}

// The stack is near enough to the deck, or as near as the plates can get.
pub spec fn is_settled(plan: Plan, packing: Packing, jack: Size, deck: Int) -> Bool {
  deck - top(plan, packing.stacks[jack]) <= plan.max_gap
    or is_tallest(packing, jack, deck + plan.clearance, packing.stacks[jack].height)
}

// The bearing is near enough to the deck, or nearer than the plates can get.
spec fn is_left_to_bearing(
  plan: Plan,
  packing: Packing,
  jack: Size,
  seat: Height,
  deck: Int,
) -> Bool {
  deck - seat <= plan.max_gap or every plates: List<Positive> {
    not (can_build(packing, jack, plates) and seat < plates.sum() - plan.clearance <= deck)
  }
}

// The packing that the crew should build before the next stroke. A stack that's near enough to the
// deck is left alone, since every swap takes the backup away for a moment.
pub fn propose(
  plan: Plan,
  seats: [Height],
  packing: Packing,
  heights: [Height],
  direction: Direction,
  next: Stroke?,
) -> Packing {
  require heights.size == packing.stacks.size and seats.size == heights.size
  proved require every seat in seats { seat >= -plan.clearance }
  proved require if next is some(stroke) and direction == :down {
    stroke.jack < heights.size and seats[stroke.jack] <= stroke.to <= heights[stroke.jack]
  }

  claim result.stock == packing.stock and result.stacks.size == heights.size
  claim is_clear(plan, seats, result.stacks, direction, next)
  claim can_build_in_order(packing, result.stacks)

  // The crew is never asked for a stack that's too tall to go under the deck, or that's of no use.
  claim every jack in 0..heights.size {
    result.stacks[jack] == packing.stacks[jack]
      or may_build(plan, result.stacks[jack], seats[jack], heights[jack], direction)
  }

  // Apart from a stack that's in the way, a change only ever brings the packing closer to the deck.
  claim if is_clear(plan, seats, packing.stacks, direction, next) {
    every jack in 0..heights.size {
      result.stacks[jack] == packing.stacks[jack]
        or result.stacks[jack].height > packing.stacks[jack].height
    }
  }

  // Going up, nothing changes unless some gap is too wide.
  claim if direction == :up and is_backed_up(plan, packing.stacks, heights) {
    result.stacks == packing.stacks
  }

  // If nothing changes, no gap that's too wide could be made any narrower.
  claim if result.stacks == packing.stacks
      and is_clear(plan, seats, packing.stacks, direction, next) {
    every jack in 0..heights.size {
      deck = deck_height(seats, heights, direction, next, jack)
      is_settled(plan, packing, jack, deck)
        or (direction == :down and is_left_to_bearing(plan, packing, jack, seats[jack], deck))
    }
  }

  var proposed = copy packing
  for jack in 0..heights.size {
    invariant if proposed.stacks == packing.stacks
        and is_clear(plan, seats, packing.stacks, direction, next) {
      every done in 0..jack {
        deck = deck_height(seats, heights, direction, next, done)
        is_settled(plan, packing, done, deck)
          or (direction == :down and is_left_to_bearing(plan, packing, done, seats[done], deck))
      }
    }

    prove if proposed.stacks == packing.stacks { identical(proposed, packing) }
    prove proposed.stacks == proposed.stacks[..jack] + packing.stacks[jack..]
    prove every thickness, count in packing.stock {
      in_use(proposed.stacks[..jack], thickness) + in_use(packing.stacks[jack..], thickness)
        <= count
    }

    cleared_to = landing(seats, jack, direction, next)
    (floor, ceiling) = (floor_under(plan, seats[jack], direction), cleared_to else heights[jack])
    height = backed_to(plan, proposed.stacks[jack], seats[jack], direction)
    is_in_the_way = cleared_to is not none and (height > ceiling or ceiling == floor)
    is_loose = ceiling - height > plan.max_gap
    if is_in_the_way or (is_loose and reach(plan, proposed, jack, ceiling) > height) {
      proposed.restack(jack, ceiling + plan.clearance)
      if plan.top_of(proposed.stacks[jack]) <= floor { proposed.restack(jack, 0) }
    }
  }

  proposed
}

// How high the top of a jack's stack could be brought.
fn reach(plan: Plan, packing: Packing, jack: Size, ceiling: Int) -> Int {
  require jack < packing.stacks.size
  claim is_tallest(packing, jack, ceiling + plan.clearance, result + plan.clearance)

  var trial = copy packing
  trial.restack(jack, ceiling + plan.clearance)
  plan.top_of(trial.stacks[jack])
}

// With the deck at `height`, this jack's packing only comes up to `reach`, which isn't near enough.
pub data Shortage { jack: Size, height: Height, reach: Int }

// What "the plates only stack to" says is so. `reach` is the top of the tallest stack that fits,
// and neither it nor the one that stands there now is near enough.
pub spec fn is_real(shortage: Shortage, plan: Plan, packing: Packing) -> Bool {
  shortage.jack < packing.stacks.size
    and is_tallest(
      packing,
      shortage.jack,
      shortage.height + plan.clearance,
      shortage.reach + plan.clearance,
    )
    and shortage.height - shortage.reach > plan.max_gap
    and shortage.height - top(plan, packing.stacks[shortage.jack]) > plan.max_gap
}

// With the deck at `height`, the stack will do as it stands, or the plates make one that will.
pub spec fn can_back_up(plan: Plan, packing: Packing, jack: Size, height: Int) -> Bool {
  height - top(plan, packing.stacks[jack]) <= plan.max_gap or any plates: List<Positive> {
    can_build(packing, jack, plates)
      and 0 <= height - (plates.sum() - plan.clearance) <= plan.max_gap
  }
}

// The harm of a false alarm: a crew is never sent for plates when it has some that would do.
pub proof fn a_real_shortage_has_no_way_out(shortage: Shortage, plan: Plan, packing: Packing) {
  require is_real(shortage, plan, packing)
  claim not can_back_up(plan, packing, shortage.jack, shortage.height)
}

pub spec fn is_backed_up(plan: Plan, stacks: [Stack], heights: [Height]) -> Bool {
  stacks.size == heights.size
    and every jack in 0..heights.size { heights[jack] - top(plan, stacks[jack]) <= plan.max_gap }
}

// The first jack where the deck stands too far above its packing.
pub fn shortage_now(plan: Plan, stacks: [Stack], heights: [Height]) -> Shortage? {
  require heights.size == stacks.size
  claim (result is none) == is_backed_up(plan, stacks, heights)
  claim if result is some(found) {
    found.jack < heights.size
      and found.height == heights[found.jack]
      and found.reach == top(plan, stacks[found.jack])
      and found.height - found.reach > plan.max_gap
  }

  for jack, height in heights {
    packed_to = plan.top_of(stacks[jack])
    if height - packed_to > plan.max_gap { return Shortage { jack, height, reach: packed_to } }
  }

  none
}

// Each shortage is true of the deck after the stroke, and no jack that has one is left out. A jack
// that's near enough to its seat has none.
pub spec fn are_the_shortages(
  found: [Shortage],
  plan: Plan,
  seats: [Height],
  packing: Packing,
  heights: [Height],
  stroke: Stroke,
) -> Bool {
  (every shortage in found {
    is_real(shortage, plan, packing)
      and shortage.height == height_after(stroke, heights, shortage.jack)
      and shortage.height - seats[shortage.jack] > plan.max_gap
  })
    and every jack in 0..heights.size {
      can_back_up(plan, packing, jack, height_after(stroke, heights, jack))
        or height_after(stroke, heights, jack) - seats[jack] <= plan.max_gap
        or any shortage in found { shortage.jack == jack }
    }
}

// Everywhere that the packing would be loose once this stroke had brought its jack down.
pub fn shortages_below(
  plan: Plan,
  seats: [Height],
  packing: Packing,
  heights: [Height],
  stroke: Stroke,
) -> List<Shortage> {
  require heights.size == packing.stacks.size and seats.size == heights.size
  claim are_the_shortages(result, plan, seats, packing, heights, stroke)

  var found = List<Shortage>()
  for jack, height in stroke.applied_to(heights) {
    if height - seats[jack] <= plan.max_gap { continue }
    if shortage_at(plan, packing, jack, height) is some(shortage) { found.push(shortage) }
  }

  found
}

// Looks ahead, so that a jack isn't sent where the plates can't follow.
pub fn shortage_after(plan: Plan, packing: Packing, stroke: Stroke) -> Shortage? {
  shortage_at(plan, packing, stroke.jack, stroke.to)
}

// There's no shortage if the stack will do as it stands, or could be rebuilt so that it would.
fn shortage_at(plan: Plan, packing: Packing, jack: Size, height: Height) -> Shortage? {
  require jack < packing.stacks.size
  claim match result {
    some(found) => is_real(found, plan, packing) and found.jack == jack and found.height == height
    none => can_back_up(plan, packing, jack, height)
  }

  if height - plan.top_of(packing.stacks[jack]) <= plan.max_gap { return none }
  best = reach(plan, packing, jack, height)
  if height - best <= plan.max_gap { return none }
  Shortage { jack, height, reach: best }
}
