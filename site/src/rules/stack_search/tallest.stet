// Finds the best stack to fill a gap. That takes two searches, and each has a file in this folder.
//
// - `best_height` finds how high the plates can get under a ceiling, but not with which plates.
// - `stack_of_height` finds the fewest plates that make one exact height.
//
// The first is slow when there are shims. So the second is tried alone to begin with, in case the
// plates fill the gap exactly.
import ../length { Positive }
import ../stack { Pile, Stack, copies_in, count_in, thickest_first }
import ./exact_height { stack_of_height }
import ./reachable_height { best_height, rounded_down }

// How many extra plates a first search allows. This only changes how long a search takes.
const short_search = 15

// The tallest stack that fits under `ceiling`, made of as few plates as will do, with the thickest
// at the bottom. Taking the thickest plate first isn't enough: it would fill a gap of 6 with a 5,
// and miss two 3s.
pub fn tallest_stack(piles: [Pile], ceiling: Int) -> Stack {
  claim result.height <= max(0, ceiling)
  claim every thickness: Int {
    copies_in(result.plates, thickness) <= count_in(piles, thickness)
  }

  // No choice of those plates comes closer to the ceiling.
  claim every rival: List<Positive> {
    if rival.sum() <= ceiling
        and every thickness: Int { copies_in(rival, thickness) <= count_in(piles, thickness) } {
      rival.sum() <= result.height
    }
  }

  if ceiling <= 0 { return Stack.empty() }
  sorted = thickest_first(piles)
  room = rounded_down(sorted, ceiling)

  // Shims make a great many heights, which are slow to list. But they usually fill the gap exactly,
  // and a short search shows that.
  if stack_of_height(sorted, room, short_search) is some(stack) { return stack }

  height = best_height(sorted, room)
  every_plate = sorted.sum(pile => pile.count)
  stack_of_height(sorted, height, every_plate) else panic("the plates make that height")
}
