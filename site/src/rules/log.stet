// What a job writes down as it goes.
import ./length { Height }
import ./stack { Pile, Stack, copies_in, count_in, into_piles }
import ./stroke { Direction, Stroke }
import ./twist { Spread }

// A reason to halt. A deck can't be lower than its plates or its bearings, so a gauge that says so
// has been knocked or runs backward, or else the cribbing has sunk. `packed_to` is the stack's top.
pub type Breach =
  | too_far_apart(Spread)
  | below_packing(jack: Size, packed_to: Int)
  | below_zero(jack: Size)
  // This is for a seat other than zero.
  | below_seat(jack: Size, seat: Height)

pub fn Breach.jacks(self) -> List<Size> {
  match self {
    :too_far_apart(spread) => [spread.high, spread.low]
    :below_packing(jack, _) | :below_zero(jack) | :below_seat(jack, _) => [jack]
  }
}

// `stroke` is the one that the crew had been told to make, if there was one.
pub data Reading { stroke: Stroke?, heights: List<Height>, breaches: List<Breach> }

pub data Restack { jack: Size, before: Stack, after: Stack }

// What the crew is told to do with its hands.
pub data Swap { take_out: List<Pile>, put_in: List<Pile> }

pub fn Restack.swap(self) -> Swap {
  claim every thickness: Int {
    (out, into) = (count_in(result.take_out, thickness), count_in(result.put_in, thickness))
    (had, needs) = (copies_in(@before.plates, thickness), copies_in(@after.plates, thickness))

    // It leaves just the new stack's plates, takes out none that isn't there, and moves none in
    // vain.
    had - out + into == needs and out <= had and (out == 0 or into == 0)
  }

  Swap {
    take_out: into_piles(@before.plates_not_in(@after)),
    put_in: into_piles(@after.plates_not_in(@before)),
  }
}

pub data Release { by: Text, reason: Text }

pub type Event =
  | started(List<Pile>)
  | gauges_read(Reading)
  | packed(List<Restack>)
  | released(Release)
  | turned(Direction)
  | recounted(List<Pile>)
  | restated(Restack)
  | seats_set(List<Height>)
  | picked(jack: Size, in_place_of: Size)
  // An earlier version of the page had let the latest readings pass.
  | halted_on_opening(List<Breach>)

pub data Entry { at: Moment, event: Event }

// The changes name each stack that differs, once and in order, as it was and as it will be.
pub spec fn are_the_changes(changes: [Restack], before: [Stack], after: [Stack]) -> Bool {
  before.size == after.size
    and (every change in changes {
      change.jack < before.size
        and change.before == before[change.jack]
        and change.after == after[change.jack]
        and change.before != change.after
    })
    and (every jack in 0..before.size {
      before[jack] == after[jack] or any change in changes { change.jack == jack }
    })
    and every at in 1..changes.size { changes[at - 1].jack < changes[at].jack }
}

// The stacks that differ, in the order that the crew should rebuild them.
pub fn restacks(before: [Stack], after: [Stack]) -> List<Restack> {
  require before.size == after.size
  claim are_the_changes(result, before, after)

  var found = List<Restack>()
  for jack, stack in before {
    if stack != after[jack] {
      found.push(Restack { jack, before: stack, after: after[jack] })
    }
  }

  found
}
