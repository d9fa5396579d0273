import ./samples { at_zero, four_jacks }

fn lift(heights: List<Height>) -> Stroke? { next_stroke(four_jacks, at_zero, heights, :up) }
fn drop(heights: List<Height>) -> Stroke? { next_stroke(four_jacks, at_zero, heights, :down) }

test "the lowest jack rises until it's a tolerance short of the nearest limit" {
  expect lift([0, 0, 0, 0]) == Stroke { jack: 0, from: 0, to: 300 }
  expect lift([300, 0, 0, 0]) == Stroke { jack: 1, from: 0, to: 500 }
  expect lift([300, 500, 0, 0]) == Stroke { jack: 2, from: 0, to: 300 }
}

test "uneven movement changes the following lift" {
  expect lift([140, 0, 0, 0]) == Stroke { jack: 1, from: 0, to: 440 }
  expect lift([300, 40, -20, 0]) == Stroke { jack: 2, from: -20, to: 300 }
}

test "a lift stops at the longest stroke, and at the target" {
  expect lift([0, 340, 500, 600]) == Stroke { jack: 0, from: 0, to: 500 }
  expect lift([900, 949, 1000, 1000]) == Stroke { jack: 0, from: 900, to: 1000 }
}

test "the highest jack comes down first, and no further than zero" {
  expect drop([1000, 1020, 1000, 980]) == Stroke { jack: 1, from: 1020, to: 700 }
  expect drop([0, 0, 200, 100]) == Stroke { jack: 2, from: 200, to: 0 }
}

test "jacks within the tolerance of their goal have arrived" {
  expect lift([950, 1000, 1100, 1000]) is none
  expect lift([949, 1000, 1100, 1000]) is not none
  expect drop([50, 0, -30, 0]) is none
  expect drop([51, 0, -30, 0]) is not none
}

test "a stroke stops early, at a height that a gauge can show" {
  expect lift([137, 0, 0, 0]) == Stroke { jack: 1, from: 0, to: 430 }
  expect drop([1000, 1020, 1003, 980]) == Stroke { jack: 1, from: 1020, to: 700 }
  expect drop([1003, 1020, 1000, 980]) == Stroke { jack: 1, from: 1020, to: 710 }
}

fn drop_onto(seats: List<Height>, heights: List<Height>) -> Stroke? {
  next_stroke(four_jacks, seats, heights, :down)
}

test "a stroke stops at its seat, even one that a gauge can't show" {
  expect drop_onto([203, 0, 0, 0], [400, 300, 300, 300]) == Stroke { jack: 0, from: 400, to: 203 }
  expect drop_onto([-157, 0, 0, 0], [0, 0, 0, 0]) == Stroke { jack: 0, from: 0, to: -157 }
}

test "a jack that has arrived on a higher seat is passed over, and still limits the rest" {
  expect drop_onto([300, 0, 0, 0], [350, 51, 50, 50]) == Stroke { jack: 1, from: 51, to: 50 }
  expect drop_onto([300, 0, 0, 0], [350, 50, 50, 50]) is none
  expect drop_onto([300, 0, 0, 0], [351, 50, 50, 50]) == Stroke { jack: 0, from: 351, to: 300 }
}

// Where each jack would stop, if it were the one to move.
fn stops(heights: List<Height>, direction: Direction) -> List<Height?> {
  List.filled_by(4, jack => stroke_for(four_jacks, at_zero, heights, direction, jack)?.to)
}

test "any jack goes as far as its own limits let it, with the same rounding" {
  expect stops([137, 0, 0, 0], :up) == [300, 430, 300, 300]
  expect stops([863, 1000, 1000, 1000], :down) == [700, 570, 700, 700]
}

test "a jack has no stroke once it's a tolerance short of a limit, or has arrived" {
  expect stops([299, 0, 0, 0], :up)[0] == 300
  expect stops([Height(each(300, 350)), 0, 0, 0], :up)[0] is none
  expect stops([701, 1000, 1000, 1000], :down)[0] == 700
  expect stops([Height(each(700, 650)), 1000, 1000, 1000], :down)[0] is none
  expect stops([949, 950, 1000, 1100], :up) == [1000, none, none, none]
  expect stops([51, 50, 0, -50], :down) == [0, none, none, none]
}
