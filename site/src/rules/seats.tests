import ./samples { four_jacks }

fn faults(seats: List<Height>) -> List<Fault> {
  faults_in(Plan { ..four_jacks, clearance: 200 }, seats, [1000, 1000, 990, 1000])
}

test "a seat may be as low as the cribbing, and as high as its reading and the tolerance" {
  expect faults([-200, 0, 0, 0]).is_empty() and faults([1050, 1050, 1040, 1050]).is_empty()
  expect faults([0, -201, 0, 0]) == [Fault.below_cribbing(1)]
  expect faults([1050, 1050, 1041, 1050]) == [Fault.above_deck(2)]
}

test "two seats may be as far apart as their own limit less the tolerance" {
  (seats, high, low, limit) = each(
    ([0, 300, 0, 100], 1, 0, 300),
    ([0, 100, 500, 300], 2, 0, 500),
    ([600, 400, 200, 0], 0, 3, 600),
  )
  var wider = seats.map(seat => Height(seat))
  expect faults(wider).is_empty()
  wider[high] += 1
  expect faults(wider) == [Fault.too_far_apart(Spread { high, low, difference: limit + 1 })]
}
