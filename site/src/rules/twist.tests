import ./plan { Layout }
import ./samples { four_jacks }

test "jacks are named by support and girder" {
  layout = Layout { supports: 3, girders: 2 }
  expect [0, 1, 2, 5].map(jack => layout.jack_name(jack)) == ["A1", "A2", "B1", "C2"]
  expect [0, 1, 2].map(at => layout.support_name(at)) == ["Abutment A", "Pier B", "Abutment C"]
}

test "a difference may equal its limit, but not pass it" {
  expect excesses(four_jacks, [350, 0, 0, 0]).is_empty()
  expect excesses(four_jacks, [351, 0, 0, 0]) == [Spread { high: 0, low: 1, difference: 351 }]
  expect excesses(four_jacks, [0, 10, 551, 560]) == [Spread { high: 2, low: 0, difference: 551 }]
  expect excesses(four_jacks, [0, 300, 400, 651]) == [Spread { high: 3, low: 0, difference: 651 }]
}

test "the widest pair is found for each relation" {
  heights: List<Height> = [0, 300, 400, 620]
  expect widest(four_jacks, heights, :across) == Spread { high: 1, low: 0, difference: 300 }
  expect widest(four_jacks, heights, :along) == Spread { high: 2, low: 0, difference: 400 }
  expect widest(four_jacks, heights, :diagonal) == Spread { high: 3, low: 0, difference: 620 }
}
