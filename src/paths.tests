// Each step goes forward one place or two.
fn stairs(height: Int) -> List<Starts> {
  List.filled_by(height + 1, place => Starts { first: max(place - 2, 0), stop: place })
}

test "paths have just the given number of steps" {
  expect [0, 1, 2, 3, 4].map(steps => count_paths(stairs(3), steps)) == [0, 0, 2, 1, 0]
  expect count_paths(stairs(0), 0) == 1
}

test "counting stops at three, however many paths there are" {
  expect count_paths(stairs(4), 3) == 3
  expect count_paths(stairs(300), 200) == 3
}
