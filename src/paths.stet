// Counts the paths that cross a row of places in a given number of steps.

// The places from which one step reaches a certain place. `stop` is just past the last of them.
pub data Starts { first: Int, stop: Int }

// Counting stops here, since nothing needs to tell three paths from more.
pub const plenty = 3

// `starts` has an item for each place. Returns how many paths go from the first place to the last,
// or `plenty` if there are more.
pub fn count_paths(starts: [Starts], steps: Int) -> Int {
  require starts.size > 0, steps >= 0

  var ways = List.filled_by(starts.size, place => Int(place == 0))
  for _ in 0..steps {
    before = running_totals(ways)
    ways = starts.map(range => min(before[range.stop] - before[range.first], plenty))
  }

  ways[starts.size - 1]
}

fn running_totals(numbers: [Int]) -> List<Int> {
  var totals = List.filled(numbers.size + 1, 0)
  for at, number in numbers { totals[at + 1] = totals[at] + number }
  totals
}
