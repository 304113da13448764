// Counts the paths that cross a row of places in a given number of steps.
part proofs/paths

import ./search { legends_wanted }

// The places from which one step reaches a certain place. `stop` is just past the last of them.
pub data Starts { first: Int, stop: Int }

// Each path stands for a legend, so counting stops once there are enough to offer.
pub const plenty = legends_wanted

pub spec fn are_ranges(starts: [Starts]) -> Bool {
  every range in starts { 0 <= range.first <= range.stop <= starts.size }
}

// A path lists the places that it visits.
pub spec fn is_path(starts: [Starts], steps: Int, path: [Int]) -> Bool {
  steps >= 0
    and path.size == steps + 1
    and path[0] == 0
    and path[steps] == starts.size - 1
    and path.all(place => 0 <= place < starts.size)
    and every at in 1..path.size {
      starts[path[at]].first <= path[at - 1] < starts[path[at]].stop
    }
}

// How many paths reach each place from the first, up to `plenty`. `none_is_missed` ties it to
// paths.
pub spec fn ways_to(starts: [Starts], steps: Int) -> [Int] {
  require are_ranges(starts)
  claim result.size == starts.size

  if steps <= 0 {
    return range_list(0, starts.size).map(place => Int(place == 0))
  }

  earlier = ways_to(starts, steps - 1)
  starts.map(range => min(earlier[..range.stop].sum() - earlier[..range.first].sum(), plenty))
}

// `starts` has an item for each place. Returns how many paths go from the first place to the last,
// or `plenty` if there are more.
pub fn count_paths(starts: [Starts], steps: Int) -> Int {
  require starts.size > 0, steps >= 0
  proved require are_ranges(starts)
  claim result == ways_to(starts, steps)[starts.size - 1]

  var ways = List.filled_by(starts.size, place => Int(place == 0))
  for done in 0..steps {
    invariant ways == ways_to(starts, done)

    before = running_totals(ways)
    ways = starts.map(range => min(before[range.stop] - before[range.first], plenty))
  }

  ways[starts.size - 1]
}

fn running_totals(numbers: [Int]) -> List<Int> {
  claim result.size == numbers.size + 1
  claim every at, total in result { total == numbers[..at].sum() }

  var totals = List.filled(numbers.size + 1, 0)
  for at, number in numbers { totals[at + 1] = totals[at] + number }

  totals
}
