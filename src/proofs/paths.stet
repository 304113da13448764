part of paths

// Any three paths, which may be the same, are counted as often as they differ.
pub proof fn none_is_missed(starts: [Starts], steps: Int, a: [Int], b: [Int], c: [Int]) {
  require are_ranges(starts)
  require is_path(starts, steps, a), is_path(starts, steps, b), is_path(starts, steps, c)
  claim ways_to(starts, steps)[starts.size - 1] >= 1 + Int(a != b) + Int(a != c and b != c)

  counted_so_far(starts, steps, a, b, c, steps)
}

spec fn differ_by(a: [Int], b: [Int], step: Int) -> Bool {
  require step < a.size, step < b.size
  claim result == any at in 0..step + 1 { a[at] != b[at] }

  step >= 0 and (a[step] != b[step] or differ_by(a, b, step - 1))
}

// Where `a` is after some steps, it's counted, and so is any other that got there in another way.
proof fn counted_so_far(starts: [Starts], steps: Int, a: [Int], b: [Int], c: [Int], done: Int) {
  require are_ranges(starts), 0 <= done <= steps
  require is_path(starts, steps, a), is_path(starts, steps, b), is_path(starts, steps, c)
  claim ways_to(starts, done)[a[done]]
    >= 1
      + Int(a[done] == b[done] and differ_by(a, b, done))
      + Int(a[done] == c[done] and differ_by(a, c, done) and differ_by(b, c, done))
  decreases done

  if done > 0 {
    counted_so_far(starts, steps, a, b, c, done - 1)
    counted_so_far(starts, steps, b, c, c, done - 1)
    counted_so_far(starts, steps, c, c, c, done - 1)
    step_adds_up(starts, done, a[done], a[done - 1], b[done - 1], c[done - 1])
  }
}

proof fn step_adds_up(starts: [Starts], done: Int, place: Int, x: Int, y: Int, z: Int) {
  require are_ranges(starts), done > 0, 0 <= place < starts.size

  spec range = starts[place]
  claim ways_to(starts, done)[place]
    >= min(picked(ways_to(starts, done - 1), range.first, range.stop, x, y, z), plenty)

  none_is_negative(starts, done - 1)
  sum_covers(ways_to(starts, done - 1), range.first, range.stop, x, y, z)
}

// The sum of the numbers at up to three different positions, of those from `first` to `stop`.
spec fn picked(numbers: [Int], first: Int, stop: Int, x: Int, y: Int, z: Int) -> Int {
  require 0 <= first, stop <= numbers.size

  (if first <= x < stop { numbers[x] } else { 0 })
    + (if first <= y < stop and y != x { numbers[y] } else { 0 })
    + (if first <= z < stop and z != x and z != y { numbers[z] } else { 0 })
}

proof fn sum_covers(numbers: [Int], first: Int, stop: Int, x: Int, y: Int, z: Int) {
  require 0 <= first <= stop <= numbers.size, every number in numbers { number >= 0 }
  claim numbers[..stop].sum() - numbers[..first].sum() >= picked(numbers, first, stop, x, y, z)
  decreases stop

  if first < stop { sum_covers(numbers, first, stop - 1, x, y, z) }
}

proof fn none_is_negative(starts: [Starts], steps: Int) {
  require are_ranges(starts)
  claim every count in ways_to(starts, steps) { count >= 0 }

  if steps > 0 { none_is_negative(starts, steps - 1) }
}
