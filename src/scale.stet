// Rounds values to the figures that are printed. scale.py answers the port, with `decimal`.
// Each of its answers is checked against the number's own digits.
import ./amounts { Amount, equals_chain, magnitude, same_in_units }
import ./numbers { Number, add_zeros }
import ./reading { as_read, spells }

// The step that figures are rounded to, such as 0.1, 1 or 100.
pub type Precision = Number
  where it.is_power_of_ten(), "must be a power of ten, such as 0.1, 1 or 10"

// Figures are multiples of 10^`step`. They and the boundaries are counted in units of 10^`unit`,
// which is smaller than a step only if a required boundary has more digits than the figures.
pub data Scale { step: Int, unit: Int } where unit <= step

pub spec fn Scale.amount(self, units: Int) -> Amount { Amount { count: units, exponent: @unit } }

// A figure could have this value, since it's a whole number of steps.
pub spec fn Scale.is_on_step(self, units: Int) -> Bool { units % Int(10).power(@step - @unit) == 0 }

pub spec fn Scale.is_last_step_below(self, last: Int, boundary: Int) -> Bool {
  @is_on_step(last) and last < boundary <= last + Int(10).power(@step - @unit)
}

// No figure can fall between the last step below a boundary and the boundary itself.
pub proof fn no_step_between(scale: Scale, figure: Int, last: Int, boundary: Int) {
  require scale.is_on_step(figure), scale.is_last_step_below(last, boundary)
  claim (figure <= last) == (figure < boundary)
}

pub proof fn rounded_is_on_step(scale: Scale, figure: Int, value: Amount) {
  require scale.amount(figure).equals(value.rounded(scale.step))
  claim scale.is_on_step(figure)
}

// Each figure is the value in the same position, rounded to a step, and is none if that's missing.
pub spec fn Scale.are_figures_of(self, figures: [Int?], values: [Number?]) -> Bool {
  figures.size == values.size and every at, value in values {
    match value {
      some(known) =>
        figures[at] is some(figure) and @amount(figure).equals(known.amount().rounded(@step))
      none => figures[at] is none
    }
  }
}

pub spec fn Scale.are_exactly(self, units: [Int], numbers: [Number]) -> Bool {
  units.size == numbers.size
    and every at, number in numbers { @amount(units[at]).equals(number.amount()) }
}

spec fn Scale.can_count(self, numbers: [Number]) -> Bool {
  every number in numbers { number.is_zero() or @unit <= number.exponent }
}

pub const too_many_units = 10.pow(18)

pub port Rounding {
  // Rounds each number to a multiple of 10^`step`, with halves going away from zero, and counts
  // that in units of 10^`unit`. A count of more than 18 digits is none.
  count_units(numbers: [Text], step: Int, unit: Int) readonly within forever -> List<Int?>
}

// Python's answer had a wrong figure, or too few or too many.
pub data WrongRounding {}

// The number is too long when it's rounded to 10^`step` and counted in units of 10^`unit`.
pub data TooManyDigits { number: Number, step: Int, unit: Int }

pub fn Scale.new(precision: Precision, required: [Number]) -> Scale {
  claim result.step == precision.exponent and result.can_count(required)

  var unit = precision.exponent
  for boundary in required {
    if not boundary.is_zero() { unit = min(unit, boundary.exponent) }
  }

  Scale { step: precision.exponent, unit }
}

// Returns the figure that's printed for each value.
pub fn Scale.figures(self, values: [Number?]) -> List<Int?> {
  claim if succeeds { @are_figures_of(result, values) }

  // Python never sees a missing value, so it can't make a figure of one.
  known = @count_units(values.filter_map(value => value), @step)
  var figures = List<Int?>(), next = 0
  for at, value in values {
    // The values so far have their figures, and each known one has used up one of Python's.
    invariant @are_figures_of(figures, values[..at])
    invariant next == values[..at].filter_map(each => each).size

    if value is some(number) {
      proof keeps_its_turn(values, at)
      proof same_in_units(number.amount().rounded(@step), @unit)
      figures.push(known[next])
      next += 1
    } else {
      figures.push(none)
    }
  }

  figures
}

proof fn keeps_its_turn(values: [Number?], at: Int) {
  require 0 <= at < values.size, values[at] is not none
  claim identical(
    values.filter_map(value => value).get(values[..at].filter_map(value => value).size),
    values[at],
  )

  if at < values.size - 1 { keeps_its_turn(values[..values.size - 1], at) }
}

// Counts boundaries that this scale was made for, with no rounding.
pub fn Scale.exactly(self, boundaries: [Number]) -> List<Int> {
  proved require @can_count(boundaries)
  claim if succeeds { @are_exactly(result, boundaries) }

  @count_units(boundaries, @unit)
}

spec fn Scale.units_in(self, number: Number, step: Int) -> Int {
  number.amount().rounded(step).in_units(@unit)
}

fn Scale.count_units(self, numbers: [Number], step: Int) -> List<Int> {
  require @unit <= step
  claim if succeeds {
    result.size == numbers.size
      and every at, number in numbers { result[at] == @units_in(number, step) }
  }

  claim if fails TooManyDigits(long) { magnitude(@units_in(long.number, step)) >= too_many_units }

  :ok(counts) = Rounding.count_units(numbers.map(number => number.scientific()), step, @unit)
    else fail NoAnswer {}
  if counts.size != numbers.size { fail WrongRounding {} }

  var units = List<Int>()
  for at, number in numbers {
    if not @is_right_count(counts[at], number, step) { fail WrongRounding {} }
    units.push(counts[at] else fail TooManyDigits { number, step, unit: @unit })
  }

  units
}

fn Scale.is_right_count(self, answer: Int?, number: Number, step: Int) -> Bool {
  require @unit <= step
  spec exact = @units_in(number, step)
  claim result
    == if magnitude(exact) < too_many_units {
      answer is some(count) and count == exact
    } else {
      answer is none
    }

  if number.steps(step) is some(steps)
      and add_zeros(steps, step - @unit) is some(units)
      and -too_many_units < units < too_many_units {
    answer == units
  } else {
    answer is none
  }
}

// Returns the highest figure that could be printed below a boundary, which needn't be on a step.
pub fn Scale.figure_below(self, boundary: Int) -> Int {
  claim @is_last_step_below(result, boundary)

  units_per_step = 10.pow(@step - @unit)  // This fits if any figure isn't zero.
  (boundary - 1).floor_div(units_per_step) * units_per_step
}

pub fn Scale.number(self, units: Int) -> Number { Number.of_units(units, @unit) }

// How many decimal places a figure is printed with.
pub fn Scale.figure_places(self) -> Int { max(-@step, 0) }

pub fn Scale.figure_text(self, figure: Int) -> Text {
  claim spells(result, @amount(figure))

  number = @number(figure)
  text = number.with_places(@figure_places())
  prove spells(text, @amount(figure)) by {
    if as_read(text) is some(seen) { equals_chain(seen, number.amount(), @amount(figure)) }
  }

  text
}
