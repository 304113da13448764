// Rounds values to the figures that are printed. scale.py answers the port, with `decimal`.
import ./numbers { Number }

// The step that figures are rounded to, such as 0.1, 1 or 100.
pub type Precision = Number
  where it.is_power_of_ten(), "must be a power of ten, such as 0.1, 1 or 10"

// Figures are multiples of 10^`step`. They and the boundaries are counted in units of 10^`unit`,
// which is smaller than a step only if a required boundary has more digits than the figures.
pub data Scale { step: Int, unit: Int }

pub port Rounding {
  // Rounds each number to a multiple of 10^`step`, with halves going away from zero, and counts
  // that in units of 10^`unit`. A count of more than 18 digits is none.
  count_units(numbers: [Text], step: Int, unit: Int) readonly within forever -> List<Int?>
}

pub data TooManyDigits { number: Number, unit: Number }

pub TooManyDigits is Shown {
  fn text(self) -> Text {
    "{@number} has more than 18 digits when it's counted in steps of {@unit}"
  }
}

pub fn Scale.new(precision: Precision, required: [Number]) -> Scale {
  var unit = precision.exponent
  for boundary in required {
    if not boundary.is_zero() { unit = min(unit, boundary.exponent) }
  }

  Scale { step: precision.exponent, unit }
}

// Returns the figure that's printed for each value.
pub fn Scale.figures(self, values: [Number?]) -> List<Int?> {
  claim if succeeds {
    result.size == values.size
      and every at, value in values { (value is none) == (result[at] is none) }
  }

  // Python never sees a missing value, so it can't make a figure of one.
  known = @count_units(values.filter_map(value => value), @step)
  var figures = List<Int?>(), next = 0
  for value in values {
    if value is none {
      figures.push(none)
    } else {
      figures.push(known[next])
      next += 1
    }
  }

  figures
}

// Counts boundaries that this scale was made for, with no rounding.
pub fn Scale.exactly(self, boundaries: [Number]) -> List<Int> { @count_units(boundaries, @unit) }

fn Scale.count_units(self, numbers: [Number], step: Int) -> List<Int> {
  :ok(counts) = Rounding.count_units(numbers.map(number => number.scientific()), step, @unit)
    else fail NoAnswer {}

  var units = List<Int>()
  for at, number in numbers {
    units.push(counts[at] else fail TooManyDigits { number, unit: Number.of_units(1, @unit) })
  }

  units
}

pub fn Scale.number(self, units: Int) -> Number { Number.of_units(units, @unit) }

pub fn Scale.figure_text(self, figure: Int) -> Text { @number(figure).with_places(-@step) }
