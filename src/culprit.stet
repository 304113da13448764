// Finds what the editor has to change when a number passes the limit of 18 digits.
import ./numbers { Number }
import ./scale { Precision, Scale, TooManyDigits, too_many_units }
import ./typed { TypedNumber, as_printed }

pub type Culprit = long_number(number: TypedNumber, unit: Number) | fine_boundary(TypedNumber)

// Blames the finest required boundary if the number would fit without their decimal places.
pub fn find_culprit(long: TooManyDigits, precision: Precision, required: [TypedNumber]) -> Culprit {
  without_places = Scale(precision, required.map(typed => typed.number.whole_part()))
  if not would_fit(long, without_places.unit) {
    number = as_printed(required, long.number, min_places: 0)
    return :long_number(number, Number.of_units(1, long.unit))
  }

  finest = required.first_where(typed => typed.number.exponent == long.unit)
    else panic("only a required boundary makes the unit smaller")
  :fine_boundary(as_printed(required, finest.number, min_places: 0))
}

fn would_fit(long: TooManyDigits, unit: Int) -> Bool {
  limit = Number.of_units(too_many_units, unit)
  if long.number.exponent >= long.step { return long.number.is_nearer_zero(limit) }
  long.number.steps(long.step) is some(steps)
    and Number.of_units(steps, long.step).is_nearer_zero(limit)
}
