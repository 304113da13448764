part of numbers

proof fn digits_join(high: [u8], low: [u8]) {
  claim value_of_digits(high + low, 10)
    == value_of_digits(high, 10) * Int(10).power(low.size) + value_of_digits(low, 10)

  if low.size > 0 { digits_join(high, low[..low.size - 1]) }
}

proof fn digits_limit(digits: [u8]) {
  require are_digits(digits)
  claim value_of_digits(digits, 10) < Int(10).power(digits.size)
}

proof fn rest_decides(whole: Int, rest: Int, step: Int) {
  require whole >= 0, 0 <= rest < step
  claim nearest(whole * step + rest, step) == whole + Int(2 * rest >= step)
}

proof fn half_starts_with_five(digits: [u8]) {
  require are_digits(digits), digits.size > 0
  claim (2 * value_of_digits(digits, 10) >= Int(10).power(digits.size)) == (digits[0] >= '5')

  digits_join(digits[..1], digits[1..])
  digits_limit(digits[1..])
}

proof fn first_dropped_decides(digits: [u8], dropped: Int) {
  require are_digits(digits), dropped > 0

  spec kept = digits.size - dropped
  claim nearest(value_of_digits(digits, 10), Int(10).power(dropped))
    == if kept < 0 {
      0
    } else {
      value_of_digits(digits[..kept], 10) + Int(digits[kept] >= '5')
    }

  if kept < 0 {
    digits_limit(digits)
    power_grows_with_exponent(10, digits.size, dropped - 1)
    rest_decides(0, value_of_digits(digits, 10), Int(10).power(dropped))
  } else {
    digits_join(digits[..kept], digits[kept..])
    digits_limit(digits[kept..])
    half_starts_with_five(digits[kept..])
    rest_decides(
      value_of_digits(digits[..kept], 10),
      value_of_digits(digits[kept..], 10),
      Int(10).power(dropped),
    )
  }
}
