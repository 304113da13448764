part of numbers

proof fn digits_join(high: [u8], low: [u8]) {
  claim value_of_digits(high + low, 10)
    == value_of_digits(high, 10) * Int(10).power(low.size) + value_of_digits(low, 10)

  if low.size > 0 { digits_join(high, low[..low.size - 1]) }
}

proof fn digits_limit(digits: [u8]) {
  require are_digits(digits)
  claim value_of_digits(digits, 10) < Int(10).power(digits.size)
}

proof fn half_starts_with_five(digits: [u8]) {
  require are_digits(digits), digits.size > 0
  claim (2 * value_of_digits(digits, 10) >= Int(10).power(digits.size)) == (digits[0] >= '5')

  digits_limit(digits[1..])
}

proof fn first_dropped_decides(digits: [u8], dropped: Int) {
  require are_digits(digits), dropped > 0

  spec kept = digits.size - dropped
  claim nearest(value_of_digits(digits, 10), Int(10).power(dropped))
    == if kept < 0 {
      0
    } else {
      value_of_digits(digits[..kept], 10) + Int(digits[kept] >= '5')
    }

  if kept < 0 {
    power_grows_with_exponent(10, digits.size, dropped - 1)
  } else {
    digits_join(digits[..kept], digits[kept..])
    digits_limit(digits[kept..])
    half_starts_with_five(digits[kept..])
  }
}

spec fn are_zeros(digits: [u8]) -> Bool {
  every digit in digits { digit == '0' }
}

proof fn zeros_are_nothing(zeros: [u8]) {
  require are_zeros(zeros)
  claim value_of_digits(zeros, 10) == 0
}

proof fn zeros_around(leading: [u8], digits: [u8], trailing: [u8]) {
  require are_zeros(leading), are_zeros(trailing)
  claim value_of_digits(leading + (digits + trailing), 10)
    == value_of_digits(digits, 10) * Int(10).power(trailing.size)

  zeros_are_nothing(leading)
  digits_join(leading, digits + trailing)
}

proof fn trimmed_value(digits: [u8]) {
  spec kept = digits.trim_chars("0")
  spec start = digits.skip(0, "0")
  claim start + kept.size <= digits.size
  claim value_of_digits(digits, 10)
    == value_of_digits(kept, 10) * Int(10).power(digits.size - start - kept.size)

  zeros_around(digits[..start], kept, digits[start + kept.size..])
}

proof fn reads_in_parts(text: [u8], is_negative: Bool, grouped: [u8], fraction: [u8]) {
  spec whole = grouped.filter(byte => byte != ',')

  require whole.size > 0,
    are_digits(fraction),
    every byte in grouped { '0' <= byte <= '9' or byte == ',' }
  require text
    == repeated_byte('-', Int(is_negative))
      + grouped
      + repeated_byte('.', Int(fraction.size > 0))
      + fraction

  claim not text.has(' ')
  claim as_read(text) is some(seen)
    and seen.count == signed(is_negative, value_of_digits(whole + fraction, 10))
    and seen.exponent == -fraction.size

  point = Int(is_negative) + grouped.size
  prove (text.find('.') else text.size) == point
}

proof fn digits_are_chars(digits: [u8]) {
  require are_digits(digits)
  claim digits.char_count() == digits.size
}

proof fn plain_parts(text: [u8]) {
  spec unsigned = text[Int(text.first() == '-')..]
  spec whole = unsigned.cut('.').0
  spec fraction = unsigned.cut('.').1 else []
  claim if as_read(text) is some(seen) {
    text.lower_ascii() == text
      and not text.has('e')
      and not text.has('+')
      and seen.count
        == signed(text.first() == '-', value_of_digits(whole.replace(",", "") + fraction, 10))
      and seen.exponent == -fraction.size
  }

  if as_read(text) is none { return }
  commas_removed(whole)
}

proof fn commas_removed(text: [u8]) {
  claim text.replace(",", "") == text.filter(byte => byte != ',')
}

// Only one Number has each value.
pub proof fn same_amount_same_number(a: Number, b: Number) {
  require a.amount().equals(b.amount())
  claim a == b

  // Neither count ends in a zero, so the exponents are the same, and then so are the digits.
  ends_in_no_zero(a)
  ends_in_no_zero(b)
  one_decimal(a.digits)
  one_decimal(b.digits)
}

proof fn ends_in_no_zero(number: Number) {
  claim number.is_zero() or number.amount().count % 10 != 0
}
