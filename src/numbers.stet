// Reads and prints decimal numbers exactly. No float is used, since 2.675 has to round as 2.675.
part proofs/numbers

import ./amounts { Amount, magnitude, nearest }
import ./reading { are_digits, as_read, signed, spells }

// The number `digits` × 10^`exponent`. `digits` has no zero at either end, and is empty for zero,
// so numbers are equal however they were written.
pub type Number {
  pub readonly is_negative: Bool,
  pub readonly digits: Text,
  pub readonly exponent: Int,
}
  claim are_digits(@digits) and @digits.bytes.first() != '0' and @digits.bytes.last() != '0'
  claim if @digits.is_empty() { not @is_negative and @exponent == 0 }

pub spec fn Number.amount(self) -> Amount {
  Amount { count: signed(@is_negative, value_of_digits(@digits, 10)), exponent: @exponent }
}

fn Number.new(is_negative: Bool, digits: Str, exponent: Int) -> Number {
  proved require are_digits(digits)
  claim result.amount()
    .equals(Amount { count: signed(is_negative, value_of_digits(digits, 10)), exponent })
  claim result.is_zero() or result.exponent >= exponent

  significant = digits.trim_chars("0")
  proof trimmed_value(digits)
  if significant.is_empty() {
    return Number { is_negative: false, digits: "", exponent: 0 }
  }

  trailing_zeros = digits.size - digits.skip(0, "0") - significant.size
  Number { is_negative, digits: significant, exponent: exponent + trailing_zeros }
}

// Returns `units` × 10^`exponent`.
pub fn Number.of_units(units: Int, exponent: Int) -> Number {
  claim result.amount().equals(Amount { count: units, exponent })

  Number(units < 0, "{units}".trim_prefix("-"), exponent)
}

// An exponent has at most three digits, as in any float that a spreadsheet exports.
type Exponent = Int where -999 <= it <= 999

// Any other comma may be a decimal comma, as in 12,5 or 0,125, and mustn't be dropped.
fn is_in_thousands(whole: Str) -> Bool {
  groups = whole.split(',').list()
  1 <= groups[0].size <= 3
    and not whole.starts_with("0")
    and groups[1..].all(group => group.size == 3)
}

pub fn Number.is_zero(self) -> Bool { @digits.is_empty() }
pub fn Number.is_power_of_ten(self) -> Bool { @digits == "1" and not @is_negative }

pub fn Number.is_below(self, other: Number) -> Bool {
  if @is_negative != other.is_negative { return @is_negative }
  if @is_negative { other.is_nearer_zero(self) } else { @is_nearer_zero(other) }
}

pub fn Number.is_nearer_zero(self, other: Number) -> Bool {
  if @is_zero() or other.is_zero() { return not other.is_zero() }
  (@digits.size + @exponent, @digits[..]) < (other.digits.size + other.exponent, other.digits[..])
}

// Leaves off the digits after the point.
pub fn Number.whole_part(self) -> Number {
  if @exponent >= 0 { return self }
  Number(@is_negative, @digits[..max(@digits.size + @exponent, 0)], 0)
}

// Rounds to a multiple of 10^`step`, and returns how many steps that is, if an Int can hold it.
pub fn Number.steps(self, step: Int) -> Int? {
  spec exact = @amount().rounded(step).count
  claim if result is some(steps) { steps == exact } else { magnitude(exact) > Int.max_value() }

  dropped = step - @exponent
  steps = try if dropped > 0 {
    drop_digits(@digits, dropped)
  } else {
    add_zeros(try count_in(@digits), -dropped)
  }

  if @is_negative { -steps } else { steps }
}

fn count_in(digits: [u8]) -> Int? {
  proved require are_digits(digits)
  spec exact = value_of_digits(digits, 10)
  claim if result is some(count) { count == exact } else { exact > Int.max_value() }

  if digits.is_empty() { 0 } else { digits.parse_digits(10) }
}

// The first digit that's dropped decides the rounding, however many follow it.
fn drop_digits(digits: [u8], dropped: Int) -> Int? {
  proved require are_digits(digits), dropped > 0
  spec exact = nearest(value_of_digits(digits, 10), Int(10).power(dropped))
  claim if result is some(count) { count == exact } else { exact > Int.max_value() }

  proof first_dropped_decides(digits, dropped)
  kept = digits.size - dropped
  if kept < 0 { return 0 }
  (try count_in(digits[..kept])).checked_add(Int(digits[kept] >= '5'))
}

// Returns `count` × 10^`zeros`, if an Int can hold it.
pub fn add_zeros(count: Int, zeros: Int) -> Int? {
  require zeros >= 0
  spec exact = count * Int(10).power(zeros)
  claim if result is some(product) { product == exact } else { magnitude(exact) > Int.max_value() }

  if count == 0 { 0 } else { count.checked_mul(try 10.checked_pow(zeros)) }
}

// Prints every digit, with commas between the thousands and at least `min_places` decimal places.
pub fn Number.with_places(self, min_places: Int) -> Text {
  claim spells(result, @amount())
  claim as_read(result) is some(seen) and -seen.exponent == max(max(min_places, -@exponent), 0)

  places = max(max(min_places, -@exponent), 0)
  digits = padded(@digits, @exponent + places, places + 1)
  point = digits.size - places
  numeral(@is_negative, digits[..point], digits[point..])
}

// Adds `zeros` zeros at the end, and then enough at the start to make `width` digits.
fn padded(digits: Str, zeros: Int, width: Int) -> Text {
  proved require are_digits(digits), zeros >= 0
  claim are_digits(result) and result.size == max(digits.size + zeros, width)
  claim value_of_digits(result, 10) == value_of_digits(digits, 10) * Int(10).power(zeros)
  claim if result.size > width and digits.size > 0 { result[0] == digits[0] }

  longer = digits + "0".repeat(zeros)
  proof digits_are_chars(longer)
  proof zeros_around(repeated_byte('0', width - longer.size), digits, repeated_byte('0', zeros))
  longer.pad_start(width, '0')
}

fn numeral(is_negative: Bool, whole: Str, fraction: Str) -> Text {
  proved require are_digits(whole), are_digits(fraction)
  proved require whole.size == 1 or whole.size > 1 and whole[0] != '0'
  claim not result.has(' ')
  claim as_read(result) is some(seen)
    and seen.count == signed(is_negative, value_of_digits(whole.bytes + fraction.bytes, 10))
    and seen.exponent == -fraction.size

  sign = if is_negative { "-" } else { "" }
  grouped = whole.with_commas()
  proof decimal_without_commas(value_of_digits(whole, 10))
  text = if fraction.is_empty() { "{sign}{grouped}" } else { "{sign}{grouped}.{fraction}" }
  proof reads_in_parts(text, is_negative, grouped, fraction)
  text
}

// Writes the number for another program to read, as in -118743e-2.
pub fn Number.scientific(self) -> Text {
  "{@sign()}{if @is_zero() { "0" } else { @digits }}e{@exponent}"
}

fn Number.sign(self) -> Str {
  if @is_negative { "-" } else { "" }
}

pub Number is Equal

pub Number is Shown {
  fn text(self) -> Text { @with_places(0) }
}

pub Number is FromText {
  misfit = "must be a number, such as 1187.43"

  // Reads a number such as 950, -0.5, 1,187.43 or 1.2e-05.
  fn read(text: Str) -> Number? {
    // One with no plus sign, exponent or bare point (as in -.5) is read as a reader would.
    claim if result is some(number) and as_read(text) is some(seen) {
      number.amount().equals(seen) and number.exponent >= seen.exponent
    }

    proof plain_parts(text)
    lower = text.lower_ascii()
    (signed, exponent_text) = lower.cut('e')
    exponent = try Exponent.of(try (exponent_text else "0").to_int())
    unsigned = signed.strip_prefix("-") else signed.trim_prefix("+")
    (whole, after_point) = unsigned.cut('.')
    fraction = after_point else ""
    if whole.has(',') and not is_in_thousands(whole) { return none }

    digits = whole.replace(",", "") + fraction
    if digits.is_empty() or not digits.bytes.all(byte => byte.is_digit()) { return none }
    Number(signed.starts_with("-"), digits, exponent - fraction.size)
  }
}
