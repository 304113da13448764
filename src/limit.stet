// Reads a limit on a band's regions, and turns it into a count. A limit may have any number of
// digits, and a share is worked out exactly.
part proofs/limit

import big { Integer, Nat }
import ./amounts { Amount }
import ./legend { SizeRange }
import ./numbers { Number }
import ./reading { as_read }

// A number of regions, or a percentage of those that have a value.
pub type Limit { number: Number, is_share: Bool }
  claim not @number.is_negative and not @number.digits.is_empty()

// The limit in regions, with no rounding, if `known` of them have a value.
spec fn Limit.exactly(self, known: Int) -> Amount {
  typed = @number.amount()
  if @is_share {
    Amount { count: typed.count * known, exponent: typed.exponent - 2 }
  } else {
    typed
  }
}

pub spec fn Limit.is_more_than(self, size: Int, known: Int) -> Bool {
  Amount { count: size, exponent: 0 }.is_below(@exactly(known))
}

pub spec fn Limit.is_less_than(self, size: Int, known: Int) -> Bool {
  @exactly(known).is_below(Amount { count: size, exponent: 0 })
}

fn Limit.rounded(self, known: Size, rounding: Round) -> Integer {
  spec exact = @exactly(known)
  claim big.is_rounded_quotient(
    result.value(),
    exact.in_units(0),
    Int(10).power(-exact.exponent),
    rounding,
  )

  digits = Nat.parse_decimal(@number.digits, @number.digits.size) else panic("they're digits")
  (regions, exponent) = if @is_share {
    (known, @number.exponent - 2)
  } else {
    (1, @number.exponent)
  }

  prove exponent == exact.exponent and digits.value() * regions == exact.count
  top = digits.to_integer().mul_int(regions).mul(power_of_ten(max(exponent, 0)))
  bottom = power_of_ten(max(-exponent, 0))
  prove not bottom.negative and bottom.magnitude.value() == bottom.value()
  prove top.value() == exact.in_units(0)
  top.div_rounded(bottom, rounding) else panic("a power of ten isn't zero")
}

fn power_of_ten(zeros: Size) -> Integer {
  claim result.value() == Int(10).power(zeros)

  proof powers_agree(zeros)
  Integer.from_int(10).pow(zeros)
}

pub fn Limit.as_minimum(self, known: Size) -> Integer {
  claim every size: Int { (size < result.value()) == @is_more_than(size, known) }

  count = @rounded(known, :ceiling)
  proof rounding_keeps_order(count.value(), @exactly(known), :ceiling)  // Sizes are whole.
  count
}

pub fn Limit.as_maximum(self, known: Size) -> Integer {
  claim every size: Int {
    (size > result.value()) == (size > 1 and @is_less_than(size, known))
  }

  count = @rounded(known, :floor)
  proof rounding_keeps_order(count.value(), @exactly(known), :floor)
  if count.sign() > 0 { count } else { Integer.from_int(1) }
}

pub Limit is Equal

pub Limit is Shown {
  fn text(self) -> Text {
    "{@number}".replace(",", "") + (if @is_share { "%" } else { "" })
  }
}

pub Limit is FromText {
  misfit = "must be a count of 1 or more, or a share above 0% and up to 100%, such as 12.5%"

  fn read(text: Str) -> Limit? {
    claim if result is some(limit) { limit.is_share == text.ends_with("%") }
    claim if result is some(limit) and as_read(text.trim_suffix("%")) is some(seen) {
      limit.number.amount().equals(seen)
    }

    is_share = text.ends_with("%")
    numeral = text.trim_suffix("%")
    if not numeral.bytes.all(byte => byte.is_digit() or is_share and byte == '.') { return none }
    number = try Number.read(numeral)
    if number.is_zero() or is_share and Number.of_units(100, 0).is_below(number) { return none }
    Limit { number, is_share }
  }
}

// The limits as the editor gave them. A legend is held to the SizeRange that they work out to.
pub data Limits { minimum: Limit?, maximum: Limit? }

// This is true even of a limit that rules nothing out, such as --min-regions 1, since the
// comparison mentions any that was given. SizeRange.allows_any_size differs there on purpose.
pub fn Limits.is_any_given(self) -> Bool { @minimum is not none or @maximum is not none }

// The range rules out just the sizes of band that these limits do. A maximum always allows one.
pub spec fn Limits.are_counted_by(self, sizes: SizeRange, known: Int) -> Bool {
  every size: Size {
    if size > 0 {
      (size < sizes.min_regions) == (@minimum is some(least) and least.is_more_than(size, known))
        and (size > sizes.max_regions)
          == (size > 1 and @maximum is some(most) and most.is_less_than(size, known))
    }
  }
}

pub fn Limits.as_size_range(self, known: Size) -> SizeRange {
  claim @are_counted_by(result, known)

  var sizes = SizeRange {}
  if @minimum is some(limit) { sizes.min_regions = as_int(limit.as_minimum(known)) }
  if @maximum is some(limit) { sizes.max_regions = as_int(limit.as_maximum(known)) }
  sizes
}

// No band has as many regions as the largest Int, so a larger limit has the same effect as that.
fn as_int(count: Integer) -> Int { count.to_int() else Int.max_value() }
