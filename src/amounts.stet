// What decimal numbers mean, for claims. Nothing here runs, and its arithmetic has no limit.

// The number `count` × 10^`exponent`.
pub spec data Amount { count: Int, exponent: Int }

// Counts the amount in units of 10^`unit`, or in its own if they're smaller.
pub spec fn Amount.in_units(self, unit: Int) -> Int { @count * Int(10).power(@exponent - unit) }

pub spec fn Amount.equals(self, other: Amount) -> Bool {
  @in_units(other.exponent) == other.in_units(@exponent)
}

pub spec fn Amount.is_below(self, other: Amount) -> Bool {
  @in_units(other.exponent) < other.in_units(@exponent)
}

pub spec fn magnitude(count: Int) -> Int { max(count, -count) }

// The nearest multiple of 10^`step`, with halves going away from zero.
pub spec fn Amount.rounded(self, step: Int) -> Amount {
  Amount { count: nearest(@in_units(step), Int(10).power(step - @exponent)), exponent: step }
}

pub spec fn nearest(count: Int, step: Int) -> Int {
  require step >= 1

  // It's never out by more than half a step, and by just half only if that's away from zero.
  claim 2 * magnitude(result * step - count) <= step
  claim if 2 * magnitude(result * step - count) == step {
    magnitude(result * step) > magnitude(count)
  }

  steps = (2 * magnitude(count) + step) / (2 * step)
  if count < 0 { -steps } else { steps }
}

pub proof fn same_in_units(amount: Amount, unit: Int) {
  require unit <= amount.exponent
  claim Amount { count: amount.in_units(unit), exponent: unit }.equals(amount)
}

// Two amounts compare in the same way in any unit that's small enough for both.
pub proof fn compare_in_units(a: Amount, b: Amount, unit: Int) {
  require unit <= a.exponent, unit <= b.exponent
  claim a.equals(b) == (a.in_units(unit) == b.in_units(unit))
  claim a.is_below(b) == (a.in_units(unit) < b.in_units(unit))

  shared_unit = min(a.exponent, b.exponent)
  factor = Int(10).power(shared_unit - unit)
  power_of_sum(10, a.exponent - shared_unit, shared_unit - unit)
  power_of_sum(10, b.exponent - shared_unit, shared_unit - unit)
  prove a.in_units(unit) == a.in_units(b.exponent) * factor
  prove b.in_units(unit) == b.in_units(a.exponent) * factor
}

pub proof fn equals_chain(a: Amount, b: Amount, c: Amount) {
  require a.equals(b), b.equals(c)
  claim a.equals(c)

  unit = min(a.exponent, min(b.exponent, c.exponent))
  compare_in_units(a, b, unit)
  compare_in_units(b, c, unit)
  compare_in_units(a, c, unit)
}

pub proof fn equals_keep_order(a: Amount, same_as_a: Amount, b: Amount, same_as_b: Amount) {
  require a.equals(same_as_a), b.equals(same_as_b)
  claim a.is_below(b) == same_as_a.is_below(same_as_b)

  unit = min(min(a.exponent, same_as_a.exponent), min(b.exponent, same_as_b.exponent))
  compare_in_units(a, same_as_a, unit)
  compare_in_units(b, same_as_b, unit)
  compare_in_units(a, b, unit)
  compare_in_units(same_as_a, same_as_b, unit)
}
