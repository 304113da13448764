// What decimal numbers mean, for claims. Nothing here runs, and its arithmetic has no limit.

// The number `count` × 10^`exponent`.
pub spec data Amount { count: Int, exponent: Int }

// Counts the amount in units of 10^`unit`, or in its own if they're smaller.
pub spec fn Amount.in_units(self, unit: Int) -> Int { @count * Int(10).power(@exponent - unit) }

pub spec fn Amount.equals(self, other: Amount) -> Bool {
  @in_units(other.exponent) == other.in_units(@exponent)
}

pub spec fn magnitude(count: Int) -> Int { max(count, -count) }

// The nearest multiple of 10^`step`, with halves going away from zero.
pub spec fn Amount.rounded(self, step: Int) -> Amount {
  Amount { count: nearest(@in_units(step), Int(10).power(step - @exponent)), exponent: step }
}

pub spec fn nearest(count: Int, step: Int) -> Int {
  require step >= 1

  // It's never out by more than half a step, and by just half only if that's away from zero.
  claim 2 * magnitude(result * step - count) <= step
  claim if 2 * magnitude(result * step - count) == step {
    magnitude(result * step) > magnitude(count)
  }

  steps = (2 * magnitude(count) + step) / (2 * step)
  if count < 0 { -steps } else { steps }
}

pub proof fn same_in_units(amount: Amount, unit: Int) {
  require unit <= amount.exponent
  claim Amount { count: amount.in_units(unit), exponent: unit }.equals(amount)
}
