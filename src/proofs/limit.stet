part of limit

proof fn powers_agree(zeros: Int) {
  require zeros >= 0
  claim big.power(10, zeros) == Int(10).power(zeros)

  if zeros > 0 { powers_agree(zeros - 1) }
}

// A whole number is below an amount just if it's below its ceiling, and likewise above its floor.
proof fn rounding_keeps_order(count: Int, exact: Amount, rounding: Round) {
  spec top = exact.in_units(0)
  spec bottom = Int(10).power(-exact.exponent)

  require big.is_rounded_quotient(count, top, bottom, rounding)

  claim every size: Int {
    if rounding == :ceiling { (size < count) == (size * bottom < top) }
  }

  claim every size: Int {
    if rounding == :floor { (size > count) == (size * bottom > top) }
  }
}
