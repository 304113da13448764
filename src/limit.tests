// Returns the limit's count as a minimum, and as a maximum.
fn counts_of(text: Str, known: Size) -> (Int, Int) {
  limit = Limit.read(text) else panic("it's a limit")
  counts = Limits { minimum: limit, maximum: limit }.as_size_range(known)
  (counts.min_regions, counts.max_regions)
}

test "a count doesn't depend on how many regions there are" {
  expect counts_of("1", 50) == (1, 1)
  expect counts_of("01200", 50) == (1200, 1200)
  expect counts_of("9".repeat(30), 50) == (Int.max_value(), Int.max_value())
}

test "a share rounds up as a minimum, and down to no less than 1 as a maximum" {
  expect counts_of("12.5%", 20) == (3, 2)
  expect counts_of(".5%", 20) == (1, 1)
  expect counts_of("100.00%", 20) == (20, 20)
  expect counts_of("2%", 3143).0 == 63 and counts_of("20%", 3143).1 == 628
}

test "a share is exact where a float wouldn't be" {
  expect counts_of("7%", 100) == (7, 7) and counts_of("29%", 100) == (29, 29)
  expect counts_of("33.{"3".repeat(6000)}%", 9) == (3, 2)
  expect counts_of("33.{"3".repeat(6000)}4%", 9) == (4, 3)
}

test "anything else isn't a limit" {
  for text in ["", "0", "00", "-3", "+3", "0.4", "3.0", "3.", "1,000", "1e3", " 3", "many"] {
    expect Limit.read(text) is none
  }

  for text in [
    "", ".", "0", "0.0", "100.0000000000000000001", "101", "-5", "+5", "1e1", "1,5", "1.2.3", "5 ",
    "5%",
  ] {
    expect Limit.read("{text}%") is none
  }
}
