fn fit(figures: List<Int?>, boundaries: [Int]) -> Int {
  brief = legend.Brief { figures, band_count: boundaries.size + 1, required: [] }
  fit_of(Legend.checked(brief, boundaries) else panic("these keep the rules"))
}

test "a fit is rounded down, and counts each region that has a figure" {
  expect fit([10, 20, 30], [15]) == 750
  expect fit([10, 20, none, 20, 30], [15]) == 666
}

test "a fit is whole only if each band has one figure" {
  expect fit([-5, -5, 7], [0]) == 1000
  expect fit([7, 7], []) == 1000
  expect fit([7, 8], []) == 0
  expect fit([0, 1, 999_999_999_999_999_999], [2]) == 999
}

test "the longest figures are measured exactly" {
  top = 999_999_999_999_999_999
  expect fit(List.filled_by(3000, at => some(top - at % 3)), [top]) == 750
  expect fit(List.filled_by(3000, at => some(top * (at % 3 - 1))), [0]) == 750
}
