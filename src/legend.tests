fn rents() -> Brief {
  Brief { figures: [1200, none, 0, 1000, 999, 1000], band_count: 3, required: [1000] }
}

test "a figure on a boundary is in the band above, and a missing one is in none" {
  legend = Legend.checked(rents(), [500, 1000]) else panic("these keep the rules")
  expect legend.band_of == [2, none, 0, 2, 1, 2]
  expect [0, 1, 2].map(band => legend.size_of(band)) == [1, 1, 3]
  expect legend.bands == [
    Band { from: none, below: 500 },
    Band { from: 500, below: 1000 },
    Band { from: 1000, below: none },
  ]
}

test "boundaries that leave a band empty are refused" {
  expect Legend.checked(rents(), [0, 1000]) is none
  expect Legend.checked(rents(), [1000, 1000]) is none
  expect Legend.checked(rents(), [1000, 1201]) is none
}

test "boundaries that drop or move a required one are refused" {
  expect Legend.checked(rents(), [500, 1001]) is none
}

test "boundaries that are out of order, too few or too many are refused" {
  expect Legend.checked(rents(), [1000, 500]) is none
  expect Legend.checked(rents(), [1000]) is none
  expect Legend.checked(rents(), [500, 1000, 1100]) is none
}

test "one band needs no boundary, but does need a figure" {
  expect Legend.checked(Brief { figures: [7], band_count: 1, required: [] }, []) is not none
  expect Legend.checked(Brief { figures: [none], band_count: 1, required: [] }, []) is none
}

fn passes(boundaries: [Int], sizes: SizeRange) -> Bool {
  figures: List<Int?> = [0, 7, none, 0, none, 5, none, 0, none, 9, none]
  brief = Brief { figures, band_count: boundaries.size + 1, required: [], size_range: sizes }
  Legend.checked(brief, boundaries) is not none
}

test "a band may be exactly at a limit, and missing values have none" {
  expect passes([6], SizeRange { min_regions: 2, max_regions: 4 })
  expect not passes([6], SizeRange { min_regions: 3 })
  expect not passes([6], SizeRange { max_regions: 3 })
  expect passes([], SizeRange { min_regions: 6, max_regions: 6 })
}

test "a band of equal figures may pass the maximum, but still has to reach the minimum" {
  expect passes([1, 6], SizeRange { max_regions: 2 })
  expect not passes([1], SizeRange { max_regions: 2 })
  expect not passes([1, 6], SizeRange { min_regions: 2 })
}
