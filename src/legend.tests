fn rents() -> Brief {
  Brief { figures: [1200, none, 0, 1000, 999, 1000], band_count: 3, required: [1000] }
}

test "a figure on a boundary is in the band above, and a missing one is in none" {
  legend = Legend.checked(rents(), [500, 1000]) else panic("these keep the rules")
  expect legend.band_of == [2, none, 0, 2, 1, 2]
  expect [0, 1, 2].map(band => legend.size_of(band)) == [1, 1, 3]
  expect legend.bands == [
    Band { from: none, below: 500 },
    Band { from: 500, below: 1000 },
    Band { from: 1000, below: none },
  ]
}

test "boundaries that leave a band empty are refused" {
  expect Legend.checked(rents(), [0, 1000]) is none
  expect Legend.checked(rents(), [1000, 1000]) is none
  expect Legend.checked(rents(), [1000, 1201]) is none
}

test "boundaries that drop or move a required one are refused" {
  expect Legend.checked(rents(), [500, 1001]) is none
}

test "boundaries that are out of order, too few or too many are refused" {
  expect Legend.checked(rents(), [1000, 500]) is none
  expect Legend.checked(rents(), [1000]) is none
  expect Legend.checked(rents(), [500, 1000, 1100]) is none
}

test "one band needs no boundary, but does need a figure" {
  expect Legend.checked(Brief { figures: [7], band_count: 1, required: [] }, []) is not none
  expect Legend.checked(Brief { figures: [none], band_count: 1, required: [] }, []) is none
}
