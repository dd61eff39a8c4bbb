fn two_units() -> Costs { Costs { unit_count: 2, alone: [0, 60, 50, 101] } }

test "the bill is the cost of all the units together" { expect two_units().bill() == 101 }

test "savings are counted in the split's parts, and are negative for an overcharged group" {
  halves = Split { shares: [101, 101], parts_per_cent: 2 }
  expect two_units().savings(halves, 0b01) == 19
  expect two_units().savings(halves, 0b10) == -1
  expect two_units().savings(halves, 0b11) == 0
}

test "a split is reduced to lowest terms" {
  expect Split { shares: [18, -6, 0], parts_per_cent: 4 }.reduced()
    == Split { shares: [9, -3, 0], parts_per_cent: 2 }
  expect Split { shares: [0, 0], parts_per_cent: 6 }.reduced() == Split { shares: [0, 0] }
}
