import ./nucleolus
import ./samples { Sample, by_size, costs_by }

fn rounded(costs: Costs, shares: [i128], parts_per_cent: i128) -> List<i128> {
  to_cents(costs, Split { shares, parts_per_cent }).shares
}

test "equal shares leave the odd cents to the first units" {
  expect rounded(by_size([90, 95, 100]), [100, 100, 100], 3) == [34, 33, 33]
  expect rounded(by_size([90, 95, 101]), [101, 101, 101], 3) == [34, 34, 33]
}

test "the largest remainder is rounded up, and a whole share is left alone" {
  expect rounded(by_size([200, 200, 100]), [200, 301, 499], 10) == [20, 30, 50]
  expect rounded(by_size([200, 200, 100]), [-207, 300, 907], 10) == [-21, 30, 91]
}

fn with_first_pair_at(cost: costs.Cost) -> Costs {
  costs_by(5, group => if group == 0b11 { cost } else { 100 })
}

test "a smaller remainder is rounded up if that spares a group" {
  // The first two units pay 60.95 cents between them, and would pay 62 with the nearest rounding.
  exact: List<i128> = [2050, 4045, 1035, 1035, 1835]
  expect rounded(with_first_pair_at(62), exact, 100) == [21, 41, 10, 10, 18]
  expect rounded(with_first_pair_at(61), exact, 100) == [21, 40, 11, 10, 18]
}

test "the nucleolus is always rounded to shares that add up" (sample: Sample) {
  costs = sample.costs()
  exact = nucleolus.solve(costs).split
  cents = to_cents(costs, exact)
  expect cents.parts_per_cent == 1 and cents.shares.sum() == costs.bill()
  for unit, share in cents.shares {
    expect (share - 1) * exact.parts_per_cent < exact.shares[unit]
    expect (share + 1) * exact.parts_per_cent > exact.shares[unit]
  }
}
