import random
import ./nucleolus
import ./samples { Sample, by_size, costs_by }

fn rounded(costs: Costs, shares: [i128], parts_per_cent: i128) -> List<i128> {
  to_cents(costs, Split { shares, parts_per_cent }).shares
}

test "equal shares leave the odd cents to the first units" {
  expect rounded(by_size([90, 95, 100]), [100, 100, 100], 3) == [34, 33, 33]
  expect rounded(by_size([90, 95, 101]), [101, 101, 101], 3) == [34, 34, 33]
}

test "in a tie, the first unit pays an odd cent even if the last has to pay the other" {
  // Only the first and last units together, or the middle two, can pay 5 cents.
  costs = Costs { unit_count: 4, alone: [0, 3, 2, 3, 2, 3, 5, 6, 2, 5, 3, 6, 3, 5, 6, 6] }
  expect nucleolus.solve(costs).split == Split { shares: [3, 3, 3, 3], parts_per_cent: 2 }
  expect rounded(costs, [3, 3, 3, 3], 2) == [2, 1, 1, 2]
}

test "the largest remainder is rounded up, and a whole share is left alone" {
  expect rounded(by_size([200, 200, 100]), [200, 301, 499], 10) == [20, 30, 50]
  expect rounded(by_size([200, 200, 100]), [-207, 300, 907], 10) == [-21, 30, 91]
}

fn with_first_pair_at(cost: costs.Cost) -> Costs {
  costs_by(5, group => if group == 0b11 { cost } else { 100 })
}

test "a smaller remainder is rounded up if that spares a group" {
  // The first two units pay 60.95 cents between them, and would pay 62 with the nearest rounding.
  exact: List<i128> = [2050, 4045, 1035, 1035, 1835]
  expect rounded(with_first_pair_at(62), exact, 100) == [21, 41, 10, 10, 18]
  expect rounded(with_first_pair_at(61), exact, 100) == [21, 40, 11, 10, 18]
}

// This is on purpose. See the rule on rounding in NOTES.md.
test "if some group has to be overcharged, only the worst overcharge counts" {
  costs = Costs { unit_count: 4, alone: [0, 4, 3, 6, 6, 8, 7, 10, 7, 9, 10, 9, 9, 12, 11, 16] }
  expect nucleolus.solve(costs).split == Split { shares: [7, 5, 11, 9], parts_per_cent: 2 }

  // The first two units cost 6 cents alone, which is just what their exact shares come to.
  taken = rounded(costs, [7, 5, 11, 9], 2)
  expect taken == [4, 3, 5, 4]
  expect costs.worst_overcharge(Split { shares: taken })
    == costs.worst_overcharge(Split { shares: [4, 2, 6, 4] })
}

test "the nucleolus is always rounded to shares that add up" (sample: Sample) {
  costs = sample.costs()
  exact = nucleolus.solve(costs).split
  cents = to_cents(costs, exact)
  expect cents.parts_per_cent == 1 and cents.shares.sum() == costs.bill()
  for unit, share in cents.shares {
    expect (share - 1) * exact.parts_per_cent < exact.shares[unit]
    expect (share + 1) * exact.parts_per_cent > exact.shares[unit]
  }
}

// Every way to round these shares, with those in which the earlier units pay more coming first.
fn plain_roundings(shares: [i128], parts_per_cent: i128) -> List<List<i128>> {
  last = shares.last() else return [[]]
  down = last.floor_div(parts_per_cent)
  var roundings = List<List<i128>>()
  for earlier in plain_roundings(shares[..shares.size - 1], parts_per_cent) {
    if last % parts_per_cent != 0 { roundings.push(earlier + [down + 1]) }
    roundings.push(earlier + [down])
  }

  roundings
}

// The rule in NOTES.md, followed a step at a time.
fn plain_rounding(costs: Costs, shares: [i128], parts_per_cent: i128) -> List<i128> {
  var best = List<i128>(), best_flaws = (i128.max_value(), i128(0))
  for cents in plain_roundings(shares, parts_per_cent) {
    if cents.sum() != costs.bill() { continue }
    var worst: i128 = 0, moved: i128 = 0
    for group in 1..costs.alone.size {
      worst = max(worst, groups.members(group).sum(unit => cents[unit]) - costs.alone[group])
    }

    for unit, share in cents { moved += (share * parts_per_cent - shares[unit]).abs() }
    if (worst, moved) < best_flaws { (best, best_flaws) = (cents, (worst, moved)) }
  }

  best
}

type FewParts = Int where 2 <= it <= 4

test "rounding agrees with a plain version, when most groups have less than a cent to spare" (
  unit_count: groups.UnitCount,
  parts_per_cent: FewParts,
  seed: u32,
) {
  var rng = random.new(seed)
  var shares = List.filled_by(unit_count, _ => rng.below(20))
  shares[0] += (-shares.sum()).floor_mod(parts_per_cent)
  costs = costs_by(unit_count, group => {
    spare = Int(group != groups.everyone(unit_count) and rng.below(4) == 0)
    groups.members(group).sum(unit => shares[unit]).ceil_div(parts_per_cent) + spare
  })

  exact = shares.map(share => i128(share))
  expect rounded(costs, exact, parts_per_cent) == plain_rounding(costs, exact, parts_per_cent)
}

test "rounding agrees with a plain version, whichever pairs can pay both odd cents" {
  pairs = groups.by_size(4)[4..10]
  roomy_pairs = each(0..64)
  costs = costs_by(4, group => {
    spare = Int(pairs.find(group) is some(pair) and groups.has(roomy_pairs, pair))
    (3 * groups.members(group).size).ceil_div(2) + spare
  })

  expect rounded(costs, [3, 3, 3, 3], 2) == plain_rounding(costs, [3, 3, 3, 3], 2)
}
