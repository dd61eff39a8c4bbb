import ./samples { Sample, by_size, costs_by }

fn find(costs: Costs) -> Split { solve(costs).split }

test "one unit pays the whole bill" { expect find(by_size([500])) == Split { shares: [500] } }

test "two units share their savings equally" {
  expect find(Costs { unit_count: 2, alone: [0, 60, 50, 101] })
    == Split { shares: [111, 91], parts_per_cent: 2 }
}

// From H. P. Young, "Cost Allocation" (1994): navigation, flood control and power, in $1,000s.
test "the Tennessee Valley Authority's dam" {
  alone: List<costs.Cost> = [0, 163_520, 140_826, 301_607, 250_096, 378_821, 367_370, 412_584]
  expect find(Costs { unit_count: 3, alone }) == Split { shares: [116_234, 93_540, 202_810] }
}

test "a unit that makes every group cheaper is paid" {
  expect find(Costs { unit_count: 2, alone: [0, 100, 10, 50] }) == Split { shares: [70, -20] }
}

test "a bill that's more than the units' own costs is still split" {
  expect find(Costs { unit_count: 2, alone: [0, 10, 20, 40] }) == Split { shares: [15, 25] }
}

// This is on purpose, since NOTES.md makes a single unit a group like any other.
test "a unit can be charged more than its own cost, if that eases the worst overcharge" {
  expect find(Costs { unit_count: 3, alone: [0, 100, 1000, 1100, 1000, 1100, 1000, 1500] })
    == Split { shares: [300, 600, 600] }
}

// The Talmud divides an estate among debts. Aumann and Maschler (1985) showed that its rule is the
// nucleolus, if a group costs its debts or the whole estate, whichever is less.
fn estate_costs(estate: Int, debts: [Int]) -> Costs {
  costs_by(debts.size, group => min(estate, groups.members(group).sum(unit => debts[unit])))
}

test "the Talmud's three estates" {
  debts = [100, 200, 300]
  expect find(estate_costs(100, debts)) == Split { shares: [100, 100, 100], parts_per_cent: 3 }
  expect find(estate_costs(200, debts)) == Split { shares: [50, 75, 75] }
  expect find(estate_costs(300, debts)) == Split { shares: [50, 100, 150] }
}

// By that rule, everyone either gets the same, or loses the same, up to half of their debt.
test "seven debts follow the Talmud's rule" (halves: [u8; 7], level: u8, is_large: Bool) {
  shares = halves.map(half => {
    limited = Int(min(half, level))
    if is_large { 2 * Int(half) - limited } else { limited }
  })

  expect find(estate_costs(shares.sum(), halves.map(half => 2 * Int(half))))
    == Split { shares: shares.map(share => i128(share)) }
}

// The spec's own measure: the least happy group's savings, then the next, and so on.
fn happiness(costs: Costs, shares: [i128], parts_per_cent: i128) -> List<i128> {
  var savings = List<i128>()
  for group in 1..costs.alone.size - 1 {
    var saved = parts_per_cent * costs.alone[group]
    for unit, share in shares {
      if group / 2.pow(unit) % 2 == 1 { saved -= share }
    }

    savings.push(saved)
  }

  savings.sorted()
}

test "every small change to the shares makes the groups less happy" (
  sample: Sample,
  changes: List<[i8; 7]>,
) {
  costs = sample.costs()
  split = find(costs)
  expect split.shares.sum() == split.parts_per_cent * costs.bill()

  parts_per_cent = 1000 * split.parts_per_cent
  best = split.shares.map(share => 1000 * share)
  for change in changes {
    var other = copy best
    for unit in 1..costs.unit_count {
      other[unit] += change[unit] % 4
      other[0] -= change[unit] % 4
    }

    expect other == best
      or happiness(costs, other, parts_per_cent) < happiness(costs, best, parts_per_cent)
  }
}

test "units that affect every cost identically get equal shares" (sample: Sample) {
  // The last unit takes the first one's place in every group that has just one of them.
  drawn = sample.costs()
  last = drawn.unit_count - 1
  costs = costs_by(drawn.unit_count, group => {
    is_swapped = groups.has(group, last) and not groups.has(group, 0)
    drawn.alone[if is_swapped { group - groups.alone(last) + 1 } else { group }]
  })

  split = find(costs)
  expect split.shares[0] == split.shares[last]
}

test "three cheap pairs are an obstacle, unless the bill is low enough" {
  pairs = [0b011, 0b101, 0b110].map(group => Counted { group, count: 1 })
  expect solve(by_size([100, 120, 181])).obstacle == Cover { groups: pairs, times: 2 }
  expect solve(by_size([100, 120, 180])).obstacle is none
}

test "an obstacle may count a group twice" {
  // The first unit is cheap with any one other, and so are the other three together.
  costs = costs_by(4, group => {
    match group {
      0b0011 | 0b0101 | 0b1001 | 0b1110 => 50
      else => 100
    }
  })

  expect solve(costs).obstacle == Cover {
    groups: [(0b0011, 1), (0b0101, 1), (0b1001, 1), (0b1110, 2)].map(((group, count)) => Counted {
      group,
      count,
    }),
    times: 3,
  }
}

test "a cover's counts have no common factor" {
  optimum = Optimum { amounts: [4, 0, 0, 2, 0, 2, 2], prices: [], denominator: 6 }
  pairs = [0b011, 0b101, 0b110].map(group => Counted { group, count: 1 })
  expect cover_of(optimum) == Cover { groups: pairs, times: 2 }
}

test "an obstacle shows just how much the least happy group is overcharged" (sample: Sample) {
  costs = sample.costs()
  solution = solve(costs)
  split = solution.split
  least = happiness(costs, split.shares, split.parts_per_cent).first() else 0
  expect (solution.obstacle is none) == (least >= 0)

  if solution.obstacle is some(cover) {
    shortfall = cover.cost_shared(costs) - cover.cost_alone(costs)
    expect shortfall * split.parts_per_cent == -least * cover.groups.sum(each => each.count)
  }
}

test "an obstacle is short enough to check by hand" (sample: Sample) {
  cover = solve(sample.costs()).obstacle else return
  expect 2 <= cover.groups.size <= sample.unit_count
  expect Set.of(cover.groups.map(each => each.group)).size == cover.groups.size

  var divisor = 0
  for each in cover.groups { divisor = divisor.gcd(each.count) }
  expect divisor == 1
}
