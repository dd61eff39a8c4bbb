import ./samples { by_size }

fn once_each(listed: [Group], times: Int) -> Cover {
  Cover { groups: listed.map(group => Counted { group, count: 1 }), times }
}

fn singles() -> Cover { once_each([0b001, 0b010, 0b100], 1) }

fn pairs() -> Cover { once_each([0b011, 0b101, 0b110], 2) }

test "only the nucleolus passes, and only with a cover for every group" {
  costs = by_size([100, 120, 150])
  both = [singles(), pairs()]
  expect prove_nucleolus(both, costs, Split { shares: [50, 50, 50] })
  expect not prove_nucleolus([pairs()], costs, Split { shares: [50, 50, 50] })
  expect not prove_nucleolus(both, costs, Split { shares: [51, 50, 49] })
  expect not prove_nucleolus(both, costs, Split { shares: [49, 49, 49] })
  expect not prove_nucleolus(both, costs, Split { shares: [75, 75] })
}

test "three pairs prove an overcharge just when they cost less than two bills" {
  expect pairs().proves_overcharge(by_size([100, 120, 181]))
  expect not pairs().proves_overcharge(by_size([100, 120, 180]))
}

test "groups that aren't a cover prove nothing" {
  costs = by_size([100, 120, 900])
  expect not once_each([0b011, 0b101], 2).proves_overcharge(costs)
  expect not once_each([], 1).proves_overcharge(costs)
  expect not once_each([], 0).proves_overcharge(costs)

  negative: List<Counted> = [
    Counted { group: 0b001, count: -1 },
    Counted { group: 0b110, count: -1 },
  ]
  expect not Cover { groups: negative, times: -1 }.proves_overcharge(by_size([100, 120, 150]))
}

test "a list of every group can prove an overcharge, but blames groups that have no part in it" {
  costs = by_size([100, 120, 300])
  split = Split { shares: [100, 100, 100] }
  everything = once_each([0b001, 0b010, 0b100, 0b011, 0b101, 0b110], 3)
  expect everything.proves_overcharge(costs)
  expect not everything.has_only_most_overcharged(costs, split)
  expect pairs().has_only_most_overcharged(costs, split)
  expect not pairs().has_only_most_overcharged(by_size([100, 200, 300]), split)
}
