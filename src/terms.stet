// The terms that the claims are stated in. They follow SPEC.md, and call none of the program's
// code.
import ./costs { Costs, Split }

pub spec fn is_in(group: Int, unit: Int) -> Bool { unit >= 0 and (group >> unit) & 1 == 1 }

// The group of all the units. The others are `1..whole(costs)`.
pub spec fn whole(costs: Costs) -> Int { costs.alone.size - 1 }

pub spec fn cost_of(costs: Costs, group: Int) -> Int { costs.alone.get(group) else 0 }

// What a group's members pay between them, given each unit's amount.
pub spec fn paid(amounts: [Int], group: Int) -> Int {
  range_list(0, amounts.size).sum(unit => if is_in(group, unit) { amounts[unit] } else { 0 })
}

pub spec fn saved(costs: Costs, split: Split, group: Int) -> Int {
  split.parts_per_cent * cost_of(costs, group) - paid(split.shares, group)
}

pub spec fn adds_up(costs: Costs, split: Split) -> Bool {
  split.shares.size == costs.unit_count
    and split.shares.sum() == split.parts_per_cent * cost_of(costs, whole(costs))
}

pub spec fn overcharges_nobody(costs: Costs, split: Split) -> Bool {
  every group in 1..whole(costs) { saved(costs, split, group) >= 0 }
}
