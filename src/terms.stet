// The terms that the claims are stated in. They follow SPEC.md, and call none of the program's
// code.
import ./costs { Costs, Split }
import ./covers { Counted, Cover }
import ./nucleolus { Solution }

pub spec fn is_in(group: Int, unit: Int) -> Bool { unit >= 0 and (group >> unit) & 1 == 1 }

// The group of all the units. The others are `1..whole(costs)`.
pub spec fn whole(costs: Costs) -> Int { costs.alone.size - 1 }

pub spec fn cost_of(costs: Costs, group: Int) -> Int { costs.alone.get(group) else 0 }

// What a group's members pay between them, given each unit's amount.
pub spec fn paid(amounts: [Int], group: Int) -> Int {
  range_list(0, amounts.size).sum(unit => if is_in(group, unit) { amounts[unit] } else { 0 })
}

pub spec fn saved(costs: Costs, split: Split, group: Int) -> Int {
  split.parts_per_cent * cost_of(costs, group) - paid(split.shares, group)
}

pub spec fn adds_up(costs: Costs, split: Split) -> Bool {
  split.shares.size == costs.unit_count
    and split.shares.sum() == split.parts_per_cent * cost_of(costs, whole(costs))
}

pub spec fn overcharges_nobody(costs: Costs, split: Split) -> Bool {
  every group in 1..whole(costs) { saved(costs, split, group) >= 0 }
}

pub spec fn overcharged_count(costs: Costs, split: Split) -> Int {
  range_list(1, whole(costs)).count(group => saved(costs, split, group) < 0)
}

// A change to each unit's share. Only its direction matters, so whole numbers cover every fraction.
pub spec data Change { amounts: List<Int> }

// No other split helps a group without hurting one that's no happier. Only the split that makes the
// least happy group as happy as possible, and then the next, is like that.
pub spec fn is_nucleolus(costs: Costs, split: Split) -> Bool {
  adds_up(costs, split) and every helped in 1..whole(costs) { is_held_back(costs, split, helped) }
}

pub spec fn is_held_back(costs: Costs, split: Split, helped: Int) -> Bool {
  every change: Change {
    if helps(costs, change, helped) { hurts_one_no_happier(costs, split, change, helped) }
  }
}

// The change keeps the total, and lowers what the group pays.
pub spec fn helps(costs: Costs, change: Change, group: Int) -> Bool {
  change.amounts.size == costs.unit_count
    and change.amounts.sum() == 0
    and paid(change.amounts, group) < 0
}

pub spec fn hurts_one_no_happier(costs: Costs, split: Split, change: Change, helped: Int) -> Bool {
  any hurt in 1..whole(costs) {
    paid(change.amounts, hurt) > 0 and saved(costs, split, hurt) <= saved(costs, split, helped)
  }
}

// Like a Split, but with numbers of any size.
pub spec data AnySplit { shares: List<Int>, parts_per_cent: Int }

pub spec fn splits_bill(costs: Costs, split: AnySplit) -> Bool {
  split.parts_per_cent > 0
    and split.shares.size == costs.unit_count
    and split.shares.sum() == split.parts_per_cent * cost_of(costs, whole(costs))
}

pub spec fn overcharges_one_of(costs: Costs, split: AnySplit, listed: [Counted]) -> Bool {
  any each in listed {
    1 <= each.group < whole(costs)
      and paid(split.shares, each.group) > split.parts_per_cent * cost_of(costs, each.group)
  }
}

pub spec fn every_split_overcharges(costs: Costs, listed: [Counted]) -> Bool {
  every split: AnySplit {
    if splits_bill(costs, split) { overcharges_one_of(costs, split, listed) }
  }
}

pub spec fn times_counted(listed: [Counted], unit: Int) -> Int {
  listed.sum(each => if is_in(each.group, unit) { each.count } else { 0 })
}

// The groups could each walk away, and their counts add up to `times` for every unit.
pub spec fn is_cover(costs: Costs, cover: Cover) -> Bool {
  (every unit in 0..costs.unit_count { times_counted(cover.groups, unit) == cover.times })
    and every each in cover.groups { each.count > 0 and 1 <= each.group < whole(costs) }
}

pub spec fn cost_in_all(listed: [Counted], costs: Costs) -> Int {
  listed.sum(each => each.count * cost_of(costs, each.group))
}

// What a reader checks by hand: that every unit is counted `times` times, and that the groups' own
// costs come to less than that many bills.
pub spec fn figures_show_overcharge(costs: Costs, cover: Cover) -> Bool {
  is_cover(costs, cover)
    and cost_in_all(cover.groups, costs) < cover.times * cost_of(costs, whole(costs))
}

// The split overcharges each of these groups, and overcharges no group by more.
pub spec fn are_most_overcharged(costs: Costs, split: Split, listed: [Counted]) -> Bool {
  every each in listed {
    saved(costs, split, each.group) < 0 and every group in 1..whole(costs) {
      saved(costs, split, each.group) <= saved(costs, split, group)
    }
  }
}

// The nucleolus, with an obstacle just when every split overcharges some group.
pub spec fn is_solution(costs: Costs, solution: Solution) -> Bool {
  is_nucleolus(costs, solution.split)
    and if solution.obstacle is some(cover) {
      figures_show_overcharge(costs, cover) and every_split_overcharges(costs, cover.groups)
    } else {
      overcharges_nobody(costs, solution.split)
    }
}

// The group with `joining` in the place of `leaving`.
pub spec fn swapped(group: Int, leaving: Int, joining: Int) -> Int {
  if leaving < 0 or joining < 0 { group } else { group - (1 << leaving) + (1 << joining) }
}

// No group's cost changes if it has the second unit in the place of the first.
pub spec fn are_alike(costs: Costs, first: Int, second: Int) -> Bool {
  every group in 1..whole(costs) {
    if is_in(group, first) and not is_in(group, second) {
      cost_of(costs, swapped(group, first, second)) == cost_of(costs, group)
    }
  }
}

pub spec fn treats_alike_units_equally(costs: Costs, split: Split) -> Bool {
  split.shares.size == costs.unit_count and every first in 0..costs.unit_count {
    every second in 0..costs.unit_count {
      if are_alike(costs, first, second) { split.shares[first] == split.shares[second] }
    }
  }
}

// Whole cents that add up to the bill, each less than a cent from the exact share.
pub spec fn rounds(costs: Costs, exact: Split, cents: Split) -> Bool {
  cents.parts_per_cent == 1 and adds_up(costs, cents) and is_within_a_cent(exact, cents)
}

pub spec fn is_within_a_cent(exact: Split, cents: Split) -> Bool {
  cents.shares.size == exact.shares.size and every unit, share in cents.shares {
    (share - 1) * exact.parts_per_cent < exact.shares[unit] < (share + 1) * exact.parts_per_cent
  }
}

// For each group that `split` overcharges, `other` overcharges some group at least as much.
pub spec fn overcharges_no_more(costs: Costs, split: Split, other: Split) -> Bool {
  every group in 1..whole(costs) {
    saved(costs, split, group) >= 0
      or any worse in 1..whole(costs) { saved(costs, other, worse) <= saved(costs, split, group) }
  }
}

// How far rounding moved the shares in all, in the exact split's parts.
pub spec fn moved_in_all(exact: Split, cents: Split) -> Int {
  range_list(0, exact.shares.size)
    .sum(unit => gap((cents.shares.get(unit) else 0) * exact.parts_per_cent, exact.shares[unit]))
}

spec fn gap(a: Int, b: Int) -> Int {
  if a < b { b - a } else { a - b }
}

// A unit only pays less than in `other` if an earlier one pays more.
pub spec fn earlier_units_pay(cents: Split, other: Split) -> Bool {
  cents.shares.size == other.shares.size and every unit, share in cents.shares {
    share >= other.shares[unit]
      or any earlier in 0..unit { cents.shares[earlier] > other.shares[earlier] }
  }
}

// The worst overcharge decides between two roundings, then which is nearer, and then who pays.
pub spec fn is_no_worse(costs: Costs, exact: Split, cents: Split, other: Split) -> Bool {
  if not overcharges_no_more(costs, cents, other) { return false }
  if not overcharges_no_more(costs, other, cents) { return true }
  if moved_in_all(exact, cents) != moved_in_all(exact, other) {
    return moved_in_all(exact, cents) < moved_in_all(exact, other)
  }

  earlier_units_pay(cents, other)
}

pub spec fn is_best_rounding(costs: Costs, exact: Split, cents: Split) -> Bool {
  rounds(costs, exact, cents) and every other: Split {
    if rounds(costs, exact, other) { is_no_worse(costs, exact, cents, other) }
  }
}

// Whole cents that add up to the bill and overcharge no group, each less than five cents from the
// exact share.
pub spec fn satisfies_nearby(costs: Costs, exact: Split, cents: Split) -> Bool {
  cents.parts_per_cent == 1
    and adds_up(costs, cents)
    and overcharges_nobody(costs, cents)
    and is_within_five_cents(exact, cents)
}

pub spec fn is_within_five_cents(exact: Split, cents: Split) -> Bool {
  cents.shares.size == exact.shares.size and every unit, share in cents.shares {
    (share - 5) * exact.parts_per_cent < exact.shares[unit] < (share + 5) * exact.parts_per_cent
  }
}

pub spec fn every_rounding_overcharges(costs: Costs, exact: Split) -> Bool {
  every other: Split {
    if rounds(costs, exact, other) { not overcharges_nobody(costs, other) }
  }
}

// Of the nearby splits that satisfy every group, none is nearer. In a tie, the earlier units pay.
pub spec fn is_nearest_satisfying(costs: Costs, exact: Split, cents: Split) -> Bool {
  satisfies_nearby(costs, exact, cents) and every other: Split {
    if satisfies_nearby(costs, exact, other) {
      moved_in_all(exact, cents) < moved_in_all(exact, other)
        or (moved_in_all(exact, cents) == moved_in_all(exact, other)
          and earlier_units_pay(cents, other))
    }
  }
}

// The best rounding, unless every rounding overcharges a group and some nearby split doesn't.
pub spec fn is_best_to_pay(costs: Costs, exact: Split, cents: Split) -> Bool {
  if not rounds(costs, exact, cents) {
    return every_rounding_overcharges(costs, exact) and is_nearest_satisfying(costs, exact, cents)
  }

  is_best_rounding(costs, exact, cents)
    and (overcharges_nobody(costs, cents)
      or every other: Split { not satisfies_nearby(costs, exact, other) })
}
