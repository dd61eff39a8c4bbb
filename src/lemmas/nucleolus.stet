// Why units that are alike get equal shares. Suppose that `high` pays more than `low`, and take the
// least happy group that has `high` but not `low`. Moving money from `high` to `low` would help it,
// so that has to hurt a group that's no happier, which has `low` but not `high`. But with `high` in
// the place of `low`, that group would be less happy still.
part of nucleolus

spec fn has_only(group: Int, inside: Int, outside: Int) -> Bool {
  is_in(group, inside) and not is_in(group, outside)
}

proof fn swap_changes_two_bits(group: Group, leaving: Unit, joining: Unit, unit: Unit) {
  require has_only(group, leaving, joining)
  claim is_in(swapped(group, leaving, joining), unit)
    == (unit == joining or (unit != leaving and is_in(group, unit)))
}

proof fn one_unit_is_a_group(costs: Costs, unit: Unit, other: Unit) {
  require unit != other, unit < costs.unit_count, other < costs.unit_count
  claim 1 << unit < whole(costs), has_only(1 << unit, unit, other)
}

proof fn swap_changes_payment(amounts: [Int], group: Group, leaving: Unit, joining: Unit) {
  require amounts.size <= groups.max_units, leaving < amounts.size, joining < amounts.size
  require has_only(group, leaving, joining)
  claim paid(amounts, swapped(group, leaving, joining))
    == paid(amounts, group) - amounts[leaving] + amounts[joining]

  spec units = range_list(0, amounts.size)
  spec after = swapped(group, leaving, joining)
  prove every unit in 0..amounts.size {
    is_in(after, unit) == (unit == joining or (unit != leaving and is_in(group, unit)))
  } by {
    swap_changes_two_bits(group, leaving, joining, unit)
  }

  sum_differs_at(
    units,
    leaving,
    unit => if is_in(group, unit) { amounts[unit] } else { 0 },
    unit => if is_in(group, unit) and unit != leaving { amounts[unit] } else { 0 },
  )
  sum_differs_at(
    units,
    joining,
    unit => if is_in(after, unit) { amounts[unit] } else { 0 },
    unit => if is_in(group, unit) and unit != leaving { amounts[unit] } else { 0 },
  )
}

spec fn transfer(unit_count: Int, high: Int, low: Int) -> Change {
  Change { amounts: range_list(0, unit_count).map(unit => Int(unit == low) - Int(unit == high)) }
}

proof fn transfer_keeps_total(unit_count: Int, high: Unit, low: Unit) {
  claim transfer(unit_count, high, low).amounts.sum()
    == Int(low < unit_count) - Int(high < unit_count)
}

proof fn transfer_changes_payment(unit_count: Int, high: Unit, low: Unit, group: Int) {
  require high != low, high < unit_count, low < unit_count
  claim paid(transfer(unit_count, high, low).amounts, group)
    == Int(is_in(group, low)) - Int(is_in(group, high))

  spec amounts = transfer(unit_count, high, low).amounts
  spec units = range_list(0, unit_count)
  sum_differs_at(
    units,
    high,
    unit => if is_in(group, unit) { amounts[unit] } else { 0 },
    unit => Int(is_in(group, unit) and unit == low),
  )
  sum_differs_at(units, low, unit => Int(is_in(group, unit) and unit == low), _ => 0)
}

// Of the groups below `end` that have `high` but not `low`, the least happy.
spec fn least_happy(costs: Costs, split: Split, high: Unit, low: Unit, end: Int) -> Int {
  decreases end
  claim result == 1 << high or (1 <= result < end and has_only(result, high, low))
  claim every group in 1..end {
    if has_only(group, high, low) { saved(costs, split, result) <= saved(costs, split, group) }
  }

  if end <= 1 { return 1 << high }
  least = least_happy(costs, split, high, low, end - 1)
  is_less_happy = saved(costs, split, end - 1) < saved(costs, split, least)
  if has_only(end - 1, high, low) and is_less_happy { end - 1 } else { least }
}

proof fn swap_lowers_savings(costs: Costs, split: Split, high: Unit, low: Unit, group: Group) {
  require split.shares.size == costs.unit_count, high < costs.unit_count, low < costs.unit_count
  require are_alike(costs, low, high), split.shares[high] > split.shares[low]
  require 1 <= group < whole(costs), has_only(group, low, high)
  claim 1 <= swapped(group, low, high) < whole(costs),
    has_only(swapped(group, low, high), high, low)
  claim saved(costs, split, swapped(group, low, high)) < saved(costs, split, group)

  swap_changes_two_bits(group, low, high, low)
  swap_changes_payment(split.shares, group, low, high)
}

proof fn alike_unit_pays_no_more(costs: Costs, split: Split, high: Unit, low: Unit) {
  require is_nucleolus(costs, split), high < costs.unit_count, low < costs.unit_count
  require are_alike(costs, low, high)
  claim split.shares[high] <= split.shares[low]

  if split.shares[high] > split.shares[low] {
    spec helped = least_happy(costs, split, high, low, whole(costs))
    spec change = transfer(costs.unit_count, high, low)
    one_unit_is_a_group(costs, high, low)
    transfer_keeps_total(costs.unit_count, high, low)
    transfer_changes_payment(costs.unit_count, high, low, helped)
    prove is_held_back(costs, split, helped)  // This is where being the nucleolus comes in.

    // The transfer has to hurt a group that's no happier, and yet every group that it hurts is.
    prove hurts_one_no_happier(costs, split, change, helped)
    prove every hurt in 1..whole(costs) {
      if paid(change.amounts, hurt) > 0 { saved(costs, split, hurt) > saved(costs, split, helped) }
    } by {
      swap_lowers_savings(costs, split, high, low, hurt)
    }
  }
}

proof fn alike_both_ways(costs: Costs, first: Unit, second: Unit) {
  require first < costs.unit_count, second < costs.unit_count, are_alike(costs, first, second)
  claim are_alike(costs, second, first)

  prove every group in 1..whole(costs) {
    if has_only(group, second, first) {
      cost_of(costs, swapped(group, second, first)) == cost_of(costs, group)
    }
  } by {
    swap_changes_two_bits(group, second, first, first)
  }
}

proof fn alike_units_pay_the_same(costs: Costs, split: Split) {
  require is_nucleolus(costs, split)
  claim treats_alike_units_equally(costs, split)

  prove every first in 0..costs.unit_count {
    every second in 0..costs.unit_count {
      if are_alike(costs, first, second) { split.shares[first] == split.shares[second] }
    }
  } by {
    alike_both_ways(costs, first, second)
    alike_unit_pays_no_more(costs, split, first, second)
    alike_unit_pays_no_more(costs, split, second, first)
  }
}
