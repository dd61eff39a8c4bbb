part of payable

spec fn begins_with(cents: Split, first: Split) -> Bool {
  first.shares.size <= cents.shares.size
    and every unit, share in first.shares { cents.shares[unit] == share }
}

// Each of the first shares is less than five cents from the exact one.
spec fn starts_nearby(exact: Split, first: Split) -> Bool {
  first.shares.size <= exact.shares.size and every unit, share in first.shares {
    (share - 5) * exact.parts_per_cent < exact.shares[unit] < (share + 5) * exact.parts_per_cent
  }
}

// The first shares settle what a group of those units pays, and so what all the others pay.
proof fn first_shares_decide(costs: Costs, first: Split, cents: Split, group: Group) {
  require cents.shares.size == costs.unit_count, begins_with(cents, first)
  require 1 <= group < 1 << first.shares.size
  claim paid(cents.shares, group) == paid(first.shares, group)
  claim paid(cents.shares, whole(costs) - group) == cents.shares.sum() - paid(cents.shares, group)

  prove every unit in first.shares.size..costs.unit_count { not is_in(group, unit) }

  prove paid(cents.shares, group) == paid(first.shares, group) by {
    sum_join(
      range_list(0, first.shares.size),
      range_list(first.shares.size, costs.unit_count),
      unit => if is_in(group, unit) { cents.shares.get(unit) else 0 } else { 0 },
    )
  }
}

// However the other units pay the rest of the bill, some group is overcharged.
spec fn always_overcharges(costs: Costs, first: Split) -> Bool {
  every cents: Split {
    if cents.parts_per_cent == 1 and adds_up(costs, cents) and begins_with(cents, first) {
      not overcharges_nobody(costs, cents)
    }
  }
}

proof fn overcharge_is_settled(costs: Costs, first: Split, group: Group) {
  require first.shares.size < costs.unit_count, 1 <= group < 1 << first.shares.size
  require paid(first.shares, group) > cost_of(costs, group)
    or cost_of(costs, whole(costs)) - paid(first.shares, group)
      > cost_of(costs, whole(costs) - group)
  claim always_overcharges(costs, first)

  prove every cents: Split {
    if cents.parts_per_cent == 1 and adds_up(costs, cents) and begins_with(cents, first) {
      not overcharges_nobody(costs, cents)
    }
  } by {
    first_shares_decide(costs, first, cents, group)
  }
}
