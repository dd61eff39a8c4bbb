part of rounding

spec fn is_raised_by(exact: Split, cents: Split, raised: Int) -> Bool {
  cents.parts_per_cent == 1
    and cents.shares.size == exact.shares.size
    and every unit, share in cents.shares {
      share == exact.shares[unit].floor_div(exact.parts_per_cent) + Int(is_in(raised, unit))
    }
}

spec fn was_raised(exact: Split, cents: Split, unit: Int) -> Bool {
  0 <= unit < exact.shares.size
    and unit < cents.shares.size
    and cents.shares[unit] > exact.shares[unit].floor_div(exact.parts_per_cent)
}

// The group of those units below `end` whose shares were rounded up.
spec fn raised_below(exact: Split, cents: Split, end: Int) -> Int {
  decreases end

  if end <= 0 { return 0 }
  raised_below(exact, cents, end - 1)
    + if was_raised(exact, cents, end - 1) { 1 << (end - 1) } else { 0 }
}

proof fn adding_a_unit(group: Group, added: Unit, unit: Unit) {
  require group < 1 << added
  claim is_in(group + (1 << added), unit) == (is_in(group, unit) or unit == added)
}

proof fn raised_units_are_found(exact: Split, cents: Split, end: Int, unit: Unit) {
  require 0 <= end <= groups.max_units
  decreases end
  claim 0 <= raised_below(exact, cents, end) < 1 << end
  claim is_in(raised_below(exact, cents, end), unit)
    == (unit < end and was_raised(exact, cents, unit))

  if end > 0 {
    raised_units_are_found(exact, cents, end - 1, unit)
    adding_a_unit(raised_below(exact, cents, end - 1), end - 1, unit)
  }
}

// Every rounding is one of those that `to_cents` tries.
proof fn rounding_is_tried(costs: Costs, exact: Split, cents: Split) {
  require rounds(costs, exact, cents)
  claim 0 <= raised_below(exact, cents, costs.unit_count) <= whole(costs)
  claim is_raised_by(exact, cents, raised_below(exact, cents, costs.unit_count))

  raised_units_are_found(exact, cents, costs.unit_count, 0)
  prove every unit, share in cents.shares {
    share
      == exact.shares[unit].floor_div(exact.parts_per_cent)
        + Int(is_in(raised_below(exact, cents, costs.unit_count), unit))
  } by {
    raised_units_are_found(exact, cents, costs.unit_count, unit)
  }
}

proof fn every_rounding_is_listed(costs: Costs, exact: Split, listed: [Split], cents: Split) {
  require listed.size == whole(costs) + 1,
    every raised, each in listed { is_raised_by(exact, each, raised) }
  require rounds(costs, exact, cents)
  claim listed.has(cents)

  rounding_is_tried(costs, exact, cents)
}
