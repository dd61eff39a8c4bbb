// Turns exact shares into whole cents.
part lemmas/rounding

import ./costs { Costs, Split }
import ./groups { Group, Unit }
import ./terms { is_best_rounding, is_in, moved_in_all, rounds, whole }

// Rounds each share up or down to a cent, so that they still add up to the bill.
//
// Of the ways to do that, it takes the one whose worst overcharge is least, and then the one that's
// nearest to the exact shares. If that leaves a tie, the first unit pays an odd cent if it can,
// then the second, and so on.
pub fn to_cents(costs: Costs, exact: Split) -> Split {
  require exact.shares.size == costs.unit_count
  claim is_best_rounding(costs, exact, result)

  choices = all_roundings(costs, exact)
  choices.max_by(cents => (-costs.worst_overcharge(cents), -distance(exact, cents), cents.shares))
    else panic("the exact shares add up to the bill, so some rounding does")
}

fn all_roundings(costs: Costs, exact: Split) -> List<Split> {
  require exact.shares.size == costs.unit_count
  claim every cents in result { rounds(costs, exact, cents) }
  claim every cents: Split {
    if rounds(costs, exact, cents) { result.has(cents) }
  }

  candidates = List.filled_by(costs.everyone() + 1, raised => round_up_only(exact, raised))
  prove every cents: Split {
    if rounds(costs, exact, cents) { candidates.has(cents) }
  } by {
    every_rounding_is_listed(costs, exact, candidates, cents)
  }

  candidates.filter(cents => is_rounding(costs, exact, cents))
}

// Rounds every share down, and adds a cent to those of the units in `raised`.
fn round_up_only(exact: Split, raised: Group) -> Split {
  claim is_raised_by(exact, result, raised)

  Split {
    shares: List.filled_by(
      exact.shares.size,
      unit => exact.shares[unit].floor_div(exact.parts_per_cent) + Int(groups.has(raised, unit)),
    ),
  }
}

pub fn is_rounding(costs: Costs, exact: Split, cents: Split) -> Bool {
  require exact.shares.size == costs.unit_count,
    cents.shares.size == costs.unit_count,
    cents.parts_per_cent == 1
  claim result == rounds(costs, exact, cents)

  for unit in 0..costs.unit_count {
    if moved_by(exact, cents, unit) >= exact.parts_per_cent { return false }
  }

  costs.savings(cents, costs.everyone()) == 0
}

// Returns how far rounding moved a unit's share, in the exact split's parts.
fn moved_by(exact: Split, cents: Split, unit: Int) -> i128 {
  (cents.shares[unit] * exact.parts_per_cent - exact.shares[unit]).abs()
}

// Returns how far the shares were moved in all, in the exact split's parts.
pub fn distance(exact: Split, cents: Split) -> i128 {
  claim result == moved_in_all(exact, cents)

  var total: i128 = 0
  for unit in 0..exact.shares.size { total += moved_by(exact, cents, unit) }
  total
}
