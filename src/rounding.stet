// Turns exact shares into whole cents.
import ./costs { Costs, Split }
import ./groups { Group }

// Rounds each share up or down to a cent, so that they still add up to the bill.
//
// Of the ways to do that, it takes the one whose worst overcharge is least, and then the one that's
// nearest to the exact shares. If that leaves a tie, the earlier units pay the odd cents.
pub fn to_cents(costs: Costs, exact: Split) -> Split {
  require exact.shares.size == costs.unit_count

  List
      .filled_by(costs.everyone() + 1, raised => round_up_only(exact, raised))
      .filter(cents => is_rounding(costs, exact, cents))
      .min_by(cents => (costs.worst_overcharge(cents), distance(exact, cents)))
    else panic("the exact shares add up to the bill, so some rounding does")
}

// Rounds every share down, and adds a cent to those of the units in `raised`.
fn round_up_only(exact: Split, raised: Group) -> Split {
  Split {
    shares: List.filled_by(
      exact.shares.size,
      unit => exact.shares[unit].floor_div(exact.parts_per_cent) + Int(groups.has(raised, unit)),
    ),
  }
}

fn is_rounding(costs: Costs, exact: Split, cents: Split) -> Bool {
  for unit in 0..costs.unit_count {
    if moved_by(exact, cents, unit) >= exact.parts_per_cent { return false }
  }

  costs.savings(cents, costs.everyone()) == 0
}

// Returns how far rounding moved a unit's share, in the exact split's parts.
fn moved_by(exact: Split, cents: Split, unit: Int) -> i128 {
  (cents.shares[unit] * exact.parts_per_cent - exact.shares[unit]).abs()
}

fn distance(exact: Split, cents: Split) -> i128 {
  var total: i128 = 0
  for unit in 0..exact.shares.size { total += moved_by(exact, cents, unit) }
  total
}
