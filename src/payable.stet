// Chooses the shares that are paid, which have to be whole cents.
//
// They're nearly always a rounding of the nucleolus. But if several groups have nothing to spare,
// every rounding may overcharge one of them, while whole cents a little further away don't.
part lemmas/payable

import ./costs { Costs, Split }
import ./covers
import ./groups { Group }
import ./nucleolus { Solution }
import ./rounding
import ./terms {
  adds_up, cost_of, is_best_to_pay, is_in, is_solution, overcharges_nobody, paid, satisfies_nearby,
  whole,
}

// The search moves a share by less than this many cents. Its work grows with the sixth power of
// that. There's little to spare, since a sheet in command/splits.tests needs a move of 4 cents, but
// none is known that needs more.
const reach = 5

// Returns the best rounding of the nucleolus, unless that overcharges a group and some nearby split
// doesn't. Then it returns the nearest of those, and breaks a tie as rounding does.
pub fn shares(costs: Costs, solution: Solution) -> Split {
  proved require is_solution(costs, solution)
  claim is_best_to_pay(costs, solution.split, result)

  exact = solution.split
  rounded = rounding.to_cents(costs, exact)
  if costs.satisfies_everyone(rounded) { return rounded }
  if solution.obstacle is some(cover) {
    // There's nothing to search for.
    prove every other: Split {
      if adds_up(costs, other) { not overcharges_nobody(costs, other) }
    } by {
      covers.obstacle_stops(costs, cover, other)
    }

    return rounded
  }

  satisfying_splits(costs, exact, Split { shares: [] })
      .max_by(cents => (-rounding.distance(exact, cents), cents.shares))
    else rounded
}

// Lists the nearby splits that satisfy every group, and begin with the shares in `first`.
fn satisfying_splits(costs: Costs, exact: Split, first: Split) -> List<Split> {
  proved require exact.shares.size == costs.unit_count, first.parts_per_cent == 1
  proved require first.shares.size <= costs.unit_count, starts_nearby(exact, first)
  claim every cents in result { satisfies_nearby(costs, exact, cents) }
  claim every cents: Split {
    if satisfies_nearby(costs, exact, cents) and begins_with(cents, first) { result.has(cents) }
  }

  unit = first.shares.size
  if unit == costs.unit_count {
    return if costs.satisfies_everyone(first) { [first] } else { [] }
  }

  if is_hopeless(costs, first) { return [] }

  // These are the first and the last whole cents that are less than `reach` from the exact share.
  lowest = exact.shares[unit].floor_div(exact.parts_per_cent) - reach + 1
  highest = (exact.shares[unit] - 1).floor_div(exact.parts_per_cent) + reach
  var found = List<Split>()
  for share in lowest..highest + 1 {
    invariant every cents: Split {
      if satisfies_nearby(costs, exact, cents)
          and begins_with(cents, first)
          and cents.shares[unit] < share {
        found.has(cents)
      }
    }

    found.append(satisfying_splits(costs, exact, Split { shares: (copy first.shares) + [share] }))
  }

  found
}

// Returns true if a group of the first units already pays too much, or leaves too much of the bill
// to the units outside it.
fn is_hopeless(costs: Costs, first: Split) -> Bool {
  proved require first.shares.size < costs.unit_count
  claim if result { always_overcharges(costs, first) }

  for group in 1..1 << first.shares.size {
    pays = first.paid_by(group)
    others = costs.everyone() - group
    if pays > costs.alone[group] or costs.bill() - pays > costs.alone[others] {
      proof overcharge_is_settled(costs, first, group)
      return true
    }
  }

  false
}
