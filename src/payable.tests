import random
import ./samples { tight_costs }

// The rule in NOTES.md, by trying every split of five units that's within five cents.
fn plain_nearest(costs: Costs, exact: Split) -> List<i128> {
  var best = List<i128>(), least_moved = i128.max_value()
  for digits in 0..11.pow(5) {
    cents = List.filled_by(
      5,
      unit => exact.shares[unit] / exact.parts_per_cent + digits / 11.pow(unit) % 11 - 5,
    )

    if cents.sum() != costs.bill() { continue }
    moves =
      List.filled_by(5, unit => (cents[unit] * exact.parts_per_cent - exact.shares[unit]).abs())
    if moves.any(move => move >= 5 * exact.parts_per_cent) { continue }
    if not costs.satisfies_everyone(Split { shares: cents }) { continue }
    if moves.sum() < least_moved or (moves.sum() == least_moved and cents > best) {
      (best, least_moved) = (cents, moves.sum())
    }
  }

  best
}

test "a rounding that satisfies every group is kept, or else the nearest such split is taken" {
  var rng = random.new(1), moved_further = 0
  for _ in 0..2000 {
    costs = tight_costs(5, edit rng)
    solution = nucleolus.solve(costs)
    rounded = rounding.to_cents(costs, solution.split)
    if costs.satisfies_everyone(rounded) {
      expect shares(costs, solution) == rounded
    } else {
      expect shares(costs, solution).shares == plain_nearest(costs, solution.split)
      moved_further += 1
    }
  }

  expect moved_further >= 5
}
