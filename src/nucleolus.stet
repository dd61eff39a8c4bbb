// Finds the nucleolus, by successive linear programs.
//
// Each program moves money between the units, to make the least happy of the *open* groups as happy
// as possible without hurting a *settled* one. The groups that stop it from doing better are then
// settled. Every program settles at least one, and the split is the nucleolus once none is open.
part lemmas/nucleolus

import ./costs { Costs, Split }
import ./covers { Counted, Cover }
import ./groups { Group, Unit }
import ./simplex { Column, Optimum }
import ./terms {
  Change, are_alike, are_most_overcharged, cost_of, every_split_overcharges,
  figures_show_overcharge, helps, hurts_one_no_happier, is_held_back, is_in, is_nucleolus,
  overcharges_nobody, paid, saved, swapped, treats_alike_units_equally, whole,
}

pub data Solution {
  split: Split,
  obstacle: Cover?,  // if every split overcharges some group, the groups whose costs prove it
}

// Finds the nucleolus, and checks it against the solver's evidence.
pub fn solve(costs: Costs) -> Solution {
  claim is_nucleolus(costs, result.split)
  claim treats_alike_units_equally(costs, result.split)
  claim (result.obstacle is none) == overcharges_nobody(costs, result.split)
  claim if result.obstacle is some(cover) { every_split_overcharges(costs, cover.groups) }
  claim if result.obstacle is some(cover) {
    figures_show_overcharge(costs, cover)
      and are_most_overcharged(costs, result.split, cover.groups)
  }

  (split, evidence) = search(costs)
  if not covers.prove_nucleolus(evidence, costs, split) {
    panic("the solver's split is the nucleolus")
  }

  proof alike_units_pay_the_same(costs, split)
  if costs.satisfies_everyone(split) { return Solution { split, obstacle: none } }

  // The first stage's cover holds back the least happy groups.
  obstacle = evidence[0]
  if not obstacle.proves_overcharge(costs) or not obstacle.has_only_most_overcharged(costs, split) {
    panic("the least happy groups prove the overcharge")
  }

  Solution { split, obstacle }
}

// Returns the nucleolus, and each stage's cover.
fn search(costs: Costs) -> (Split, List<Cover>) {
  // Any split of the bill will do to start from.
  var split = Split { shares: List.filled(costs.unit_count, i128(0)) }
  split.shares[0] = costs.bill()

  var open = List<Group>()
  for group in 1..costs.everyone() { open.push(group) }

  var evidence = List<Cover>()
  while not open.is_empty() {
    optimum = solve_stage(costs, split, open)
    split = moved(split, optimum)
    open.retain(group => optimum.amounts[group] == 0)
    evidence.push(cover_of(optimum))
  }

  (split, evidence)
}

// Solves the dual of a stage's program, since that has at most 8 equations, where the program
// itself has one for each group. The dual gives each group a weight, so that every unit is covered
// equally often and the open groups' weights add up to 1, and it minimizes the open groups'
// weighted savings.
//
// Column 0 is how often each unit is covered, and the others are the groups. The first prices are
// the change in each unit's share, and the last is what the least happy open group then saves.
fn solve_stage(costs: Costs, split: Split, open: [Group]) -> Optimum {
  unit_count = costs.unit_count
  var columns: List<Column> = [Column { entries: List.filled(unit_count, -1) + [0], cost: 0 }]
  for group in 1..costs.everyone() {
    is_open = open.has(group)
    columns.push(Column {
      entries: List.filled_by(unit_count, unit => Int(groups.has(group, unit))) + [Int(is_open)],
      cost: if is_open { costs.savings(split, group) } else { 0 },
    })
  }

  // Any open group covers each unit once, together with the other units one by one. Its own units
  // fill the rest of the basis, at a weight of 0.
  var start: List<Size> = [0, open[0]]
  left_out = groups.members(open[0])[0]
  for unit in 0..unit_count {
    if unit != left_out { start.push(groups.alone(unit)) }
  }

  simplex.minimize(columns, List.filled(unit_count, 0) + [1], start)
}

// Adds the changes that a stage found to the shares.
//
// Reducing the result keeps the solver within an i128. Its denominator then divides the product of
// two determinants of 0s and 1s, of at most 13 and 8 rows, so it's below 2^20, and a cost has 63
// bits.
fn moved(split: Split, optimum: Optimum) -> Split {
  var shares = List<i128>()
  for unit, share in split.shares {
    shares.push(share * optimum.denominator + optimum.prices[unit])
  }

  Split { shares, parts_per_cent: split.parts_per_cent * optimum.denominator }.reduced()
}

// Returns a stage's weights as a cover, with the smallest whole counts.
fn cover_of(optimum: Optimum) -> Cover {
  var divisor = 0
  for amount in optimum.amounts { divisor = divisor.gcd(amount) }

  var counted = List<Counted>()
  for group in 1..optimum.amounts.size {
    count = optimum.amounts[group] / divisor
    if count > 0 { counted.push(Counted { group, count }) }
  }

  Cover { groups: counted, times: optimum.amounts[0] / divisor }
}
