// Costs for the tests of several modules.
import random
import ./costs { Cost, Costs }
import ./groups { Group, UnitCount }

pub fn costs_by(unit_count: UnitCount, cost_of: fn(Group) -> Cost) -> Costs {
  var alone: List<Cost> = [0]
  for group in 1..=groups.everyone(unit_count) { alone.push(cost_of(group)) }
  Costs { unit_count, alone }
}

// Costs that depend only on how many units a group has.
pub fn by_size(costs: [Cost]) -> Costs {
  costs_by(costs.size, group => costs[groups.members(group).size - 1])
}

pub type Shape =
  | ties       // a few cents each, so that many groups are equally happy
  | arbitrary  // no pattern, so that there's seldom a split that satisfies everyone
  | discounts  // cheaper for each unit in a larger group, so that there usually is one
  | extreme    // nearly free, or nearly the largest cost

pub data Sample { unit_count: UnitCount, shape: Shape, seed: u32 }

pub fn Sample.costs(self) -> Costs {
  var rng = random.new(@seed)
  costs_by(@unit_count, group => {
    size = groups.members(group).size
    match @shape {
      :ties => size + rng.below(3)
      :arbitrary => rng.below(1_000_000)
      :discounts => size * (1000 - 20 * size) + rng.below(100)
      :extreme => if rng.below(2) == 0 { rng.below(9) } else { Int.max_value() - rng.below(9) }
    }
  })
}
