// Costs for the tests of several modules.
import random
import ./amounts { money }
import ./costs { Cost, Costs }
import ./groups { Group, UnitCount }

pub fn costs_by(unit_count: UnitCount, cost_of: fn(Group) -> Cost) -> Costs {
  var alone: List<Cost> = [0]
  for group in 1..=groups.everyone(unit_count) { alone.push(cost_of(group)) }
  Costs { unit_count, alone }
}

// Costs that depend only on how many units a group has.
pub fn by_size(costs: [Cost]) -> Costs {
  costs_by(costs.size, group => costs[groups.members(group).size - 1])
}

// Writes a costs file, with the smallest groups first. With a seed, it shuffles each line's names,
// and the lines that come after the single units'.
pub fn costs_file(names: [Text], costs: Costs, seed: u32? = none) -> Text {
  var rng = random.new(seed else 0)
  var lines = groups.by_size(costs.unit_count).map(group => {
    var named = groups.members(group).map(unit => names[unit])
    if seed is not none { rng.shuffle(edit named) }
    "{named.join("+")} = {money(costs.alone[group])}\n"
  })

  if seed is not none { rng.shuffle(edit lines[costs.unit_count..]) }
  lines.join("")
}

pub type Shape =
  | ties       // a few cents each, so that many groups are equally happy
  | arbitrary  // no pattern, so that there's seldom a split that satisfies everyone
  | discounts  // cheaper for each unit in a larger group, so that there usually is one
  | extreme    // nearly free, or nearly the largest cost

pub data Sample { unit_count: UnitCount, shape: Shape, seed: u32 }

pub fn Sample.costs(self) -> Costs {
  var rng = random.new(@seed)
  costs_by(@unit_count, group => {
    size = groups.members(group).size
    match @shape {
      :ties => size + rng.below(3)
      :arbitrary => rng.below(1_000_000)
      :discounts => size * (1000 - 20 * size) + rng.below(100)
      :extreme => if rng.below(2) == 0 { rng.below(9) } else { Int.max_value() - rng.below(9) }
    }
  })
}

// Costs that some split in whole cents satisfies, but only just. A few groups have nothing to spare
// under it, and nor have the units outside them, so any rounding is apt to overcharge one.
pub fn tight_costs(unit_count: UnitCount, edit rng: random.Rng) -> Costs {
  everyone = groups.everyone(unit_count)
  var tight: List<Group> = [everyone]
  for _ in 2..unit_count {
    group = rng.below(everyone)
    tight.extend([group, everyone - group])
  }

  shares = List.filled_by(unit_count, _ => rng.below(1000))
  costs_by(unit_count, group => {
    spare = if tight.has(group) { 0 } else { 20 + rng.below(40) }
    groups.members(group).sum(unit => shares[unit]) + spare
  })
}
