// Units are numbered from 0, and a group of them is a number with a bit for each.

pub const max_units = 7  // This limit comes from the spec.

pub type UnitCount = Int where 1 <= it <= max_units
pub type Unit = Int where 0 <= it < max_units
pub type Group = Int where 0 <= it < 1 << max_units

pub fn alone(unit: Unit) -> Group { 1 << unit }

// Returns the group that pays the whole bill. It has the highest number, so the groups that could
// walk away from the bill are `1..everyone(unit_count)`.
pub fn everyone(unit_count: UnitCount) -> Group { (1 << unit_count) - 1 }

pub fn has(group: Group, unit: Unit) -> Bool { (group >> unit) & 1 == 1 }

pub fn members(group: Group) -> List<Unit> {
  claim every unit in 0..max_units { result.has(unit) == has(group, unit) }

  var units = List<Unit>()
  for unit in 0..max_units {
    if has(group, unit) { units.push(unit) }
  }

  units
}

// Lists every group as people would: the single units, then the pairs, and so on up to everyone.
pub fn by_size(unit_count: UnitCount) -> List<Group> {
  claim is_permutation(result, range_list(1, 1 << unit_count))

  // That covers this, but without it, the prover can't show that a sheet has every group's line.
  claim every group in 1..1 << unit_count { result.has(group) }

  var all = List<Group>()
  for group in 1..=everyone(unit_count) { all.push(group) }
  all.sorted_by(group => (members(group).size, members(group)))
}

expect by_size(3) == [0b001, 0b010, 0b100, 0b011, 0b101, 0b110, 0b111]
expect by_size(4)[4..10] == [0b0011, 0b0101, 0b1001, 0b0110, 0b1010, 0b1100]
expect members(alone(6)) == [6]
expect members(everyone(3)) == [0, 1, 2]
expect members(0b101_0010) == [1, 4, 6]
