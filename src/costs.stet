// What each group would pay alone, and what it saves by a split of the whole bill.
import ./groups { Group, UnitCount }
import ./terms { adds_up, overcharges_nobody, paid, saved, whole }

// An amount in cents.
pub type Cost = Int where it >= 0

// `alone` is indexed by group. Its first item stands for the empty group, and is never read.
pub data Costs { unit_count: UnitCount, alone: List<Cost> } where alone.size == 1 << unit_count

pub fn Costs.everyone(self) -> Group { groups.everyone(@unit_count) }

pub fn Costs.bill(self) -> Cost { @alone[@everyone()] }

// Each unit's share, as an exact fraction. A cent is cut into `parts_per_cent` parts, and the
// shares count those. A negative share is paid to the unit.
pub data Split { shares: List<i128>, parts_per_cent: i128 = 1 } where parts_per_cent >= 1

// Returns what a group's members pay in all, in the split's parts.
pub fn Split.paid_by(self, group: Group) -> i128 {
  require @shares.size <= groups.max_units
  claim result == paid(@shares, group)

  var total: i128 = 0
  for unit, share in @shares {
    if groups.has(group, unit) { total += share }
  }

  total
}

// Returns how much less a group pays than it would alone, in the split's parts. This is how happy
// the group is, and it's negative if the group is overcharged.
pub fn Costs.savings(self, split: Split, group: Group) -> i128 {
  require split.shares.size == @unit_count, group <= @everyone()
  claim result == saved(self, split, group)

  split.parts_per_cent * @alone[group] - split.paid_by(group)
}

// Returns the most that any group pays beyond its own cost, in the split's parts, or 0 if none
// does.
pub fn Costs.worst_overcharge(self, split: Split) -> i128 {
  require split.shares.size == @unit_count
  claim result >= 0, every group in 1..whole(self) { -saved(self, split, group) <= result }
  claim result == 0 or any group in 1..whole(self) { -saved(self, split, group) == result }

  var worst: i128 = 0
  for group in 1..@everyone() { worst = max(worst, -@savings(split, group)) }
  worst
}

// Returns true if the split adds up to the bill, and no group pays more than it would alone.
pub fn Costs.satisfies_everyone(self, split: Split) -> Bool {
  require split.shares.size == @unit_count
  claim result == (adds_up(self, split) and overcharges_nobody(self, split))

  @savings(split, @everyone()) == 0 and @worst_overcharge(split) == 0
}

// Returns the same split in lowest terms.
pub fn Split.reduced(self) -> Split {
  var divisor = @parts_per_cent
  for share in @shares { divisor = gcd(divisor, share.abs()) }

  Split { shares: @shares.map(share => share / divisor), parts_per_cent: @parts_per_cent / divisor }
}

fn gcd(a: i128, b: i128) -> i128 {
  if b == 0 { a } else { gcd(b, a % b) }
}
