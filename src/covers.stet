// The evidence for an answer, and the checks that accept it. They trust nothing that the solver
// does.
//
// A *cover* is a list of groups, some counted more than once, that has every unit in it equally
// often. Its groups pay that many whole bills between them, however the bill is split. So a change
// that helps one of them has to hurt another.
import ./costs { Costs, Split }
import ./groups { Group }

pub data Counted { group: Group, count: Int }

// `times` is how often each unit is in the groups.
pub data Cover { groups: List<Counted>, times: Int }

fn Cover.is_valid(self, costs: Costs) -> Bool {
  for unit in 0..costs.unit_count {
    if @groups.sum(each => if groups.has(each.group, unit) { each.count } else { 0 }) != @times {
      return false
    }
  }

  @groups.all(each => each.count > 0 and 1 <= each.group < costs.everyone())
}

// Returns true if the group is in this cover, and no other group in it is happier.
fn Cover.holds_back(self, costs: Costs, split: Split, group: Group) -> Bool {
  @groups.any(each => each.group == group)
    and @is_valid(costs)
    and @groups.all(each => costs.savings(split, each.group) <= costs.savings(split, group))
}

// Returns true if the split adds up to the bill, and each group is held back by one of the covers.
// This is Kohlberg's test for the nucleolus.
pub fn prove_nucleolus(covers: [Cover], costs: Costs, split: Split) -> Bool {
  if split.shares.size != costs.unit_count { return false }
  for group in 1..costs.everyone() {
    if not covers.any(cover => cover.holds_back(costs, split, group)) { return false }
  }

  costs.savings(split, costs.everyone()) == 0
}

// Returns what the cover's groups would pay alone, in cents.
pub fn Cover.cost_alone(self, costs: Costs) -> i128 {
  var total: i128 = 0
  for each in @groups { total += i128(each.count) * costs.alone[each.group] }
  total
}

// Returns what the cover's groups pay under any split, in cents.
pub fn Cover.cost_shared(self, costs: Costs) -> i128 { i128(@times) * costs.bill() }

// Returns true if this cover shows that every split overcharges one of its groups.
pub fn Cover.proves_overcharge(self, costs: Costs) -> Bool {
  @is_valid(costs) and @cost_alone(costs) < @cost_shared(costs)
}
