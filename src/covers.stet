// The evidence for an answer, and the checks that accept it. They trust nothing that the solver
// does.
//
// A *cover* is a list of groups, some counted more than once, that has every unit in it equally
// often. Its groups pay that many whole bills between them, however the bill is split. So a change
// that helps one of them has to hurt another.
part lemmas/covers

import ./costs { Costs, Split }
import ./groups { Group }
import ./terms {
  AnySplit, Change, adds_up, are_most_overcharged, cost_in_all, cost_of, every_split_overcharges,
  figures_show_overcharge, helps, hurts_one_no_happier, is_cover, is_held_back, is_in, is_nucleolus,
  overcharges_nobody, overcharges_one_of, paid, saved, splits_bill, whole,
}

pub data Counted { group: Group, count: Int }

// `times` is how often each unit is in the groups.
pub data Cover { groups: List<Counted>, times: Int }

fn Cover.is_valid(self, costs: Costs) -> Bool {
  claim result == is_cover(costs, self)

  for unit in 0..costs.unit_count {
    if @groups.sum(each => if groups.has(each.group, unit) { each.count } else { 0 }) != @times {
      return false
    }
  }

  @groups.all(each => each.count > 0 and 1 <= each.group < costs.everyone())
}

// Returns true if the group is in this cover, and no other group in it is happier.
fn Cover.holds_back(self, costs: Costs, split: Split, group: Group) -> Bool {
  claim if result { is_held_back(costs, split, group) }

  if not @groups.any(each => each.group == group) or not @is_valid(costs) { return false }
  savings = costs.savings(split, group)
  for each in @groups {
    if costs.savings(split, each.group) > savings { return false }
  }

  proof cover_holds_back(costs, self, split, group)
  true
}

// Returns true if the split adds up to the bill, and each group is held back by one of the covers.
// This is Kohlberg's test for the nucleolus.
pub fn prove_nucleolus(covers: [Cover], costs: Costs, split: Split) -> Bool {
  claim if result { is_nucleolus(costs, split) }

  if split.shares.size != costs.unit_count { return false }
  for group in 1..costs.everyone() {
    if not covers.any(cover => cover.holds_back(costs, split, group)) { return false }
  }

  costs.savings(split, costs.everyone()) == 0
}

// Returns what the cover's groups would pay alone, in cents.
pub fn Cover.cost_alone(self, costs: Costs) -> i128 {
  claim result == cost_in_all(@groups, costs)

  var total: i128 = 0
  for each in @groups { total += i128(each.count) * costs.alone[each.group] }
  total
}

// Returns what the cover's groups pay under any split, in cents.
pub fn Cover.cost_shared(self, costs: Costs) -> i128 {
  claim result == @times * cost_of(costs, whole(costs))

  i128(@times) * costs.bill()
}

// Returns true if this cover shows that every split overcharges one of its groups.
pub fn Cover.proves_overcharge(self, costs: Costs) -> Bool {
  claim result == figures_show_overcharge(costs, self)
  claim if result { every_split_overcharges(costs, @groups) }

  if not @is_valid(costs) or @cost_alone(costs) >= @cost_shared(costs) { return false }
  proof cheap_cover_rules_out_every_split(costs, self)
  true
}

// Returns true if each of this cover's groups has the split's worst overcharge, so that none is
// blamed for a problem that it has no part in.
pub fn Cover.has_only_most_overcharged(self, costs: Costs, split: Split) -> Bool {
  claim if result { are_most_overcharged(costs, split, @groups) }

  worst = costs.worst_overcharge(split)
  worst > 0 and @groups.all(each => costs.savings(split, each.group) == -worst)
}
