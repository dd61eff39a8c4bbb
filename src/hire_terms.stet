// The terms that the claims about plans are stated in. They follow the rules for plans in
// README.md, and call none of the program's code.
import ./hiring { Offer }
import ./plan { Item, Plan }
import ./pricing { DaysHire }
import ./terms { is_in }

// A hire is a count of pieces for each offer. These are its sizes and its prices added up.
pub spec fn capacity_of(offers: [Offer], counts: [Int]) -> Int {
  range_list(0, offers.size).sum(at => (counts.get(at) else 0) * offers[at].size)
}

pub spec fn price_of(offers: [Offer], counts: [Int]) -> Int {
  range_list(0, offers.size).sum(at => (counts.get(at) else 0) * offers[at].price)
}

pub spec fn meets(offers: [Offer], counts: [Int], need: Int) -> Bool {
  counts.size == offers.size
    and (every count in counts { count >= 0 })
    and capacity_of(offers, counts) >= need
}

// The price decides between two hires, then how many pieces they have, and then their sizes.
pub spec fn is_as_good(offers: [Offer], counts: [Int], other: [Int]) -> Bool {
  if price_of(offers, counts) != price_of(offers, other) {
    return price_of(offers, counts) < price_of(offers, other)
  }

  if counts.sum() != other.sum() { return counts.sum() < other.sum() }
  has_most_of_largest(offers, counts, other)
}

// It only has fewer of one size than `other` if it has more of another that's no smaller.
pub spec fn has_most_of_largest(offers: [Offer], counts: [Int], other: [Int]) -> Bool {
  counts.size == offers.size and other.size == offers.size and every at in 0..offers.size {
    counts[at] >= other[at] or any larger in 0..offers.size {
      offers[larger].size >= offers[at].size and counts[larger] > other[larger]
    }
  }
}

// Counts of any size.
pub spec data AnyHire { counts: List<Int> }

pub spec fn is_best_hire(offers: [Offer], counts: [Int], need: Int) -> Bool {
  meets(offers, counts, need) and every other: AnyHire {
    if meets(offers, other.counts, need) { is_as_good(offers, counts, other.counts) }
  }
}

// What the best hire costs, as a number that claims can add up. `Hires.counts` proves that it's so.
pub spec fn least_price(offers: [Offer], need: Int) -> Int {
  claim result >= 0
  decreases (max(need, 0), offers.size + 1)

  if need <= 0 or offers.size == 0 { 0 } else { least_starting_below(offers.size, offers, need) }
}

// The least price of a piece from one of the first offers, with the best hire for the rest.
pub spec fn least_starting_below(end: Int, offers: [Offer], need: Int) -> Int {
  claim result >= 0
  decreases (max(need, 0), max(end, 0))

  if need <= 0 or end < 1 or end > offers.size { return 0 }
  last = offers[end - 1]
  price = last.price + least_price(offers, need - last.size)
  if end == 1 { price } else { min(price, least_starting_below(end - 1, offers, need)) }
}

// Each unit's need on a day, or 0 if it isn't in the group.
pub spec fn needs_within(item: Item, group: Int, day: Int) -> [Int] {
  range_list(0, item.needs.size)
    .map(unit => if is_in(group, unit) { item.needs[unit].get(day) else 0 } else { 0 })
}

pub spec fn need_of(item: Item, group: Int, day: Int) -> Int {
  needs = needs_within(item, group, day)
  if item.is_shared { needs.max() else 0 } else { needs.sum() }
}

pub spec fn cost_of_days(item: Item, group: Int, day_count: Int) -> Int {
  range_list(0, day_count).sum(day => least_price(item.offers, need_of(item, group, day)))
}

pub spec fn cost_of_items(items: [Item], group: Int) -> Int {
  items.sum(item => cost_of_days(item, group, item.needs[0].size))
}

// It's the best hire for what the group needs of that item on that day, and its cost is its price.
pub spec fn is_right_for(plan: Plan, group: Int, hire: DaysHire) -> Bool {
  item = plan.items.get(hire.item) else return false
  hire.day < item.needs[0].size
    and hire.need == need_of(item, group, hire.day)
    and hire.need > 0
    and is_best_hire(item.offers, hire.counts, hire.need)
    and hire.cost == price_of(item.offers, hire.counts)
}

// Each of the item's first days has a hire, if the group needs any then.
pub spec fn leaves_out_no_day(
  hired: [DaysHire],
  at: Int,
  item: Item,
  group: Int,
  day_count: Int,
) -> Bool {
  every day in 0..day_count {
    need_of(item, group, day) == 0 or any hire in hired { hire.item == at and hire.day == day }
  }
}
