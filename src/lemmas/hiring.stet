part of hiring

// `best` is a piece from its offer, with the known hire for the rest of the need.
spec fn starts(offers: [Offer], known: [Best], need: Int, best: Best) -> Bool {
  if not (0 < need <= known.size and best.offer < offers.size) { return false }
  rest = known[max(need - offers[best.offer].size, 0)]
  best.cost == rest.cost + offers[best.offer].price and best.pieces == rest.pieces + 1
}

// Starting with a piece from the other offer would be no better.
spec fn beats_start(offers: [Offer], known: [Best], need: Int, best: Best, other: Int) -> Bool {
  if not (0 < need <= known.size and best.offer < offers.size and 0 <= other < offers.size) {
    return false
  }

  rest = known[max(need - offers[other].size, 0)]
  if best.cost != rest.cost + offers[other].price {
    return best.cost < rest.cost + offers[other].price
  }

  if best.pieces != rest.pieces + 1 { return best.pieces < rest.pieces + 1 }
  offers[best.offer].size >= offers[other].size
}

spec fn is_best_start(offers: [Offer], known: [Best], need: Int, best: Best) -> Bool {
  starts(offers, known, need, best)
    and every other in 0..offers.size { beats_start(offers, known, need, best, other) }
}

spec fn are_best(offers: [Offer], by_need: [Best]) -> Bool {
  by_need.size > 0
    and by_need[0].cost == 0
    and by_need[0].pieces == 0
    and every need in 1..by_need.size { is_best_start(offers, by_need, need, by_need[need]) }
}

proof fn cost_is_least(offers: [Offer], by_need: [Best], need: Int) {
  require are_best(offers, by_need), need < by_need.size
  claim by_need[max(need, 0)].cost == least_price(offers, need)
  decreases max(need, 0)

  if need > 0 {
    prove every at in 0..offers.size {
      by_need[max(need - offers[at].size, 0)].cost == least_price(offers, need - offers[at].size)
    } by {
      cost_is_least(offers, by_need, need - offers[at].size)
    }

    least_start_is(by_need[need].cost, by_need[need].offer, offers.size, offers, need)
  }
}

proof fn least_start_is(cost: Int, first: Int, end: Int, offers: [Offer], need: Int) {
  require need > 0, 1 <= end <= offers.size, 0 <= first < offers.size
  require cost == offers[first].price + least_price(offers, need - offers[first].size)
  require every at in 0..offers.size {
    cost <= offers[at].price + least_price(offers, need - offers[at].size)
  }

  claim cost <= least_starting_below(end, offers, need)
  claim if first < end { cost == least_starting_below(end, offers, need) }

  if end > 1 { least_start_is(cost, first, end - 1, offers, need) }
}

// The hire that's found by taking one piece after another.
spec fn counts_for(offers: [Offer], by_need: [Best], need: Int) -> [Int] {
  claim result.size == offers.size, every count in result { count >= 0 }
  decreases max(need, 0)

  if not (0 < need < by_need.size and by_need[need].offer < offers.size) {
    return offers.map(_ => 0)
  }

  first = by_need[need].offer
  rest = counts_for(offers, by_need, max(need - offers[first].size, 0))
  rest.with_item_at(first, rest[first] + 1)
}

proof fn one_more_piece(offers: [Offer], fewer: [Int], more: [Int], offer: Int) {
  require 0 <= offer < offers.size, fewer.size == offers.size
  require more == fewer.with_item_at(offer, fewer[offer] + 1)
  claim capacity_of(offers, more) == capacity_of(offers, fewer) + offers[offer].size
  claim price_of(offers, more) == price_of(offers, fewer) + offers[offer].price
  claim more.sum() == fewer.sum() + 1
}

proof fn counts_add_up(offers: [Offer], by_need: [Best], need: Int) {
  require are_best(offers, by_need), 0 <= need < by_need.size

  spec counts = counts_for(offers, by_need, need)
  claim meets(offers, counts, need)
  claim price_of(offers, counts) == by_need[need].cost, counts.sum() == by_need[need].pieces

  decreases need

  if need > 0 {
    first = by_need[need].offer
    left = max(need - offers[first].size, 0)
    counts_add_up(offers, by_need, left)
    one_more_piece(offers, counts_for(offers, by_need, left), counts, first)
  }
}

// Any hire that meets the need, less one of its pieces, meets what's left of the need.
proof fn without_piece(offers: [Offer], counts: [Int], need: Int, offer: Int) {
  require meets(offers, counts, need), 0 <= offer < offers.size, counts[offer] > 0

  spec fewer = counts.with_item_at(offer, counts[offer] - 1)
  claim meets(offers, fewer, max(need - offers[offer].size, 0))
  claim price_of(offers, counts) == price_of(offers, fewer) + offers[offer].price
  claim counts.sum() == fewer.sum() + 1

  one_more_piece(offers, fewer, counts, offer)
}

proof fn none_is_cheaper(offers: [Offer], by_need: [Best], need: Int, other: [Int]) {
  require are_best(offers, by_need), 0 <= need < by_need.size, meets(offers, other, need)
  claim by_need[need].cost <= price_of(offers, other)
  claim if by_need[need].cost == price_of(offers, other) { by_need[need].pieces <= other.sum() }
  decreases need

  if need > 0 and other.find_where(count => count > 0) is some(offer) {
    fewer = other.with_item_at(offer, other[offer] - 1)
    without_piece(offers, other, need, offer)
    none_is_cheaper(offers, by_need, max(need - offers[offer].size, 0), fewer)
    prove is_best_start(offers, by_need, need, by_need[need])
  }
}

// An equally good hire could start with any of its pieces, so none is larger than the one taken.
proof fn no_piece_is_larger(offers: [Offer], by_need: [Best], need: Int, other: [Int], offer: Int) {
  require are_best(offers, by_need), 0 < need < by_need.size, meets(offers, other, need)
  require price_of(offers, other) == by_need[need].cost, other.sum() == by_need[need].pieces
  require 0 <= offer < offers.size, other[offer] > 0
  claim by_need[need].offer < offers.size and offers[offer].size <= offers[by_need[need].offer].size

  fewer = other.with_item_at(offer, other[offer] - 1)
  without_piece(offers, other, need, offer)
  none_is_cheaper(offers, by_need, max(need - offers[offer].size, 0), fewer)
}

proof fn ties_go_to_largest(offers: [Offer], by_need: [Best], need: Int, other: [Int]) {
  require are_best(offers, by_need), 0 <= need < by_need.size, meets(offers, other, need)
  require price_of(offers, other) == by_need[need].cost, other.sum() == by_need[need].pieces
  claim has_most_of_largest(offers, counts_for(offers, by_need, need), other)
  decreases need

  if need > 0 {
    first = by_need[need].offer
    if other[first] > 0 {
      fewer = other.with_item_at(first, other[first] - 1)
      without_piece(offers, other, need, first)
      ties_go_to_largest(offers, by_need, max(need - offers[first].size, 0), fewer)
    } else {
      // The other hire lacks the piece that was taken, and has none that's larger.
      prove counts_for(offers, by_need, need)[first] > other[first]
      prove every at in 0..offers.size {
        if other[at] > 0 { offers[at].size <= offers[first].size }
      } by {
        no_piece_is_larger(offers, by_need, need, other, at)
      }
    }
  }
}

proof fn counts_are_best(offers: [Offer], by_need: [Best], need: Int) {
  require are_best(offers, by_need), 0 <= need < by_need.size

  spec counts = counts_for(offers, by_need, need)
  claim is_best_hire(offers, counts, need), price_of(offers, counts) == by_need[need].cost

  counts_add_up(offers, by_need, need)
  prove every other: AnyHire {
    if meets(offers, other.counts, need) { is_as_good(offers, counts, other.counts) }
  } by {
    none_is_cheaper(offers, by_need, need, other.counts)
    if price_of(offers, other.counts) == by_need[need].cost
        and other.counts.sum() == by_need[need].pieces {
      ties_go_to_largest(offers, by_need, need, other.counts)
    }
  }
}
