// Finds the cheapest pieces to hire for one item on one day.
part lemmas/hiring

import ./costs { Cost }
import ./hire_terms {
  AnyHire, capacity_of, has_most_of_largest, is_as_good, is_best_hire, least_price,
  least_starting_below, meets, price_of,
}

pub const max_quantity = 10_000  // README.md gives users this limit, for both sizes and needs.

pub type PieceSize = Int where 1 <= it <= max_quantity

// As many pieces as are wanted, at this price each for a day.
pub data Offer { size: PieceSize, price: Cost }

// The best hire for some need: its cost, how many pieces it has, and the offer that its largest
// piece comes from. Its other pieces are the best hire for the need that's left.
data Best { cost: i128, pieces: Int, offer: Size }

// The best hire for every need up to some limit, which all the groups and days can then look up.
pub type Hires { pub readonly offers: List<Offer>, pub readonly limit: Size, by_need: List<Best> }
  claim @by_need.size == @limit + 1, are_best(@offers, @by_need)

pub fn Hires.up_to(limit: Size, offers: [Offer]) -> Hires {
  require not offers.is_empty()
  claim result.limit == limit and result.offers == offers

  var by_need: List<Best> = [Best { cost: 0, pieces: 0, offer: 0 }]
  for done in 0..limit {
    invariant by_need.size == done + 1 and are_best(offers, by_need)

    by_need.push(next_best(offers, by_need))
  }

  Hires { offers, limit, by_need }
}

// Returns the best hire for the first need that `known` doesn't have.
fn next_best(offers: [Offer], known: [Best]) -> Best {
  proved require offers.size > 0, known.size > 0
  claim is_best_start(offers, known, known.size, result)

  var best = starting_with(0, offers, known)
  for offer in 1..offers.size {
    other = starting_with(offer, offers, known)
    if is_better(other, best, offers) { best = other }
  }

  best
}

fn starting_with(offer: Size, offers: [Offer], known: [Best]) -> Best {
  rest = known[need_left(known.size, offers[offer])]
  Best { cost: rest.cost + offers[offer].price, pieces: rest.pieces + 1, offer }
}

// A piece may be larger than the need.
fn need_left(need: Size, offer: Offer) -> Size { max(need - offer.size, 0) }

// Taking the largest piece that can start an equally good hire, and doing that again for what's
// left, gives the most of the largest size, then of the next.
fn is_better(one: Best, other: Best, offers: [Offer]) -> Bool {
  (one.cost, one.pieces, -offers[one.offer].size)
    < (other.cost, other.pieces, -offers[other.offer].size)
}

pub fn Hires.cost(self, need: Size) -> i128 {
  require need <= @limit
  claim result == least_price(@offers, need)

  proof cost_is_least(@offers, @by_need, need)
  @by_need[need].cost
}

// Returns how many pieces to hire from each offer.
pub fn Hires.counts(self, need: Size) -> List<Int> {
  require need <= @limit
  claim is_best_hire(@offers, result, need), price_of(@offers, result) == least_price(@offers, need)

  proof counts_are_best(@offers, @by_need, need)
  proof cost_is_least(@offers, @by_need, need)
  var counts = List.filled(@offers.size, 0), left = need
  while left > 0 {
    invariant every at in 0..counts.size {
      counts[at] + counts_for(@offers, @by_need, left)[at]
        == counts_for(@offers, @by_need, need)[at]
    }

    offer = @by_need[left].offer
    counts[offer] += 1
    left = need_left(left, @offers[offer])
  }

  prove counts == counts_for(@offers, @by_need, need)
  counts
}
