fn hire(need: Size, offers: [(PieceSize, Cost)]) -> (List<Int>, i128) {
  hires = Hires.up_to(need, offers.map(((size, price)) => Offer { size, price }))
  (hires.counts(need), hires.cost(need))
}

test hire {
  0, [(100, 900)]                          => ([0], 0)
  180, [(100, 900), (250, 1801)]           => ([2, 0], 1800)
  330, [(100, 900), (250, 1800)]           => ([1, 1], 2700)

  // The best rate isn't always in the cheapest hire, and a larger piece may just cost less.
  6, [(3, 400), (5, 600)]                  => ([2, 0], 800)
  1, [(1, 250), (10_000, 249)]             => ([0, 1], 249)

  // Ties go to the fewest pieces, and only then to the largest.
  6, [(1, 1), (3, 3), (4, 4)]              => ([0, 2, 0], 6)
  60, [(10, 1), (30, 3), (40, 4), (50, 5)] => ([1, 0, 0, 1], 6)
  3, [(5, 20), (8, 20)]                    => ([0, 1], 20)
  7, [(1, 0), (3, 0), (2, 0)]              => ([0, 3, 0], 0)
}

expect hire(70_000, [(1, Int.max_value())]) == ([70_000], i128(70_000) * Int.max_value())

// Tries every count of every offer, which come with the largest size first.
fn plain_hire(need: Size, offers: [(PieceSize, Cost)]) -> (List<Int>, i128) {
  var all: List<List<Int>> = [[]]
  for (size, _) in offers {
    all = all.flat_map(start => List.filled_by(need / size + 2, count => (copy start) + [count]))
  }

  var best: (Int, Int, List<Int>)? = none
  for counts in all {
    var capacity = 0, cost = 0
    for at, (size, price) in offers {
      capacity += counts[at] * size
      cost += counts[at] * price
    }

    rank = (cost, counts.sum(), counts.map(count => -count))
    if capacity >= need and (best is none or (best is some(old_rank) and rank < old_rank)) {
      best = rank
    }
  }

  (cost, _, negated) = best else panic("enough of any one size meets the need")
  (negated.map(count => -count), cost)
}

// Small sizes and prices, so that there are many ties.
type Small = Int where 0 <= it <= 8
type SmallOffers = List<(Small, Small)> where 1 <= it.size <= 4

test "every need gets the hire that trying them all would give" (drawn: SmallOffers, flat: Bool) {
  var offers = List<(PieceSize, Cost)>()
  for (size, price) in drawn {
    if offers.any(offer => offer.0 == size + 1) { continue }
    offers.push((size + 1, if flat { size + 1 + price / 8 } else { price }))
  }

  largest_first = offers.sorted_by(offer => -offer.0)
  hires = Hires.up_to(14, offers.map(((size, price)) => Offer { size, price }))
  for need in 0..=14 {
    (counts, cost) = plain_hire(need, largest_first)
    expect hires.cost(need) == cost
    for at, count in hires.counts(need) {
      expect count == counts[largest_first.find(offers[at]) else panic("it's only sorted")]
    }
  }
}
