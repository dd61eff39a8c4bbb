// Plans for the tests of several modules, and a plain model of what their groups pay.
import random
import ./amounts { money }
import ./groups { UnitCount }

pub data PlainItem { is_shared: Bool, offers: List<(Int, Int)>, needs: List<List<Int>> }
pub data PlanSample { unit_count: UnitCount, seed: u32 }

// Sizes and needs are small, so that the model can try every hire.
pub fn PlanSample.items(self) -> List<PlainItem> {
  var rng = random.new(@seed)
  List.filled_by(1 + rng.below(3), _ => {
    var sizes: List<Int> = [2, 3, 4, 5, 7, 30]
    rng.shuffle(edit sizes)
    day_count = 1 + rng.below(3)
    PlainItem {
      is_shared: rng.below(2) == 0,
      offers: sizes[..1 + rng.below(3)].map(size => (size, 333 * rng.below(6))),
      needs: List.filled_by(@unit_count, _ => List.filled_by(day_count, _ => rng.below(4))),
    }
  })
}

// Writes the plan. Only the first item has its units in order.
pub fn PlanSample.text(self) -> Text {
  var rng = random.new(@seed), text = ""
  for at, item in @items() {
    var lines = item.offers.map(((size, price)) => "{size} for {money(price)}")
    for unit, by_day in item.needs {
      lines.push("Unit {unit} = {by_day.map(need => "{need}").join(" ")}")
    }

    if at > 0 { rng.shuffle(edit lines) }
    text.add("[Item {at}]{if item.is_shared { " shared" } else { "" }}\n{lines.join("\n")}\n")
  }

  text
}

pub fn PlainItem.need_of(self, units: [groups.Unit], day: Int) -> Int {
  needs = units.map(unit => @needs[unit][day])
  if @is_shared { needs.max() else 0 } else { needs.sum() }
}

// Tries every count of the first offer, with the best of the others.
pub fn plain_price(offers: [(Int, Int)], need: Int) -> Int {
  (size, price) = offers[0]
  enough = max(need, 0).ceil_div(size)
  var least = enough * price
  if offers.size == 1 { return least }
  for count in 0..enough {
    least = min(least, count * price + plain_price(offers[1..], need - count * size))
  }

  least
}

pub fn plain_cost(items: [PlainItem], units: [groups.Unit]) -> Int {
  var total = 0
  for item in items {
    for day in 0..item.needs[0].size { total += plain_price(item.offers, item.need_of(units, day)) }
  }

  total
}
