// Works out from a plan what each group hires, and so what it would pay alone.
import ./costs { Cost, Costs }
import ./entries { Mistake, money }
import ./groups { Group }
import ./hiring { Hires }
import ./plan { Item, Plan }
import ./sheet { Sheet }

// Returns the sheet that has every group's cost. Fails if one is above the largest amount.
pub fn sheet_for(plan: Plan) -> Sheet {
  var totals = List.filled(1 << plan.names.size, i128(0))
  for item in plan.items {
    hires = hires_for(item)
    for group in 0..totals.size { totals[group] += cost_of_item(item, hires, group) }
  }

  var alone = List<Cost>()
  for group, total in totals {
    cost = Cost.of(total) else fail Mistake {
      message: "{sheet.label_among(plan.names, group)} would cost {money(total)}, "
        + "but amounts go up to {money(Int.max_value())}",
    }

    alone.push(cost)
  }

  Sheet { names: plan.names, costs: Costs { unit_count: plan.names.size, alone } }
}

// What a group hires of one of the plan's items on one day. `counts` has a number for each offer.
pub data DaysHire { item: Size, day: Size, need: Size, counts: List<Int>, cost: i128 }

// Lists what a group hires, by item and then by day. Days on which it needs none are left out.
pub fn hired_by(plan: Plan, group: Group) -> List<DaysHire> {
  var hired = List<DaysHire>()
  for at, item in plan.items {
    hires = hires_for(item)
    for day in 0..item.day_count() {
      need = item.need(group, day)
      if need == 0 { continue }
      hired.push(DaysHire {
        item: at,
        day,
        need,
        counts: hires.counts(need),
        cost: hires.cost(need),
      })
    }
  }

  hired
}

// No group needs more than all the units do together.
fn hires_for(item: Item) -> Hires {
  everyone = groups.everyone(item.needs.size)
  var most = 0
  for day in 0..item.day_count() { most = max(most, item.need(everyone, day)) }
  Hires.up_to(most, item.offers)
}

fn cost_of_item(item: Item, hires: Hires, group: Group) -> i128 {
  var total: i128 = 0
  for day in 0..item.day_count() { total += hires.cost(item.need(group, day)) }
  total
}
