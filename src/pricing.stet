// Works out from a plan what each group hires, and so what it would pay alone.
import ./costs { Cost, Costs }
import ./entries { Mistake, money }
import ./groups { Group }
import ./hiring { Hires }
import ./plan { Item, Plan }
import ./sheet { Sheet }

// Returns the sheet that has every group's cost. Fails if one is above the largest amount.
pub fn sheet_for(plan: Plan) -> Sheet {
  var totals = List.filled(1 << plan.names.size, i128(0))
  for item in plan.items {
    hires = hires_for(item)
    for group in 0..totals.size { totals[group] += cost_of_item(item, hires, group) }
  }

  var alone = List<Cost>()
  for group, total in totals {
    cost = Cost.of(total) else fail Mistake {
      message: "{sheet.label_among(plan.names, group)} would cost {money(total)}, "
        + "but amounts go up to {money(Int.max_value())}",
    }

    alone.push(cost)
  }

  Sheet { names: plan.names, costs: Costs { unit_count: plan.names.size, alone } }
}

// No group needs more than all the units do together.
fn hires_for(item: Item) -> Hires {
  everyone = groups.everyone(item.needs.size)
  var most = 0
  for day in 0..item.day_count() { most = max(most, item.need(everyone, day)) }
  Hires.up_to(most, item.offers)
}

fn cost_of_item(item: Item, hires: Hires, group: Group) -> i128 {
  var total: i128 = 0
  for day in 0..item.day_count() { total += hires.cost(item.need(group, day)) }
  total
}
