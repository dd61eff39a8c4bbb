// Works out from a plan what each group hires, and so what it would pay alone.
import ./amounts { money }
import ./costs { Cost, Costs }
import ./groups { Group }
import ./hire_terms { cost_of_days, cost_of_items, is_right_for, leaves_out_no_day }
import ./hiring { Hires }
import ./mistakes { Mistake }
import ./names { label_among }
import ./plan { Item, Plan }
import ./sheet { Sheet }

// Returns the sheet that has every group's cost. Fails if one is above the largest amount.
pub fn sheet_for(plan: Plan) -> Sheet {
  claim if succeeds {
    result.names == plan.names
      and every group, cost in result.costs.alone { cost == cost_of_items(plan.items, group) }
  }

  claim fails
    == any group in 0..1 << plan.names.size { cost_of_items(plan.items, group) > Int.max_value() }

  var totals = List.filled(1 << plan.names.size, i128(0))
  for done, item in plan.items {
    invariant totals.size == 1 << plan.names.size
    invariant every group, total in totals { total == cost_of_items(plan.items[..done], group) }

    hires = hires_for(item)
    for group in 0..totals.size { totals[group] += cost_of_item(item, hires, group) }
  }

  var alone = List<Cost>()
  for group, total in totals {
    cost = Cost.of(total) else fail Mistake {
      message: "{label_among(plan.names, group)} would cost {money(total)}, "
        + "but amounts go up to {money(Int.max_value())}",
    }

    alone.push(cost)
  }

  Sheet { names: plan.names, costs: Costs { unit_count: plan.names.size, alone } }
}

// What a group hires of one of the plan's items on one day. `counts` has a number for each offer.
pub data DaysHire { item: Size, day: Size, need: Size, counts: List<Int>, cost: i128 }

// Lists what a group hires, by item and then by day. Days on which it needs none are left out.
pub fn hired_by(plan: Plan, group: Group) -> List<DaysHire> {
  claim every hire in result { is_right_for(plan, group, hire) }
  claim every at, item in plan.items {
    leaves_out_no_day(result, at, item, group, item.needs[0].size)
  }

  claim result.sum(hire => hire.cost) == cost_of_items(plan.items, group)

  var hired = List<DaysHire>()
  for at in 0..plan.items.size { hired.append(hired_of_item(plan, at, group)) }
  hired
}

// Lists what a group hires of the plan's item at this index.
fn hired_of_item(plan: Plan, at: Size, group: Group) -> List<DaysHire> {
  proved require at < plan.items.size
  spec day_count = plan.items[at].needs[0].size
  claim every hire in result { is_right_for(plan, group, hire) }
  claim leaves_out_no_day(result, at, plan.items[at], group, day_count)
  claim result.sum(hire => hire.cost) == cost_of_days(plan.items[at], group, day_count)

  item = plan.items[at]
  hires = hires_for(item)
  var hired = List<DaysHire>()
  for day in 0..item.day_count() {
    need = item.need(group, day)
    if need == 0 { continue }
    hired.push(DaysHire { item: at, day, need, counts: hires.counts(need), cost: hires.cost(need) })
  }

  hired
}

// No group needs more than all the units do together.
fn hires_for(item: Item) -> Hires {
  claim result.offers == item.offers

  everyone = groups.everyone(item.needs.size)
  var most = 0
  for day in 0..item.day_count() { most = max(most, item.need(everyone, day)) }
  Hires.up_to(most, item.offers)
}

fn cost_of_item(item: Item, hires: Hires, group: Group) -> i128 {
  proved require hires.offers == item.offers
  claim result == cost_of_days(item, group, item.needs[0].size)

  var total: i128 = 0
  for day in 0..item.day_count() { total += hires.cost(item.need(group, day)) }
  total
}
