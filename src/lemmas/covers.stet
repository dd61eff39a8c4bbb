part of covers

spec fn paid_in_all(listed: [Counted], amounts: [Int]) -> Int {
  listed.sum(each => each.count * paid(amounts, each.group))
}

spec fn counted_amount(amounts: [Int], each: Counted, unit: Int) -> Int {
  if is_in(each.group, unit) { each.count * (amounts.get(unit) else 0) } else { 0 }
}

// A cover's groups pay the same multiple of the total, whatever each unit pays.
proof fn cover_pays_multiple(costs: Costs, cover: Cover, amounts: [Int]) {
  require is_cover(costs, cover), amounts.size == costs.unit_count
  claim paid_in_all(cover.groups, amounts) == cover.times * amounts.sum()

  spec units = range_list(0, amounts.size)
  prove every each in cover.groups {
    each.count * paid(amounts, each.group) == units.sum(unit => counted_amount(amounts, each, unit))
  } by {
    sum_scaled(
      units,
      each.count,
      unit => if is_in(each.group, unit) { amounts[unit] } else { 0 },
      unit => counted_amount(amounts, each, unit),
    )
  }

  prove every unit in units {
    cover.times * amounts[unit] == cover.groups.sum(each => counted_amount(amounts, each, unit))
  } by {
    sum_scaled(
      cover.groups,
      amounts[unit],
      each => if is_in(each.group, unit) { each.count } else { 0 },
      each => counted_amount(amounts, each, unit),
    )
  }

  sum_by_rows_or_columns(
    cover.groups,
    units,
    (each, unit) => counted_amount(amounts, each, unit),
    each => each.count * paid(amounts, each.group),
    unit => cover.times * amounts[unit],
  )
}

proof fn none_pays_more(listed: [Counted], amounts: [Int]) {
  require every each in listed { each.count > 0 and paid(amounts, each.group) <= 0 }
  claim paid_in_all(listed, amounts) <= 0
  claim if any each in listed { paid(amounts, each.group) < 0 } { paid_in_all(listed, amounts) < 0 }
}

proof fn helping_one_hurts_another(costs: Costs, cover: Cover, change: Change, helped: Int) {
  require is_cover(costs, cover), helps(costs, change, helped)
  require any each in cover.groups { each.group == helped }
  claim any each in cover.groups { paid(change.amounts, each.group) > 0 }

  cover_pays_multiple(costs, cover, change.amounts)
  if every each in cover.groups { paid(change.amounts, each.group) <= 0 } {
    none_pays_more(cover.groups, change.amounts)
  }
}

proof fn cover_holds_back(costs: Costs, cover: Cover, split: Split, helped: Int) {
  require is_cover(costs, cover), any each in cover.groups { each.group == helped }
  require every each in cover.groups {
    saved(costs, split, each.group) <= saved(costs, split, helped)
  }

  claim is_held_back(costs, split, helped)

  prove every change: Change {
    if helps(costs, change, helped) { hurts_one_no_happier(costs, split, change, helped) }
  } by {
    helping_one_hurts_another(costs, cover, change, helped)
  }
}

proof fn cheap_cover_is_overcharged(costs: Costs, cover: Cover, split: AnySplit) {
  require is_cover(costs, cover), splits_bill(costs, split)
  require cost_in_all(cover.groups, costs) < cover.times * cost_of(costs, whole(costs))
  claim overcharges_one_of(costs, split, cover.groups)

  cover_pays_multiple(costs, cover, split.shares)
  if not overcharges_one_of(costs, split, cover.groups) {
    sum_le(
      cover.groups,
      each => each.count * paid(split.shares, each.group),
      each => split.parts_per_cent * (each.count * cost_of(costs, each.group)),
    )
    sum_scaled(
      cover.groups,
      split.parts_per_cent,
      each => each.count * cost_of(costs, each.group),
      each => split.parts_per_cent * (each.count * cost_of(costs, each.group)),
    )
  }
}

proof fn cheap_cover_rules_out_every_split(costs: Costs, cover: Cover) {
  require is_cover(costs, cover)
  require cost_in_all(cover.groups, costs) < cover.times * cost_of(costs, whole(costs))
  claim every_split_overcharges(costs, cover.groups)

  prove every split: AnySplit {
    if splits_bill(costs, split) { overcharges_one_of(costs, split, cover.groups) }
  } by {
    cheap_cover_is_overcharged(costs, cover, split)
  }
}

pub proof fn obstacle_stops(costs: Costs, cover: Cover, split: Split) {
  require every_split_overcharges(costs, cover.groups), adds_up(costs, split)
  claim not overcharges_nobody(costs, split)

  spec unlimited = AnySplit { shares: split.shares, parts_per_cent: split.parts_per_cent }
  prove splits_bill(costs, unlimited)
  prove overcharges_one_of(costs, unlimited, cover.groups)
}
