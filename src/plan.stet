// The accountant's plan: what each item can be hired for, and how much of it each unit needs.
import ./groups { Group, Unit }
import ./hire_terms { need_of, needs_within }
import ./hiring { Offer }
import ./mistakes { Mistake }
import ./names { add_unit, find_unit, group_called, name_key, read_names, unit_called }
import ./sections { Need, NeedLine, Section }

// `needs` is indexed by unit, and then by day.
pub data Item { name: Text, is_shared: Bool, offers: List<Offer>, needs: List<List<Need>> }
  where offers.size >= 1,
    1 <= needs.size <= groups.max_units,
    every by_day in needs { by_day.size == needs[0].size }

pub fn Item.day_count(self) -> Size { @needs[0].size }

// Returns what a group needs on a day. Days are numbered from 0 here.
pub fn Item.need(self, group: Group, day: Size) -> Size {
  require day < @day_count()
  claim result == need_of(self, group, day)

  var total = 0
  for unit, by_day in @needs {
    spec earlier = needs_within(self, group, day)[..unit]

    invariant if not @is_shared { total == earlier.sum() }
    invariant if @is_shared {
      total >= 0
        and (every need in earlier { need <= total })
        and (total == 0 or earlier.has(total))
    }

    if not groups.has(group, unit) { continue }
    total = if @is_shared { max(total, by_day[day]) } else { total + by_day[day] }
  }

  total
}

pub data Plan { names: List<Text>, items: List<Item> }
  where 1 <= names.size <= groups.max_units, every item in items { item.needs.size == names.size }

pub fn Plan.everyone(self) -> Group { groups.everyone(@names.size) }

// Reads a group of the plan's units, such as `Main + Stunts`.
pub fn Plan.read_group(self, text: Str) -> Group {
  group_called(@names, read_names(text, none), "the plan's units", none)
}

// Reads a plan. The units are the first item's, in its order.
pub fn read(text: Str) -> Plan { from_sections(sections.read(text)) }

// The item has just the offers and needs that its lines give, and no unit is without a line.
spec fn is_as_written(item: Item, section: Section, names: [Text]) -> Bool {
  item.name == section.name
    and item.is_shared == section.is_shared
    and item.offers == section.offers.map(each => each.offer)
    and has_one_price_per_size(item.offers)
    and are_needs_from(section.needs, item.needs, names)
}

spec fn has_one_price_per_size(offers: [Offer]) -> Bool {
  every at, offer in offers {
    every earlier in 0..at { offers[earlier].size != offer.size }
  }
}

spec fn are_needs_from(lines: [NeedLine], needs: [List<Need>], names: [Text]) -> Bool {
  (every need in lines {
    find_unit(names, need.name) is some(unit) and needs.get(unit) == need.by_day
  })
    and every unit in 0..names.size {
      any need in lines { find_unit(names, need.name) == unit }
    }
}

fn from_sections(written: [Section]) -> Plan {
  claim if succeeds {
    result.items.size == written.size
      and every at, section in written { is_as_written(result.items[at], section, result.names) }
  }

  first = written.first() else fail Mistake { message: "the plan has no item, such as [Power]" }
  names = unit_names(first)

  var items = List<Item>(), line_of = Map<Text, Int>()
  for done, section in written {
    invariant items.size == done
      and every at in 0..done { is_as_written(items[at], written[at], names) }

    key = name_key(section.name)
    if line_of.get(key) is some(earlier) {
      fail Mistake {
        line: section.line,
        message: "{section.name} is already an item, on line {earlier}",
      }
    }

    line_of[key] = section.line
    items.push(Item {
      name: section.name,
      is_shared: section.is_shared,
      offers: offers_in(section),
      needs: needs_in(section, names),
    })
  }

  Plan { names, items }
}

fn unit_names(first: Section) -> List<Text> {
  var names = List<Text>()
  for need in first.needs { add_unit(edit names, need.name, need.line) }
  if names.is_empty() {
    fail Mistake {
      line: first.line,
      message: "{first.name} has no unit's needs, as in Main = 180 180",
    }
  }

  names
}

fn offers_in(section: Section) -> List<Offer> {
  claim if succeeds {
    result == section.offers.map(each => each.offer) and has_one_price_per_size(result)
  }

  if section.offers.is_empty() {
    fail Mistake {
      line: section.line,
      message: "{section.name} has no offer, as in 100 for 900.00",
    }
  }

  var line_of = Map<Int, Int>()
  for each in section.offers {
    size = each.offer.size
    if line_of.get(size) is some(earlier) {
      fail Mistake {
        line: each.line,
        message: "size {size} already has a price, on line {earlier}",
      }
    }

    line_of[size] = each.line
  }

  section.offers.map(each => each.offer)
}

fn needs_in(section: Section, names: [Text]) -> List<List<Need>> {
  claim if succeeds { are_needs_from(section.needs, result, names) }

  var needs = List.filled(names.size, List<Need>()), line_of = Map<Unit, Int>()
  for done, need in section.needs {
    invariant every at in 0..done {
      find_unit(names, section.needs[at].name) is some(found)
        and line_of.has(found)
        and needs[found] == section.needs[at].by_day
    }

    invariant every listed, _ in line_of {
      any at in 0..done { find_unit(names, section.needs[at].name) == listed }
    }

    unit = unit_called(names, need.name, "the first item's units", need.line)
    if line_of.get(unit) is some(earlier) {
      fail Mistake {
        line: need.line,
        message: "{names[unit]} already has its needs, on line {earlier}",
      }
    }

    check_day_count(need, section.needs[0])
    needs[unit] = need.by_day
    line_of[unit] = need.line
  }

  for unit, name in names {
    if not line_of.has(unit) {
      fail Mistake { line: section.line, message: "{section.name} is missing the needs of {name}" }
    }
  }

  needs
}

fn check_day_count(need: NeedLine, first: NeedLine) {
  if need.by_day.size != first.by_day.size {
    days = need.by_day.size.with_noun("day", "days")
    fail Mistake {
      line: need.line,
      message: "{need.name} has {days}, but line {first.line} has {first.by_day.size}",
    }
  }
}
