// The reports' tables. Their cells stay apart until they're printed, so that claims can name them.
import unicode
import ./amounts { money }
import ./costs { Split }
import ./covers { Cover }
import ./groups { Group }
import ./hire_terms { cost_of_items }
import ./hiring { Offer }
import ./plan { Plan }
import ./pricing
import ./sheet { Sheet }
import ./terms { overcharged_count, saved, whole }

// The most groups that the table of savings may list. README.md gives users these limits.
pub type Top = Int where 1 <= it <= 1000

// Names line up on the left, and numbers on the right.
pub data Table {
  headings: List<Text>,
  rows: List<List<Text>>,
  alignments: List<unicode.Align> = [:left, :right, :right, :right],
  footer: Text = "",  // a line to go directly under the rows
}

// A table with no rows is left out.
pub fn Table.text(self) -> Text {
  claim @rows.is_empty() or result.ends_with(@footer)

  if @rows.is_empty() { return "" }
  unicode.format_table([@headings] + @rows, @alignments) + @footer
}

pub fn shares(sheet: Sheet, cents: Split, exact: Split) -> Table {
  claim result.rows.size == sheet.names.size + 1
  claim every unit, name in sheet.names {
    result.rows[unit][0] == name and result.rows[unit][1] == money(cents.shares[unit])
  }

  var rows = List<List<Text>>()
  for unit, name in sheet.names {
    (amount, fraction) = exact_amount(exact.shares[unit], exact.parts_per_cent)
    rows.push([name, money(cents.shares[unit]), amount, fraction])
  }

  rows.push(["Whole bill", money(sheet.costs.bill())])
  Table {
    headings: ["Unit", "Share", "Before rounding"],
    rows,
    alignments: [:left, :right, :right],
  }
}

// Returns an amount's whole cents, and the fraction of a cent that's left over, if there's one.
fn exact_amount(parts: i128, parts_per_cent: i128) -> (Text, Text) {
  rest = Split { shares: [parts % parts_per_cent], parts_per_cent }.reduced()
  sign = if parts < 0 { "-" } else { "+" }
  fraction = "{sign} {rest.shares[0].abs()}/{rest.parts_per_cent} cent"
  (money(parts / parts_per_cent), if rest.shares[0] == 0 { "" } else { fraction })
}

pub fn comparison(sheet: Sheet, proposal: Split, best: Split) -> Table {
  claim result.rows.size == sheet.names.size + 1
  claim every unit, name in sheet.names {
    result.rows[unit][0] == name
      and result.rows[unit][1] == money(proposal.shares[unit])
      and result.rows[unit][2] == money(best.shares[unit])
  }

  var rows = List<List<Text>>()
  for unit, name in sheet.names {
    rows.push(comparison_row(name, proposal.shares[unit], best.shares[unit]))
  }

  everyone = sheet.costs.everyone()
  rows.push(comparison_row("In all", proposal.paid_by(everyone), best.paid_by(everyone)))
  Table { headings: ["Unit", "Proposed", "Nucleolus", "Difference"], rows }
}

fn comparison_row(name: Str, proposed: i128, best: i128) -> List<Text> {
  [name, money(proposed), money(best), money(proposed - best)]
}

pub fn cover(sheet: Sheet, shown: Cover) -> Table {
  claim result.rows.size == shown.groups.size + 1
  claim every at, each in shown.groups {
    result.rows[at][0] == sheet.label(each.group)
      and result.rows[at][1] == money(sheet.costs.alone[each.group])
      and result.rows[at][2] == "{each.count}"
  }

  claim result.rows[shown.groups.size][3] == money(shown.cost_alone(sheet.costs))

  var rows = List<List<Text>>()
  for done, each in shown.groups {
    invariant rows.size == done and every at in 0..done {
      rows[at].size == 4
        and rows[at][0] == sheet.label(shown.groups[at].group)
        and rows[at][1] == money(sheet.costs.alone[shown.groups[at].group])
        and rows[at][2] == "{shown.groups[at].count}"
    }

    cost = sheet.costs.alone[each.group]
    rows.push([
      sheet.label(each.group),
      money(cost),
      "{each.count}",
      money(i128(each.count) * cost),
    ])
  }

  rows.push(["In all", "", "", money(shown.cost_alone(sheet.costs))])
  Table { headings: ["Group", "Alone", "Counted", "Total"], rows }
}

// Lists the least happy groups, and counts any others. With no `top`, it lists them all.
pub fn savings(sheet: Sheet, cents: Split, top: Top?) -> Table {
  spec listed = least_happy_first(sheet, cents)
  claim result.rows.size == if top is some(most) { min(most, listed.size) } else { listed.size }
  claim every at, group in listed[..result.rows.size] {
    result.rows[at][0] == sheet.label(group)
      and result.rows[at][1] == money(sheet.costs.alone[group])
      and result.rows[at][2] == money(cents.paid_by(group))
      and result.rows[at][3] == money(sheet.costs.savings(cents, group))
      and (result.rows[at][4] == "overcharged") == (saved(sheet.costs, cents, group) < 0)
  }

  // Every group that could walk away has a row or is counted under them, and every overcharged one
  // is marked or counted.
  claim any hidden: Int {
    any hidden_overcharged: Int {
      result.rows.size + hidden == whole(sheet.costs) - 1
        and result.rows.count(row => row.get(4) == "overcharged") + hidden_overcharged
          == overcharged_count(sheet.costs, cents)
        and result.footer == not_shown(hidden, hidden_overcharged)
    }
  }

  claim result.text().ends_with(result.footer)

  ranked = least_happy_first(sheet, cents)
  var rows = List<List<Text>>()
  for group in ranked.first_items(top else ranked.size) {
    amount = sheet.costs.savings(cents, group)
    rows.push([
      sheet.label(group),
      money(sheet.costs.alone[group]),
      money(cents.paid_by(group)),
      money(amount),
      if amount < 0 { "overcharged" } else { "" },
    ])
  }

  left_out = ranked[rows.size..]
  overcharged = left_out.count(group => sheet.costs.savings(cents, group) < 0)
  proof permutation_filter(
    ranked,
    range_list(1, whole(sheet.costs)),
    group => saved(sheet.costs, cents, group) < 0,
  )
  prove rows.count(row => row.get(4) == "overcharged")
    == ranked[..rows.size].count(group => saved(sheet.costs, cents, group) < 0)
  prove ranked.count(group => saved(sheet.costs, cents, group) < 0)
    == overcharged_count(sheet.costs, cents)
  prove overcharged == left_out.count(group => saved(sheet.costs, cents, group) < 0)
  Table {
    headings: ["Group", "Alone", "Pays", "Saves"],
    rows,
    footer: not_shown(left_out.size, overcharged),
  }
}

fn not_shown(group_count: Int, overcharged: Int) -> Text {
  claim result.is_empty() == (group_count == 0)
  claim if group_count != 0 {
    result.starts_with("Not shown: {group_count.with_noun("more group")}")
      and (overcharged <= 0 or result.ends_with(", {overcharged} overcharged.\n"))
  }

  if group_count == 0 { return "" }
  warning = if overcharged > 0 { ", {overcharged} overcharged" } else { "" }
  "Not shown: {group_count.with_noun("more group")}{warning}.\n"
}

// Lists the groups that could walk away from the bill.
pub fn least_happy_first(sheet: Sheet, cents: Split) -> List<Group> {
  claim is_permutation(result, range_list(1, whole(sheet.costs)))
  claim every at in 1..result.size {
    saved(sheet.costs, cents, result[at - 1]) <= saved(sheet.costs, cents, result[at])
  }

  groups.by_size(sheet.costs.unit_count)
    .filter(group => group != sheet.costs.everyone())
    .sorted_by(group => sheet.costs.savings(cents, group))
}

pub fn hires(plan: Plan, group: Group) -> Table {
  spec listed = pricing.hired_by(plan, group)
  claim result.rows.size == listed.size + 1
  claim every at, hire in listed {
    result.rows[at][0] == plan.items[hire.item].name
      and result.rows[at][1] == "{hire.day + 1}"
      and result.rows[at][2] == "{hire.need}"
      and result.rows[at][3] == pieces(plan.items[hire.item].offers, hire.counts)
      and result.rows[at][4] == money(hire.cost)
  }

  claim any total: i128 {
    total == cost_of_items(plan.items, group) and result.rows[listed.size][4] == money(total)
  }

  hired = pricing.hired_by(plan, group)
  var rows = List<List<Text>>()
  for done, hire in hired {
    invariant rows.size == done and every at in 0..done {
      rows[at].size == 5
        and hired[at].item < plan.items.size
        and rows[at][0] == plan.items[hired[at].item].name
        and rows[at][1] == "{hired[at].day + 1}"
        and rows[at][2] == "{hired[at].need}"
        and rows[at][3] == pieces(plan.items[hired[at].item].offers, hired[at].counts)
        and rows[at][4] == money(hired[at].cost)
    }

    item = plan.items[hire.item]
    rows.push([
      item.name,
      "{hire.day + 1}",
      "{hire.need}",
      pieces(item.offers, hire.counts),
      money(hire.cost),
    ])
  }

  rows.push(["In all", "", "", "", money(hired.sum(hire => hire.cost))])
  Table {
    headings: ["Item", "Day", "Need", "Hire", "Cost"],
    rows,
    alignments: [:left, :right, :right, :left, :right],
  }
}

// Writes a hire with its largest pieces first, as in `1 x 250 + 2 x 100`.
fn pieces(offers: [Offer], counts: [Int]) -> Text {
  List
    .filled_by(offers.size, at => (counts[at], offers[at].size))
    .filter(((count, _)) => count > 0)
    .sorted_by(((_, size)) => -size)
    .map(((count, size)) => "{count} x {size}")
    .join(" + ")
}
