// What the command prints. The verdict comes first, since the table of groups can have 126 rows.
import unicode
import ./costs { Split }
import ./covers { Cover }
import ./entries { money }
import ./groups { Group }
import ./nucleolus
import ./rounding
import ./sheet { Sheet }
import ./terms { adds_up, overcharges_nobody }

// `is_satisfying` is true if the split in the text adds up to the bill and overcharges no group.
pub data Report { text: Text, is_satisfying: Bool }

pub fn on_nucleolus(sheet: Sheet) -> Report {
  solution = nucleolus.solve(sheet.costs)
  cents = rounding.to_cents(sheet.costs, solution.split)
  is_satisfying = sheet.costs.satisfies_everyone(cents)
  verdict = if solution.obstacle is some(cover) {
    paragraphs([
      impossibility(sheet, cover),
      "Before rounding, these shares make the worst overcharge as small as it can be.\n",
    ])
  } else if is_satisfying {
    "With these shares, no group pays more than it would alone.\n"
  } else {
    rounding_warning(sheet.costs.worst_overcharge(cents))
  }

  Report {
    text: paragraphs([
      verdict,
      shares_table(sheet, cents, solution.split),
      savings_table(sheet, cents),
    ]),
    is_satisfying,
  }
}

// Tests a proposal, which is in whole cents, and sets it beside the nucleolus.
pub fn on_proposal(sheet: Sheet, proposal: Split) -> Report {
  require proposal.shares.size == sheet.costs.unit_count, proposal.parts_per_cent == 1
  claim result.is_satisfying
    == (adds_up(sheet.costs, proposal) and overcharges_nobody(sheet.costs, proposal))

  solution = nucleolus.solve(sheet.costs)
  is_satisfying = sheet.costs.satisfies_everyone(proposal)
  verdict = if is_satisfying {
    "The proposal passes: it adds up to the bill, and no group pays more than it would alone.\n"
  } else {
    "The proposal fails:\n" + faults(sheet, proposal)
  }

  Report {
    text: paragraphs([
      verdict,
      if solution.obstacle is some(cover) { impossibility(sheet, cover) } else { "" },
      comparison_table(sheet, proposal, rounding.to_cents(sheet.costs, solution.split)),
      savings_table(sheet, proposal),
    ]),
    is_satisfying,
  }
}

fn faults(sheet: Sheet, proposal: Split) -> Text {
  var text = ""
  unpaid = sheet.costs.savings(proposal, sheet.costs.everyone())
  if unpaid != 0 {
    comparison = if unpaid > 0 { "less" } else { "more" }
    text.add("- The shares add up to {money(unpaid.abs())} {comparison} than the bill.\n")
  }

  overcharged =
    least_happy_first(sheet, proposal).filter(group => sheet.costs.savings(proposal, group) < 0)
  if overcharged.first() is some(worst) {
    overcharge = -sheet.costs.savings(proposal, worst)
    text.add("- {sheet.label(worst)} would pay {money(overcharge)} less alone.\n")
  }

  if overcharged.size > 1 {
    others = (overcharged.size - 1).with_noun("other group is", "other groups are")
    text.add("- {others} overcharged too.\n")
  }

  text
}

// Sets out the proof that no split satisfies every group, so that a reader can check it by hand.
fn impossibility(sheet: Sheet, cover: Cover) -> Text {
  alone = cover.cost_alone(sheet.costs)
  shared = cover.cost_shared(sheet.costs)
  var rows: List<List<Text>> = [["Group", "Alone", "Counted", "Total"]]
  for each in cover.groups {
    cost = sheet.costs.alone[each.group]
    rows.push([
      sheet.label(each.group),
      money(cost),
      "{each.count}",
      money(i128(each.count) * cost),
    ])
  }

  rows.push(["In all", "", "", money(alone)])
  how_often = match cover.times {
    1 => "once"
    2 => "twice"
    else => "{cover.times} times"
  }

  paragraphs([
    "No split can satisfy every group. These groups' costs prove it:\n",
    unicode.format_table(rows, [:left, :right, :right, :right]),
    "Every unit is counted {how_often}, so under any split these groups pay "
      + "{cover.times} x {money(sheet.costs.bill())} = {money(shared)}.\n"
      + "That's {money(shared - alone)} more than they'd pay alone, so at least one is overcharged.\n",
  ])
}

fn rounding_warning(worst_overcharge: i128) -> Text {
  "The exact shares satisfy every group, but every way of rounding them to cents overcharges one.\n"
    + "With these shares, no group is overcharged by more than {money(worst_overcharge)}.\n"
}

fn shares_table(sheet: Sheet, cents: Split, exact: Split) -> Text {
  var rows: List<List<Text>> = [["Unit", "Share", "Before rounding"]]
  for unit, name in sheet.names {
    (whole, fraction) = exact_amount(exact.shares[unit], exact.parts_per_cent)
    rows.push([name, money(cents.shares[unit]), whole, fraction])
  }

  rows.push(["Whole bill", money(sheet.costs.bill())])
  unicode.format_table(rows, [:left, :right, :right])
}

fn comparison_table(sheet: Sheet, proposal: Split, best: Split) -> Text {
  var rows: List<List<Text>> = [["Unit", "Proposed", "Nucleolus", "Difference"]]
  for unit, name in sheet.names {
    rows.push(comparison_row(name, proposal.shares[unit], best.shares[unit]))
  }

  everyone = sheet.costs.everyone()
  rows.push(comparison_row("In all", proposal.paid_by(everyone), best.paid_by(everyone)))
  unicode.format_table(rows, [:left, :right, :right, :right])
}

fn comparison_row(name: Str, proposed: i128, best: i128) -> List<Text> {
  [name, money(proposed), money(best), money(proposed - best)]
}

// Returns an amount's whole cents, and the fraction of a cent that's left over, if there's one.
fn exact_amount(parts: i128, parts_per_cent: i128) -> (Text, Text) {
  rest = Split { shares: [parts % parts_per_cent], parts_per_cent }.reduced()
  sign = if parts < 0 { "-" } else { "+" }
  fraction = "{sign} {rest.shares[0].abs()}/{rest.parts_per_cent} cent"
  (money(parts / parts_per_cent), if rest.shares[0] == 0 { "" } else { fraction })
}

// Lists the groups that could walk away from the bill.
fn least_happy_first(sheet: Sheet, cents: Split) -> List<Group> {
  groups.by_size(sheet.costs.unit_count)
    .filter(group => group != sheet.costs.everyone())
    .sorted_by(group => sheet.costs.savings(cents, group))
}

fn savings_table(sheet: Sheet, cents: Split) -> Text {
  listed = least_happy_first(sheet, cents)
  if listed.is_empty() { return "" }

  var rows: List<List<Text>> = [["Group", "Alone", "Pays", "Saves"]]
  for group in listed {
    savings = sheet.costs.savings(cents, group)
    rows.push([
      sheet.label(group),
      money(sheet.costs.alone[group]),
      money(cents.paid_by(group)),
      money(savings),
      if savings < 0 { "overcharged" } else { "" },
    ])
  }

  unicode.format_table(rows, [:left, :right, :right, :right])
}

fn paragraphs(texts: [Text]) -> Text { texts.filter(text => not text.is_empty()).join("\n") }
