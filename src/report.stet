// What the command prints. The verdict comes first, since the table of groups can have 126 rows.
part lemmas/report

import unicode
import ./costs { Costs, Split }
import ./covers { Cover }
import ./entries { money }
import ./groups { Group }
import ./nucleolus { Solution }
import ./rounding
import ./sheet { Sheet }
import ./terms {
  AnySplit, adds_up, every_split_overcharges, figures_show_overcharge, is_best_rounding,
  is_nucleolus, is_solution, overcharges_nobody, overcharges_one_of, rounds, splits_bill,
}

const satisfied = "With these shares, no group pays more than it would alone.\n"
const impossible = "No split can satisfy every group. These groups' costs prove it:\n"

const unroundable =
  "The exact shares satisfy every group, but every way of rounding them to cents overcharges one.\n"

const passes =
  "The proposal passes: it adds up to the bill, and no group pays more than it would alone.\n"

// `is_satisfying` is true if the split in the text adds up to the bill and overcharges no group.
pub data Report { text: Text, is_satisfying: Bool }

pub fn on_nucleolus(sheet: Sheet) -> Report {
  spec solved = nucleolus.solve(sheet.costs)
  spec exact = solved.split
  spec rounded = rounding.to_cents(sheet.costs, exact)
  claim is_nucleolus(sheet.costs, exact) and is_best_rounding(sheet.costs, exact, rounded)
  claim result.is_satisfying == overcharges_nobody(sheet.costs, rounded)
  claim result.text.starts_with(verdict_on(sheet, solved, rounded))
  claim result.text.contains(shares_table(sheet, rounded, exact))
  claim result.text.contains(savings_table(sheet, rounded))

  solution = nucleolus.solve(sheet.costs)
  cents = rounding.to_cents(sheet.costs, solution.split)
  Report {
    text: paragraphs([
      verdict_on(sheet, solution, cents),
      shares_table(sheet, cents, solution.split),
      savings_table(sheet, cents),
    ]),
    is_satisfying: sheet.costs.satisfies_everyone(cents),
  }
}

// Says whether the rounded shares satisfy every group, and if they don't, why not.
fn verdict_on(sheet: Sheet, solution: Solution, cents: Split) -> Text {
  proved require is_solution(sheet.costs, solution),
    is_best_rounding(sheet.costs, solution.split, cents)
  claim (result == satisfied) == overcharges_nobody(sheet.costs, cents)
  claim result.starts_with(impossible) == not overcharges_nobody(sheet.costs, solution.split)
  claim if solution.obstacle is some(cover) { result.starts_with(impossibility(sheet, cover)) }
  claim if result.starts_with(unroundable) {
    overcharges_nobody(sheet.costs, solution.split) and every other: Split {
      if rounds(sheet.costs, solution.split, other) { not overcharges_nobody(sheet.costs, other) }
    }
  }

  if solution.obstacle is some(cover) {
    proof obstacle_stops(sheet.costs, cover, solution.split)
    proof obstacle_stops(sheet.costs, cover, cents)
    text = impossibility(sheet, cover)
      + "\nBefore rounding, these shares make the worst overcharge as small as it can be.\n"
    prove text[0] == 'N'
    return text
  }

  worst = sheet.costs.worst_overcharge(cents)
  if worst == 0 { return satisfied }
  unroundable + "With these shares, no group is overcharged by more than {money(worst)}.\n"
}

// Tests a proposal, which is in whole cents, and sets it beside the nucleolus.
pub fn on_proposal(sheet: Sheet, proposal: Split) -> Report {
  require proposal.shares.size == sheet.costs.unit_count, proposal.parts_per_cent == 1
  spec solved = nucleolus.solve(sheet.costs)
  spec rounded = rounding.to_cents(sheet.costs, solved.split)
  claim result.is_satisfying
    == (adds_up(sheet.costs, proposal) and overcharges_nobody(sheet.costs, proposal))
  claim result.text.starts_with(passes) == result.is_satisfying
  claim result.text.contains(savings_table(sheet, proposal))
  claim result.text.contains(comparison_table(sheet, proposal, rounded))
  claim if solved.obstacle is some(cover) { result.text.contains(impossibility(sheet, cover)) }

  solution = nucleolus.solve(sheet.costs)
  is_satisfying = sheet.costs.satisfies_everyone(proposal)
  verdict = if is_satisfying { passes } else { "The proposal fails:\n" + faults(sheet, proposal) }
  prove verdict.size > 13 and (verdict[13] == 'p') == is_satisfying

  Report {
    text: paragraphs([
      verdict,
      if solution.obstacle is some(cover) { impossibility(sheet, cover) } else { "" },
      comparison_table(sheet, proposal, rounding.to_cents(sheet.costs, solution.split)),
      savings_table(sheet, proposal),
    ]),
    is_satisfying,
  }
}

fn faults(sheet: Sheet, proposal: Split) -> Text {
  var text = ""
  unpaid = sheet.costs.savings(proposal, sheet.costs.everyone())
  if unpaid != 0 {
    comparison = if unpaid > 0 { "less" } else { "more" }
    text.add("- The shares add up to {money(unpaid.abs())} {comparison} than the bill.\n")
  }

  overcharged =
    least_happy_first(sheet, proposal).filter(group => sheet.costs.savings(proposal, group) < 0)
  if overcharged.first() is some(worst) {
    overcharge = -sheet.costs.savings(proposal, worst)
    text.add("- {sheet.label(worst)} would pay {money(overcharge)} less alone.\n")
  }

  if overcharged.size > 1 {
    others = (overcharged.size - 1).with_noun("other group is", "other groups are")
    text.add("- {others} overcharged too.\n")
  }

  text
}

// Sets out the proof that no split satisfies every group, so that a reader can check it by hand.
fn impossibility(sheet: Sheet, cover: Cover) -> Text {
  proved require figures_show_overcharge(sheet.costs, cover)
  claim result.starts_with(impossible)

  alone = cover.cost_alone(sheet.costs)
  shared = cover.cost_shared(sheet.costs)
  var rows: List<List<Text>> = [["Group", "Alone", "Counted", "Total"]]
  for each in cover.groups {
    cost = sheet.costs.alone[each.group]
    rows.push([
      sheet.label(each.group),
      money(cost),
      "{each.count}",
      money(i128(each.count) * cost),
    ])
  }

  rows.push(["In all", "", "", money(alone)])
  how_often = match cover.times {
    1 => "once"
    2 => "twice"
    else => "{cover.times} times"
  }

  paragraphs([
    impossible,
    unicode.format_table(rows, [:left, :right, :right, :right]),
    "Every unit is counted {how_often}, so under any split these groups pay "
      + "{cover.times} x {money(sheet.costs.bill())} = {money(shared)}.\n"
      + "That's {money(shared - alone)} more than they'd pay alone, so at least one is overcharged.\n",
  ])
}

fn shares_table(sheet: Sheet, cents: Split, exact: Split) -> Text {
  var rows: List<List<Text>> = [["Unit", "Share", "Before rounding"]]
  for unit, name in sheet.names {
    (whole, fraction) = exact_amount(exact.shares[unit], exact.parts_per_cent)
    rows.push([name, money(cents.shares[unit]), whole, fraction])
  }

  rows.push(["Whole bill", money(sheet.costs.bill())])
  unicode.format_table(rows, [:left, :right, :right])
}

fn comparison_table(sheet: Sheet, proposal: Split, best: Split) -> Text {
  var rows: List<List<Text>> = [["Unit", "Proposed", "Nucleolus", "Difference"]]
  for unit, name in sheet.names {
    rows.push(comparison_row(name, proposal.shares[unit], best.shares[unit]))
  }

  everyone = sheet.costs.everyone()
  rows.push(comparison_row("In all", proposal.paid_by(everyone), best.paid_by(everyone)))
  unicode.format_table(rows, [:left, :right, :right, :right])
}

fn comparison_row(name: Str, proposed: i128, best: i128) -> List<Text> {
  [name, money(proposed), money(best), money(proposed - best)]
}

// Returns an amount's whole cents, and the fraction of a cent that's left over, if there's one.
fn exact_amount(parts: i128, parts_per_cent: i128) -> (Text, Text) {
  rest = Split { shares: [parts % parts_per_cent], parts_per_cent }.reduced()
  sign = if parts < 0 { "-" } else { "+" }
  fraction = "{sign} {rest.shares[0].abs()}/{rest.parts_per_cent} cent"
  (money(parts / parts_per_cent), if rest.shares[0] == 0 { "" } else { fraction })
}

// Lists the groups that could walk away from the bill.
fn least_happy_first(sheet: Sheet, cents: Split) -> List<Group> {
  groups.by_size(sheet.costs.unit_count)
    .filter(group => group != sheet.costs.everyone())
    .sorted_by(group => sheet.costs.savings(cents, group))
}

fn savings_table(sheet: Sheet, cents: Split) -> Text {
  listed = least_happy_first(sheet, cents)
  if listed.is_empty() { return "" }

  var rows: List<List<Text>> = [["Group", "Alone", "Pays", "Saves"]]
  for group in listed {
    savings = sheet.costs.savings(cents, group)
    rows.push([
      sheet.label(group),
      money(sheet.costs.alone[group]),
      money(cents.paid_by(group)),
      money(savings),
      if savings < 0 { "overcharged" } else { "" },
    ])
  }

  unicode.format_table(rows, [:left, :right, :right, :right])
}

// Puts a blank line between the texts, and leaves out those that are empty.
fn paragraphs(texts: [Text]) -> Text {
  claim every text in texts { result.contains(text) }
  claim if texts.size > 0 { result.starts_with(texts[0]) }

  var joined = ""
  for at, text in texts {
    invariant every earlier in texts[..at] { joined.contains(earlier) }
    invariant if at > 0 { joined.starts_with(texts[0]) } else { joined.is_empty() }

    if not joined.is_empty() and not text.is_empty() { joined.add("\n") }
    joined.add(text)
  }

  joined
}
