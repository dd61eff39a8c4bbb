// What the command prints. The verdict comes first, since the table of groups can have 126 rows.
import ./amounts { money }
import ./costs { Costs, Split }
import ./covers { Cover }
import ./groups { Group }
import ./nucleolus { Solution }
import ./payable
import ./plan { Plan }
import ./rounding
import ./sheet { Sheet }
import ./tables { Top }
import ./terms {
  adds_up, every_rounding_overcharges, figures_show_overcharge, is_best_to_pay, is_nucleolus,
  is_solution, overcharges_nobody, rounds, satisfies_nearby,
}

const satisfied = "With these shares, no group pays more than it would alone.\n"
const impossible = "No split can satisfy every group. These groups' costs prove it:\n"

const unroundable =
  "The exact shares satisfy every group, but every way of rounding them to cents overcharges one.\n"

const moved_further =
  "Every rounding of the exact shares overcharges a group, so these have moved a little further.\n"

const nucleolus_moved_further = "Every rounding of the exact shares overcharges a group, "
  + "so the Nucleolus shares have moved a little further.\n"

const passes =
  "The proposal passes: it adds up to the bill, and no group pays more than it would alone.\n"

// `finds_fault` is true if the text judges a split that doesn't add up to the bill, or that
// overcharges a group.
pub data Report { text: Text, finds_fault: Bool = false }

// What came of putting the nucleolus into whole cents. Each report words it in its own way.
type Outcome =
  | all_is_well                    // a rounding satisfies every group
  | shares_moved                   // no rounding does, but whole cents a little further away do
  | cents_overcharge(worst: i128)  // the exact shares do, but no whole cents near them
  | no_split_works(Cover)          // not even the exact shares do, as these groups prove

fn outcome_of(costs: Costs, solution: Solution, cents: Split) -> Outcome {
  proved require is_solution(costs, solution), is_best_to_pay(costs, solution.split, cents)
  spec exact = solution.split
  claim (result is :all_is_well | :shares_moved) == overcharges_nobody(costs, cents)
  claim (result is :shares_moved) == not rounds(costs, exact, cents)
  claim (result is :no_split_works(_)) == not overcharges_nobody(costs, exact)
  claim if solution.obstacle is some(cover) { result == :no_split_works(cover) }
  claim if result is :cents_overcharge(worst) {
    every_rounding_overcharges(costs, exact) and worst == costs.worst_overcharge(cents)
  }

  if solution.obstacle is some(cover) {
    // The obstacle rules out the exact shares, and those in cents too, which add up to the bill.
    proof covers.obstacle_stops(costs, cover, exact)
    proof covers.obstacle_stops(costs, cover, cents)
    return :no_split_works(cover)
  }

  if not rounding.is_rounding(costs, solution.split, cents) { return :shares_moved }
  worst = costs.worst_overcharge(cents)
  if worst == 0 { :all_is_well } else { :cents_overcharge(worst) }
}

pub fn on_nucleolus(sheet: Sheet, top: Top? = none) -> Report {
  spec solved = nucleolus.solve(sheet.costs)
  spec exact = solved.split
  spec to_pay = payable.shares(sheet.costs, solved)
  claim is_nucleolus(sheet.costs, exact) and is_best_to_pay(sheet.costs, exact, to_pay)
  claim result.finds_fault == not overcharges_nobody(sheet.costs, to_pay)
  claim every other: Split {
    if satisfies_nearby(sheet.costs, exact, other) { not result.finds_fault }
  }

  claim result.text.starts_with(verdict_on(sheet, outcome_of(sheet.costs, solved, to_pay)))
  claim result.text.contains(tables.shares(sheet, to_pay, exact).text())
  claim result.text.contains(tables.savings(sheet, to_pay, top).text())

  solution = nucleolus.solve(sheet.costs)
  cents = payable.shares(sheet.costs, solution)
  Report {
    text: paragraphs([
      verdict_on(sheet, outcome_of(sheet.costs, solution, cents)),
      tables.shares(sheet, cents, solution.split).text(),
      tables.savings(sheet, cents, top).text(),
    ]),
    finds_fault: not sheet.costs.satisfies_everyone(cents),
  }
}

// Says whether the shares in cents satisfy every group, and if they don't, why not.
fn verdict_on(sheet: Sheet, outcome: Outcome) -> Text {
  proved require if outcome is :no_split_works(cover) {
    figures_show_overcharge(sheet.costs, cover)
  }

  claim result.starts_with(satisfied) == (outcome is :all_is_well | :shares_moved)
  claim result.starts_with(impossible) == (outcome is :no_split_works(_))
  claim result.starts_with(unroundable) == (outcome is :cents_overcharge(_))
  claim (result == satisfied + moved_further) == (outcome is :shares_moved)
  claim if outcome is :no_split_works(cover) { result.starts_with(impossibility(sheet, cover)) }

  match outcome {
    :all_is_well => satisfied
    :shares_moved => satisfied + moved_further
    :cents_overcharge(worst) =>
      unroundable + "With these shares, no group is overcharged by more than {money(worst)}.\n"
    :no_split_works(cover) => {
      text = impossibility(sheet, cover)
        + "\nBefore rounding, these shares make the worst overcharge as small as it can be.\n"
      prove text[0] == 'N'  // No other headline starts like this.
      text
    }
  }
}

// Tests a proposal, which is in whole cents, and sets it beside the nucleolus.
pub fn on_proposal(sheet: Sheet, proposal: Split, top: Top? = none) -> Report {
  require proposal.shares.size == sheet.costs.unit_count, proposal.parts_per_cent == 1
  spec solved = nucleolus.solve(sheet.costs)
  spec to_pay = payable.shares(sheet.costs, solved)
  claim result.finds_fault
    == not (adds_up(sheet.costs, proposal) and overcharges_nobody(sheet.costs, proposal))
  claim result.text.starts_with(passes) == not result.finds_fault
  claim result.text.contains(tables.savings(sheet, proposal, top).text())
  claim result.text.contains(tables.comparison(sheet, proposal, to_pay).text())
  claim if solved.obstacle is some(cover) { result.text.contains(impossibility(sheet, cover)) }

  // Whatever the proposal is, its reader is told if the shares beside it overcharge a group, or
  // aren't a rounding of the exact ones.
  claim if not overcharges_nobody(sheet.costs, to_pay) {
    if overcharges_nobody(sheet.costs, solved.split) {
      result.text.contains(overcharge_warning(sheet.costs.worst_overcharge(to_pay)))
    } else {
      result.text.contains(impossible)
    }
  }

  claim if not rounds(sheet.costs, solved.split, to_pay) {
    result.text.contains(nucleolus_moved_further)
  }

  solution = nucleolus.solve(sheet.costs)
  cents = payable.shares(sheet.costs, solution)
  is_satisfying = sheet.costs.satisfies_everyone(proposal)
  verdict = if is_satisfying { passes } else { "The proposal fails:\n" + faults(sheet, proposal) }

  // The two headlines first differ after "The proposal ".
  prove verdict.size > 13 and (verdict[13] == 'p') == is_satisfying

  Report {
    text: paragraphs([
      verdict,
      caveat_on(sheet, outcome_of(sheet.costs, solution, cents)),
      tables.comparison(sheet, proposal, cents).text(),
      tables.savings(sheet, proposal, top).text(),
    ]),
    finds_fault: not is_satisfying,
  }
}

// Says what the reader of a proposal's report should know about the nucleolus in cents.
fn caveat_on(sheet: Sheet, outcome: Outcome) -> Text {
  proved require if outcome is :no_split_works(cover) {
    figures_show_overcharge(sheet.costs, cover)
  }

  claim result.is_empty() == (outcome is :all_is_well)
  claim result.starts_with(impossible) == (outcome is :no_split_works(_))
  claim (result == nucleolus_moved_further) == (outcome is :shares_moved)
  claim if outcome is :cents_overcharge(worst) { result == overcharge_warning(worst) }
  claim if outcome is :no_split_works(cover) { result == impossibility(sheet, cover) }

  match outcome {
    :all_is_well => ""
    :shares_moved => nucleolus_moved_further
    :cents_overcharge(worst) => overcharge_warning(worst)
    :no_split_works(cover) => impossibility(sheet, cover)
  }
}

fn overcharge_warning(worst: i128) -> Text {
  unroundable + "The Nucleolus shares overcharge a group by {money(worst)}.\n"
}

fn faults(sheet: Sheet, proposal: Split) -> Text {
  var text = ""
  unpaid = sheet.costs.savings(proposal, sheet.costs.everyone())
  if unpaid != 0 {
    comparison = if unpaid > 0 { "less" } else { "more" }
    text.add("- The shares add up to {money(unpaid.abs())} {comparison} than the bill.\n")
  }

  overcharged = tables.least_happy_first(sheet, proposal)
    .filter(group => sheet.costs.savings(proposal, group) < 0)
  if overcharged.first() is some(worst) {
    overcharge = -sheet.costs.savings(proposal, worst)
    text.add("- {sheet.label(worst)} would pay {money(overcharge)} less alone.\n")
  }

  if overcharged.size > 1 {
    others = (overcharged.size - 1).with_noun("other group is", "other groups are")
    text.add("- {others} overcharged too.\n")
  }

  text
}

// Sets out the proof that no split satisfies every group, so that a reader can check it by hand.
// That takes all of its groups, so --top doesn't cut this table.
fn impossibility(sheet: Sheet, cover: Cover) -> Text {
  proved require figures_show_overcharge(sheet.costs, cover)
  claim result.starts_with(impossible), result.contains(tables.cover(sheet, cover).text())
  claim result.contains(
    conclusion(
      cover.times,
      sheet.costs.bill(),
      cover.cost_shared(sheet.costs),
      cover.cost_alone(sheet.costs),
    )
  )

  alone = cover.cost_alone(sheet.costs)
  shared = cover.cost_shared(sheet.costs)
  paragraphs([
    impossible,
    tables.cover(sheet, cover).text(),
    conclusion(cover.times, sheet.costs.bill(), shared, alone),
  ])
}

fn conclusion(times: Int, bill: i128, shared: i128, alone: i128) -> Text {
  proved require shared == times * bill, alone < shared

  how_often = match times {
    1 => "once"
    2 => "twice"
    else => "{times} times"
  }

  "Every unit is counted {how_often}, so under any split these groups pay "
    + "{times} x {money(bill)} = {money(shared)}.\n"
    + "That's {money(shared - alone)} more than they'd pay alone, so at least one is overcharged.\n"
}

// Follows a report on a plan's costs with what all of its units hire together.
pub fn Report.with_hires(self, plan: Plan) -> Report {
  claim result.finds_fault == @finds_fault and result.text.starts_with(@text)
  claim result.text.ends_with(tables.hires(plan, plan.everyone()).text())

  Report {
    text: @text + "\n" + tables.hires(plan, plan.everyone()).text(),
    finds_fault: @finds_fault,
  }
}

pub fn on_hires(plan: Plan, group: Group) -> Report {
  claim not result.finds_fault and result.text == tables.hires(plan, group).text()

  Report { text: tables.hires(plan, group).text() }
}

pub fn on_costs(sheet: Sheet) -> Report { Report { text: sheet.text() } }

// Puts a blank line between the texts, and leaves out those that are empty.
fn paragraphs(texts: [Text]) -> Text {
  claim every text in texts { result.contains(text) }
  claim if texts.size > 0 { result.starts_with(texts[0]) }

  var joined = ""
  for text in texts {
    if not joined.is_empty() and not text.is_empty() { joined.add("\n") }
    joined.add(text)
  }

  joined
}
