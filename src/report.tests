// These tests read a report as an accountant would, and check its figures against the costs.
import random
import ./plan_samples { PlanSample, plain_price }
import ./pricing
import ./samples { Sample, costs_by, tight_costs }

const names: List<Text> = ["A", "B", "C", "D", "E", "F", "G"]

fn sheet_of(costs: Costs) -> Sheet { Sheet { names: names[..costs.unit_count], costs } }

fn cents_in(amount: Str) -> i128 {
  expect amount[amount.size - 3] == '.'
  var cents: i128 = 0
  for byte in amount.bytes {
    if byte.to_digit(10) is some(digit) { cents = 10 * cents + digit }
  }

  if amount.starts_with("-") { -cents } else { cents }
}

fn units_in(label: Str) -> List<Int> {
  label.split('+').map(name => names.find(name.trim()) else panic("the label names units"))
}

fn cost_in(costs: Costs, label: Str) -> i128 {
  costs.alone[units_in(label).sum(unit => 2.pow(unit))]
}

fn cells_in(line: Str) -> List<Text> {
  line.split_text("  ").filter(cell => not cell.is_empty()).map(cell => "{cell.trim()}")
}

// Returns the rows of the table that has this heading.
fn rows_under(heading: Str, text: Str) -> List<List<Text>> {
  for paragraph in text.split_text("\n\n") {
    rows = paragraph.lines().map(line => cells_in(line))
    if rows[0].has(heading) { return copy rows[1..] }
  }

  []
}

// Checks the table of savings, and returns the overcharged groups with the amounts, worst first.
fn expect_savings(text: Str, costs: Costs, shares: [i128]) -> List<(Text, i128)> {
  rows = rows_under("Saves", text)
  expect rows.size == 2.pow(costs.unit_count) - 2
  expect Set.of(rows.map(row => row[0])).size == rows.size
  expect rows.map(row => cents_in(row[3])).is_sorted()

  var overcharged = List<(Text, i128)>()
  for row in rows {
    alone = cost_in(costs, row[0])
    pays = units_in(row[0]).sum(unit => shares[unit])
    expect row[1..4].map(cell => cents_in(cell)) == [alone, pays, alone - pays]
    expect row.has("overcharged") == (pays > alone)
    if pays > alone { overcharged.push((row[0], pays - alone)) }
  }

  overcharged
}

// Returns a share's "Before rounding" cells as a fraction of cents.
fn exact_in(cells: [Text]) -> (i128, i128) {
  [sign, fraction, "cent"] =
    (cells.get(1) else "+ 0/1 cent").words().list() else panic("a fraction has three words")
  [top, bottom] = fraction.split('/').filter_map(number => number.to_int())
    else panic("a fraction has two numbers")
  expect 0 <= top < bottom and top.gcd(bottom) == 1
  (cents_in(cells[0]) * bottom + if sign == "-" { -top } else { top }, bottom)
}

test "the printed shares are the nucleolus, add up, and give the printed savings" (sample: Sample) {
  costs = sample.costs()
  report = on_nucleolus(sheet_of(costs))
  rows = rows_under("Share", report.text)
  expect rows.map(row => row[0]) == names[..costs.unit_count] + ["Whole bill"]

  shares = rows[..costs.unit_count].map(row => cents_in(row[1]))
  expect shares.sum() == costs.bill() and cents_in(rows[costs.unit_count][1]) == costs.bill()

  exact = nucleolus.solve(costs).split
  reach = if report.text.contains(moved_further) { 5 } else { 1 }
  for unit, share in shares {
    (top, bottom) = exact_in(rows[unit][2..])
    expect top * exact.parts_per_cent == exact.shares[unit] * bottom
    expect (share * bottom - top).abs() < reach * bottom
  }

  expect report.finds_fault == not expect_savings(report.text, costs, shares).is_empty()
}

test "if any split in whole cents satisfies every group, the printed one does" {
  var rng = random.new(each(0..10))
  for _ in 0..30 {
    costs = tight_costs(5 + rng.below(3), edit rng)
    report = on_nucleolus(sheet_of(costs))
    shares = rows_under("Share", report.text)[..costs.unit_count].map(row => cents_in(row[1]))
    expect shares.sum() == costs.bill()
    expect expect_savings(report.text, costs, shares) == [] and not report.finds_fault
  }
}

test "the printed proof of an overcharge can be checked by hand" (sample: Sample) {
  costs = sample.costs()
  text = on_nucleolus(sheet_of(costs)).text
  rows = rows_under("Counted", text)
  expect text.starts_with("No split can") == not rows.is_empty()
  last = rows.last() else return

  var times_counted = List.filled(costs.unit_count, 0), alone: i128 = 0
  for row in rows[..rows.size - 1] {
    count = row[2].to_int() else panic("a count is a number")
    cost = cost_in(costs, row[0])
    expect count > 0 and cents_in(row[1]) == cost and cents_in(row[3]) == count * cost
    for unit in units_in(row[0]) { times_counted[unit] += count }
    alone += count * cost
  }

  times = times_counted[0]
  shared = i128(times) * costs.bill()
  expect times_counted.all(count => count == times) and alone < shared
  expect last == ["In all", money(alone)]

  how_often = ["once", "twice"].get(times - 1) else "{times} times"
  expect text.contains(
    "Every unit is counted {how_often}, so under any split these groups pay "
      + "{times} x {money(costs.bill())} = {money(shared)}.\nThat's {money(shared - alone)} more "
  )
}

type Nudge = Int where -2 <= it <= 2

test "a proposal's report names its faults, and how it differs from the nucleolus" (
  sample: Sample,
  nudges: [Nudge; 7],
  should_add_up: Bool,
) {
  costs = sample.costs()
  best = payable.shares(costs, nucleolus.solve(costs)).shares
  var shares = List.filled_by(best.size, unit => best[unit] + nudges[unit])
  if should_add_up { shares[0] += costs.bill() - shares.sum() }

  text = on_proposal(sheet_of(costs), Split { shares }).text
  rows = rows_under("Proposed", text)
  expect rows.map(row => row[0]) == names[..costs.unit_count] + ["In all"]
  for at, row in rows {
    (proposed, fair) = if at < best.size {
      (shares[at], best[at])
    } else {
      (shares.sum(), best.sum())
    }

    expect row[1..].map(cell => cents_in(cell)) == [proposed, fair, proposed - fair]
  }

  var expected = List<Text>()
  extra = shares.sum() - costs.bill()
  if extra > 0 {
    expected.push("- The shares add up to {money(extra)} more than the bill.")
  }

  if extra < 0 {
    expected.push("- The shares add up to {money(-extra)} less than the bill.")
  }

  overcharged = expect_savings(text, costs, shares)
  if overcharged.first() is some((label, amount)) {
    expected.push("- {label} would pay {money(amount)} less alone.")
  }

  if overcharged.size == 2 { expected.push("- 1 other group is overcharged too.") }
  if overcharged.size > 2 {
    expected.push("- {overcharged.size - 1} other groups are overcharged too.")
  }

  expect text.lines().filter(line => line.starts_with("- ")).join("\n") == expected.join("\n")
  expect text.starts_with("The proposal passes") == expected.is_empty()
}

// Returns what a report on a proposal should say about rounding, given the report without one.
fn rounding_note_for(report: Str) -> Text? {
  if report.contains("so these have moved a little further") {
    return "Every rounding of the exact shares overcharges a group, "
      + "so the Nucleolus shares have moved a little further."
  }

  if not report.starts_with("The exact shares satisfy every group") { return none }
  worst = -cents_in(rows_under("Saves", report)[0][3])
  "{report.lines()[0]}\nThe Nucleolus shares overcharge a group by {money(worst)}."
}

test "--test says what happened in rounding just when a run without it does" {
  var rng = random.new(1), headlines = Set<Text>(), verdicts = Set<(Bool, Bool)>()
  for _ in 0..400 {
    // Dividing the costs can leave only fractions of a cent to satisfy every group, or nothing.
    tight = tight_costs(5 + rng.below(2), edit rng)
    divisor = 1 + rng.below(2)
    costs = costs_by(tight.unit_count, group => tight.alone[group] / divisor)
    sheet = sheet_of(costs)
    report = on_nucleolus(sheet).text
    note = rounding_note_for(report)
    headlines.add(report.split_text("\n\n").list()[0])

    best = payable.shares(costs, nucleolus.solve(costs))
    for proposal in [best, Split { shares: best.shares.reversed() }] {
      tested = on_proposal(sheet, proposal)
      parts = tested.text.split_text("\n\n").list()
      expect parts.count(part => part.contains("exact shares")) == Int(note is not none)
      expect tested.text.contains(impossible) == report.contains(impossible)
      if note is some(expected) {
        expect parts[1] == expected and parts[2].starts_with("Unit ")
      }

      verdicts.add((note is not none, tested.finds_fault))
    }
  }

  // The sheets had every kind of headline, and proposals passed and failed with and without a note.
  expect headlines.size == 4 and verdicts.size == 4
}

// Returns a "Hire" cell's counts and sizes.
fn pieces_in(cell: Str) -> List<(Int, Int)> {
  cell.split('+').map(part => {
    [count, size] = part.split('x').filter_map(number => number.trim().to_int())
      else panic("a part has two numbers")
    (count, size)
  })
}

test "the printed hires meet each need at the least price, and add up to the group's cost" (
  sample: PlanSample,
  drawn: Group,
) {
  planned = plan.read(sample.text())
  group = 1 + drawn % planned.everyone()
  rows = rows_under("Hire", on_hires(planned, group).text)
  var next = 0, total = 0
  for at, item in sample.items() {
    for day in 0..item.needs[0].size {
      need = item.need_of(groups.members(group), day)
      if need == 0 { continue }
      price = plain_price(item.offers, need)
      expect rows[next][..3] == ["Item {at}", "{day + 1}", "{need}"]
      expect cents_in(rows[next][4]) == price

      pieces = pieces_in(rows[next][3])
      price_of = Map.of_pairs(item.offers)
      expect pieces.all(piece => piece.0 > 0) and pieces.map(piece => -piece.1).is_sorted()
      expect pieces.sum(((count, size)) => count * size) >= need
      expect price
        == pieces.sum(((count, size)) => count * (price_of.get(size) else panic("it's on offer")))

      next += 1
      total += price
    }
  }

  expect rows.size == next + 1 and rows[next][0] == "In all" and cents_in(rows[next][1]) == total
  expect pricing.sheet_for(planned).costs.alone[group] == total
}

// Checks that `cut` is `full`, but for the groups after the first `top`, which it counts.
fn expect_cut(full: Report, cut: Report, top: Top) {
  rows = rows_under("Saves", full.text)
  if rows.size <= top {
    expect cut == full
    return
  }

  expect cut.finds_fault == full.finds_fault

  // The savings come last, so this covers the verdict, any faults or proof, and the shares.
  before = full.text.split_text("\n\n").list()
  after = cut.text.split_text("\n\n").list()
  expect after[..after.size - 1] == before[..before.size - 1]

  left_out = rows.size - top
  overcharged = rows[top..].count(row => row.has("overcharged"))
  var line = "Not shown: {left_out} more {if left_out == 1 { "group" } else { "groups" }}"
  if overcharged > 0 { line.add(", {overcharged} overcharged") }
  expect rows_under("Saves", cut.text) == rows[..top] + [["{line}."]]
}

test "--top only cuts the savings, and counts what it leaves out" (
  sample: Sample,
  nudges: [Nudge; 7],
  drawn: u8,
) {
  costs = sample.costs()
  sheet = sheet_of(costs)
  best = payable.shares(costs, nucleolus.solve(costs)).shares
  proposal = Split { shares: List.filled_by(best.size, unit => best[unit] + nudges[unit]) }
  split = on_nucleolus(sheet)
  tested = on_proposal(sheet, proposal)
  for top in [1, 1 + Int(drawn) % 2.pow(costs.unit_count)] {
    expect_cut(split, on_nucleolus(sheet, top), top)
    expect_cut(tested, on_proposal(sheet, proposal, top), top)
  }
}
