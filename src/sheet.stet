// The accountant's sheet: the units' names, and what every group of them would pay alone.
import ./costs { Cost, Costs, Split }
import ./entries { Entry }
import ./groups { Group, Unit, UnitCount }
import ./mistakes { Mistake }
import ./names { add_unit, find_unit, group_called, label_among, unit_called }

// How a refusal describes a sheet's units.
const known_as = "the units with a cost of its own"

pub data Sheet { names: List<Text>, costs: Costs } where names.size == costs.unit_count

// Reads a sheet, which has to give one cost for each group. The units are those that have a line of
// their own, in the order of those lines.
pub fn read(text: Str) -> Sheet { from_lines(entries.read(text)) }

fn from_lines(lines: [Entry]) -> Sheet {
  // Every line's amount is its group's cost. No group is without a line, or has two.
  claim if succeeds {
    every entry in lines {
      result.costs.alone[group_in(entry, result.names)] == entry.cents
    }
  }

  claim if succeeds {
    every group in 1..result.costs.alone.size {
      any entry in lines { group_in(entry, result.names) == group }
    }
  }

  claim if succeeds {
    every at, entry in lines {
      every earlier in 0..at {
        group_in(lines[earlier], result.names) != group_in(entry, result.names)
      }
    }
  }

  names = unit_names(lines)
  unit_count = UnitCount.of(names.size)
    else fail Mistake { message: "no unit has a cost of its own, as in Main = 900.00" }

  var alone = List<Cost>.filled(1 << unit_count, 0), line_of = Map<Group, Int>()
  for done, entry in lines {
    invariant every at in 0..done {
      group_in(lines[at], names) returns found
        and line_of.has(found)
        and alone[found] == lines[at].cents
    }

    invariant every listed, _ in line_of {
      any at in 0..done { group_in(lines[at], names) == listed }
    }

    invariant every at in 0..done {
      every earlier in 0..at {
        group_in(lines[earlier], names) != group_in(lines[at], names)
      }
    }

    group = group_in(entry, names)
    if line_of.get(group) is some(earlier) {
      fail Mistake {
        line: entry.line,
        message: "{label_among(names, group)} already has a cost, on line {earlier}",
      }
    }

    alone[group] = Cost.of(entry.cents)
      else fail Mistake { line: entry.line, message: "a cost can't be negative" }
    line_of[group] = entry.line
  }

  missing = groups.by_size(unit_count).filter(group => not line_of.has(group))
  if not missing.is_empty() {
    blanks = missing.map(group => "{label_among(names, group)} =").join("\n")
    fail Mistake {
      message: "missing the cost of {missing.size.with_noun("group", "groups")}:\n{blanks}",
    }
  }

  Sheet { names, costs: Costs { unit_count, alone } }
}

// Writes the sheet as a costs file.
pub fn Sheet.text(self) -> Text {
  groups.by_size(@costs.unit_count)
    .map(group => entries.line_for(@label(group), @costs.alone[group]))
    .join("")
}

// Reads a proposed split, which has to give one share for each unit. They needn't add up.
pub fn Sheet.read_proposal(self, text: Str) -> Split { @proposal_in(entries.read(text)) }

fn Sheet.proposal_in(self, lines: [Entry]) -> Split {
  // Every line's amount is its unit's share, and no unit is without a line.
  claim if succeeds {
    result.parts_per_cent == 1 and result.shares.size == @names.size and every entry in lines {
      find_unit(@names, entry.names[0]) is some(unit) and result.shares[unit] == entry.cents
    }
  }

  claim if succeeds {
    every unit in 0..@names.size {
      any entry in lines { find_unit(@names, entry.names[0]) == unit }
    }
  }

  var shares = List.filled(@names.size, i128(0)), line_of = Map<Unit, Int>()
  for done, entry in lines {
    invariant every listed, _ in line_of {
      any at in 0..done {
        lines[at].names.size == 1 and find_unit(@names, lines[at].names[0]) == listed
      }
    }

    [name] = entry.names
      else fail Mistake { line: entry.line, message: "a proposal has one unit on each line" }
    unit = unit_called(@names, name, known_as, entry.line)
    if line_of.get(unit) is some(earlier) {
      fail Mistake {
        line: entry.line,
        message: "{@names[unit]} already has a share, on line {earlier}",
      }
    }

    shares[unit] = entry.cents
    line_of[unit] = entry.line
  }

  for unit, name in @names {
    if not line_of.has(unit) { fail Mistake { message: "missing a share for {name}" } }
  }

  Split { shares }
}

pub fn Sheet.label(self, group: Group) -> Text { label_among(@names, group) }

fn unit_names(lines: [Entry]) -> List<Text> {
  var names = List<Text>()
  for entry in lines {
    if entry.names is [name] { add_unit(edit names, name, entry.line) }
  }

  names
}

fn group_in(entry: Entry, names: [Text]) -> Group {
  group_called(names, entry.names, known_as, entry.line)
}
