import ./samples { Sample, costs_file }

test "a unit's name is matched whatever its case, and is kept as its own line has it" {
  expect read("zoë + MAIN = 1.01\nMain = 0.60\nZoë = 0.50")
    == Sheet { names: ["Main", "Zoë"], costs: Costs { unit_count: 2, alone: [0, 60, 50, 101] } }
}

test "an accented letter matches in either case, and as one character or two" {
  expect read("Zoë = 1\nB = 2\n{each("ZOË", "Zoe\u{308}")} + B = 3").names == ["Zoë", "B"]
}

test "a name that's pasted from a document matches one that looks the same" {
  pasted = each(
    "Second\u{a0}unit",
    "Second \u{200b} unit",
    "Sec\u{ad}ond unit",
    "\u{feff}Second unit\u{2060}",
  )

  costs = Costs { unit_count: 2, alone: [0, 100, 200, 300] }
  expect read("{pasted} = 1\nB = 2\nSecond unit + B = 3").costs == costs

  typed = read("Second unit = 1\nB = 2\n{pasted} + B = 3")
  expect typed == Sheet { names: ["Second unit", "B"], costs }
  expect typed.read_proposal("B = 2\n{pasted} = 1") == Split { shares: [100, 200] }
  expect read("Second unit = 1\n{pasted} = 2") fails Mistake {
    line: 2,
    message: "Second unit already has a cost, on line 1",
  }
}

test "names that look different are different units" {
  other = each("Zoe", "Zo ë", "Zoë 2")
  expect read("Zoë = 1\n{other} = 2\nZoë + {other} = 3").names == ["Zoë", other]
}

test "every cost is read, in whatever order the combinations and their names come" (
  sample: Sample,
) {
  costs = sample.costs()
  names = List.filled_by(costs.unit_count, unit => "Unit {unit}")
  expect read(costs_file(names, costs, sample.seed)) == Sheet { names, costs }
}

test "every missing cost is listed" {
  expect read("A = 1\nB = 1\nC = 1\nA + C = 2") fails Mistake {
    line: none,
    message: "missing the cost of 3 groups:\nA + B =\nB + C =\nA + B + C =",
  }
}

test "a cost that an editor shows below a comment isn't taken to be part of it" {
  text = each(
    "A = 5\n# The others\rB = 3\rA + B = 7\r",
    "A = 5\nB = 3\nA + B = 7\n# A new quote\u{2028}A + B = 6\n",
  )

  expect read(text) fails Mistake { .. }
}

test "a sheet needs a unit" {
  expect read(each("", "A + B = 1")) fails Mistake {
    line: none,
    message: "no unit has a cost of its own, as in Main = 900.00",
  }
}

test "a wrong line is refused" {
  (text, message) = each(
    ("b + a = 3", "A + B already has a cost, on line 3"),
    ("a = 1", "A already has a cost, on line 1"),
    ("A + a = 1", "a is named twice"),
    ("A + Z = 1", "Z isn't one of the units with a cost of its own: A, B"),
    ("C = -0.01", "a cost can't be negative"),
  )

  expect read("A = 1\nB = 2\nA + B = 3\n{text}") fails Mistake { line: 4, message }
}

test "an eighth unit is refused" {
  expect read("A=1\nB=1\nC=1\nD=1\nE=1\nF=1\nG=1\nH=1") fails Mistake {
    line: 8,
    message: "H is one unit too many: up to 7 can share a bill",
  }
}

fn two_units() -> Sheet { read("A = 1\nB = 2\nA + B = 3") }

test "a proposal's shares can come in any order, and can be negative" {
  expect two_units().read_proposal("b = 4\nA = -0.50") == Split { shares: [-50, 400] }
}

test "a proposal needs just one share for each unit" {
  (text, line, message) = each(
    ("A = 1", none, "missing a share for B"),
    ("A = 1\na = 2", some(2), "A already has a share, on line 1"),
    ("A + B = 3", some(1), "a proposal has one unit on each line"),
    ("Z = 1", some(1), "Z isn't one of the units with a cost of its own: A, B"),
  )

  expect two_units().read_proposal(text) fails Mistake { line, message }
}
