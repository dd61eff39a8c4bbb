test "the units are the first item's, and other items can have any order, case or number of days" {
  text =
    "[Power]\nZoë = 1 2\n5 for 6\nMain = 3 4\n7 for 8\n[Fee] shared\nMAIN = 1\nzoë = 0\n1 for 9"
  expect read(text) == Plan {
    names: ["Zoë", "Main"],
    items: [
      Item {
        name: "Power",
        is_shared: false,
        offers: [Offer { size: 5, price: 600 }, Offer { size: 7, price: 800 }],
        needs: [[1, 2], [3, 4]],
      },
      Item {
        name: "Fee",
        is_shared: true,
        offers: [Offer { size: 1, price: 900 }],
        needs: [[0], [1]],
      },
    ],
  }
}

test "a plan needs an item" {
  expect read(each("", "# [Power]\n")) fails Mistake {
    line: none,
    message: "the plan has no item, such as [Power]",
  }
}

test "a plan needs a unit" {
  expect read("\n[Power]\n1 for 2") fails Mistake {
    line: 2,
    message: "Power has no unit's needs, as in Main = 180 180",
  }
}

test "an item that's repeated, incomplete or at odds with itself is refused" {
  (text, line, message) = each(
    ("[ POWER ] shared\n1 for 2\nA = 1\nB = 1", 5, "POWER is already an item, on line 1"),
    ("01 for 2", 5, "size 1 already has a price, on line 2"),
    ("a = 1 1", 5, "A already has its needs, on line 3"),
    ("[Fee]\n1 for 2\nB = 1\nA = 1\nb = 1", 9, "B already has its needs, on line 7"),
    ("[Fee]\nA = 1\nB = 1", 5, "Fee has no offer, as in 100 for 900.00"),
    ("[Fee]\n1 for 2\nA = 1", 5, "Fee is missing the needs of B"),
    ("[Fee]\n1 for 2", 5, "Fee is missing the needs of A"),
    ("[Fee]\n1 for 2\nA = 1\nZ = 1", 8, "Z isn't one of the first item's units: A, B"),
    ("C = 1\nD = 1 1 1", 5, "C has 1 day, but line 3 has 2"),
    ("[Fee]\n1 for 2\nB = 1\nA = 1 1", 8, "A has 2 days, but line 7 has 1"),
  )

  expect read("[Power]\n1 for 2\nA = 1 1\nB = 1 1\n{text}") fails Mistake { line, message }
}

test "an eighth unit is refused" {
  seven = "[Power]\n1 for 2\nA=1\nB=1\nC=1\nD=1\nE=1\nF=1\nG=1"
  expect read(seven).names.size == 7
  expect read("{seven}\nH=1") fails Mistake {
    line: 10,
    message: "H is one unit too many: up to 7 can share a bill",
  }
}
