test "each line goes to the item above it" {
  text = "\u{feff}# Rates\r\n[ Hair +\tMakeup ]\r\nSecond \u{a0}unit=\u{a0}0\t10000  7\u{a0}\n\n"
    + "  10000\tfor  1,800.5\n# [Water]\n1 for 0\n[Security]  shared\n#2 = 3"
  expect read(text) == [
    Section {
      line: 2,
      name: "Hair + Makeup",
      is_shared: false,
      offers: [
        OfferLine { line: 5, offer: Offer { size: 10_000, price: 180_050 } },
        OfferLine { line: 7, offer: Offer { size: 1, price: 0 } },
      ],
      needs: [NeedLine { line: 3, name: "Second unit", by_day: [0, 10_000, 7] }],
    },
    Section {
      line: 8,
      name: "Security",
      is_shared: true,
      needs: [NeedLine { line: 9, name: "#2", by_day: [3] }],
    },
  ]
}

test "a name can have brackets in it, or look like another kind of line" {
  [section] = read("[Lens [wide] kit]\n[B] = 1\n1 for 2 = 3") else panic("there's one heading")
  expect section.name == "Lens [wide] kit" and not section.is_shared
  expect section.needs.map(need => need.name) == ["[B]", "1 for 2"]
}

test "a line before the first item is refused" {
  expect read("# Rates\n{each("Main = 1", "1 for 2", "Power")}\n[Power]") fails Mistake {
    line: 2,
    message: "expected an item first, as in [Power]",
  }
}

test "a number that's out of range, or could be misread, is refused" {
  number = each("10001", "1,000", "-1", "+1", "1.0", "1e3", "x", "٣", "99999999999999999999")
  expect read("[Power]\nMain = 1 {number} 1") fails Mistake {
    line: 2,
    message: "expected a need from 0 to 10000, with no commas, but found \"{number}\"",
  }

  expect read("[Power]\n{number} for 1") fails Mistake {
    line: 2,
    message: "expected a size from 1 to 10000, with no commas, but found \"{number}\"",
  }
}

test "other mistakes are named, with their line" {
  heading = "expected an item, as in [Power] or [Security] shared"
  neither = "expected an offer, as in 100 for 900.00, or a unit's needs, as in Main = 180 180"
  (text, message) = each(
    ("[Water", heading),
    ("[Lens [50mm]", heading),
    ("[Water] share", heading),
    ("[Water] shared # by all", heading),
    (
      "[Lens [wide] shared]",
      "the item's name has the word \"shared\": "
        + "mark the item, as in [Security] shared, or take the word out",
    ),
    ("[ \u{200b}] shared", "an item's name is missing"),
    ("[Wa\u{1b}[31mter]", "the line has a control character in it"),
    ("[A = 5]", "expected a need from 0 to 10000, with no commas, but found \"5]\""),
    ("Main 180", neither),
    ("100 for", neither),
    ("100 at 900", neither),
    ("100 for 1 250", neither),
    ("0 for 1", "expected a size from 1 to 10000, with no commas, but found \"0\""),
    ("1 for -0.01", "a price can't be negative"),
    ("1 for 12,50", "expected an amount such as 1250 or 1,250.00, but found \"12,50\""),
    ("Main =", "expected a need for each day, as in Main = 180 180"),
    ("= 1", "a unit's name is missing"),
    ("Main + Stunts = 1", "a plan has one unit on each line"),
    (
      "# Offers\r1 for 2",
      "the line has an unusual line break in it: end each line with LF or CR LF",
    ),
  )

  expect read("[Power]\n{text}") fails Mistake { line: 2, message }
}

// Returns every list of up to `most` of these pieces.
fn arrangements(pieces: [Text], most: Int) -> List<List<Text>> {
  if most == 0 { return [[]] }
  [[]] + arrangements(pieces, most - 1).flat_map(rest => pieces.map(piece => [piece] + rest))
}

// Returns true if one of the pieces is "shared", with no letter directly before or after it.
fn has_the_word(pieces: [Text]) -> Bool {
  shape = pieces.map(piece => match piece {
    "shared" | "ShareD" => "w"
    "é" => "a"
    else => " "
  })

  shape.join("").words().has("w")
}

// The rule for a heading, given the pieces after its first bracket. Returns the item's name and
// whether it's shared, or none if the heading is refused.
fn plain_heading(pieces: [Text]) -> (Text, Bool)? {
  prefixes = List.filled_by(pieces.size, at => pieces[..at + 1].join(""))
  end = try prefixes.find_where(prefix => prefix.count("]") > prefix.count("["))
  name = pieces[..end].join("").words().list().join(" ")
  mark = pieces[end + 1..].join("")
  if name.is_empty() { return none }
  if mark.trim() == "shared" { return (name, true) }
  if mark.is_blank() and not has_the_word(pieces) { (name, false) } else { none }
}

test "every short heading is read by the rule, and none that says shared is unshared" {
  for pieces in arrangements(["[", "]", " ", "2", "é", "shared", "ShareD"], 5) {
    heading = "[{pieces.join("")}"
    found = read(heading) catch _ { [] }
    expect found.all(section => section.is_shared or not has_the_word(pieces))
    expect found.first().map(section => (section.name, section.is_shared)) == plain_heading(pieces)
  }
}

test "an invisible character doesn't hide the word shared" {
  name = each("Guards sha?red", "Guards ?shared?", "Guards?shared", "Shared?guards")
    .replace("?", each("\u{ad}", "\u{200b}", "\u{2060}", "\u{feff}"))
  expect read("[{name}]") fails Mistake { line: 1, .. }
  expect read("[{name}] shared")[0].is_shared
}

test "each cell of a pasted row is its own day's need, or the row is refused" {
  (start, end) = (each("Main =", "\tMain\t\t= "), each("", "\n", "\r\n", "\r"))
  for cells in arrangements(["", " ", "\u{a0}", "0", "150", " 9 "], 4) {
    text = "[Power]\n{start}{cells.map(cell => "\t{cell}").join("")}{end}"
    by_day = cells.filter_map(cell => cell.trim().to_int())
    if by_day.size == cells.size and not cells.is_empty() {
      expect read(text)[0].needs[0].by_day.map(need => Int(need)) == by_day
    } else {
      expect read(text) fails Mistake { line: 2, .. }
    }
  }
}

// The rule for needs with no tabs, which are each written as the number is normally printed.
fn plain_needs(written: Str) -> List<Int>? {
  words = unicode.trim(written).split(' ').filter(word => not word.is_empty())
  needs = words.filter_map(word => word.to_int()).filter(need => need <= 10_000)
  if words.is_empty() or needs.map(need => "{need}").join(" ") != words.join(" ") { return none }
  needs
}

test "every short line of digits and spaces is read by the rule, or is refused" {
  for pieces in arrangements(["0", "7", " ", "\u{202f}"], 7) {
    written = pieces.join("")
    found = read("[Meals]\nMain ={written}") catch _ { [] }
    expect found.first().map(section => section.needs[0].by_day.map(need => Int(need)))
      == plain_needs(written)
  }
}

test "no space but a plain one or a tab makes two days of one need" {
  for code in u32(0)..0x1_0000 {
    char = Char.of(code) else continue
    if char is ' ' | '\t' or not (char.is_space() or unicode.is_default_ignorable(char)) {
      continue
    }

    for gap in ["{char}", " {char}", "{char}\t", "\t{char} "] {
      expect read("[Meals]\nMain = 1{gap}200") fails Mistake { .. }
    }
  }
}

// Returns how the refusal of these needs starts, if there's one. It looks for each kind of mistake
// in the whole line before it looks for the next kind.
fn plain_refusal(written: Str) -> Text? {
  words = unicode.words(written)
  if words.first_where(word => not (word.to_int() is some(need) and need <= 10_000)) is some(word) {
    return "expected a need from 0 to 10000, with no commas, but found \"{word}\""
  }

  if words.is_empty() { return "expected a need for each day" }
  if written.split('\t').list()[1..].any(cell => unicode.trim(cell).is_empty()) {
    return "a tab has no need after it"
  }

  if unicode.trim(written).contains("\u{a0}") { return "an unusual space" }
  word = try words.first_where(each => each.size > 1 and each.starts_with("0"))
  "the need {word} starts with 0"
}

test "a short line of needs with several mistakes is refused for the one that ranks first" {
  for pieces in arrangements(["0", "700", "x", " ", "\t", "\u{a0}"], 6) {
    written = pieces.join("")
    expected = plain_refusal(written)
    _ = read("[Meals]\nMain ={written}") catch mistake {
      expect expected is some(start) and mistake.message.starts_with(start)
      continue
    }

    expect expected is none
  }
}

test "a line's characters are checked first, then its place, its name and its needs" {
  (text, message) = each(
    ("A + B\u{1b} = x", "the line has a control character in it"),
    ("A + B = x", "expected an item first, as in [Power]"),
    ("[Power]\nA + B = x", "a plan has one unit on each line"),
    ("[Power]\nA + = x", "a unit's name is missing"),
  )

  expect read(text) fails Mistake { message, .. }
}
