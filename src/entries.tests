test "comments, blank lines, spacing and Windows line endings are ignored" {
  expect read("\u{feff}# costs\r\n\r\n  Second \t unit+#2\t=5\r\n#\n#2 = 0.07") == [
    Entry { line: 3, names: ["Second unit", "#2"], cents: 500 },
    Entry { line: 5, names: ["#2"], cents: 7 },
  ]
}

test "any kind of space can follow a comment's #, or come between a name's words" {
  space = each("\t", "\u{a0}", "\u{2009}", "\u{202f}", "\u{3000}", " \u{a0} ")
  expect read("#{space}Main = 1\n{space}Second{space}unit{space}={space}5{space}")
    == [Entry { line: 2, names: ["Second unit"], cents: 500 }]
}

// Every way in which Unicode lets a line end.
table LineEnd         | written: Str {
  lf                  | "\n"
  cr_lf               | "\r\n"
  cr                  | "\r"
  vertical_tab        | "\u{b}"
  form_feed           | "\u{c}"
  next_line           | "\u{85}"
  line_separator      | "\u{2028}"
  paragraph_separator | "\u{2029}"
}

type LineKind = blank | comment | cost

test "however the lines end, each cost that's shown is read, or the file is refused" {
  lines = List.filled_by(3, _ => (each(LineKind.all), each(LineEnd.all)))
  var text = "", shown = List<Int>()
  for at, (kind, end) in lines {
    match kind {
      :blank => {}
      :comment => text.add("# A = 1")
      :cost => {
        text.add("A = {at}")
        shown.push(100 * at)
      }
    }

    text.add(end.written)
  }

  found = read(text) catch _ {
    expect lines.any(line => line.1 is not :lf | :cr_lf)
    return
  }

  expect found.map(entry => entry.cents) == shown
}

test "other mistakes are named, with their line" {
  (text, message) = each(
    ("Main 5", "expected units and an amount, as in Main + Stunts = 1,250.00"),
    ("Main = 1\t250", "expected an amount such as 1250 or 1,250.00, but found \"1 250\""),
    ("= 5", "a unit's name is missing"),
    ("\u{200b} = 5", "a unit's name is missing"),
    ("Main + = 5", "a unit's name is missing"),
    ("Ma\u{1b}[31min = 5", "the line has a control character in it"),
    ("Ma\u{9b}31min = 5", "the line has a control character in it"),
    (
      "# Costs\rMain = 5",
      "the line has an unusual line break in it: end each line with LF or CR LF",
    ),
    ("Main\u{202e} = 5", "the line has a control character in it"),
    (
      "Main = 92233720368547758.08",
      "92233720368547758.08 is too large: amounts go up to 92,233,720,368,547,758.07",
    ),
  )

  expect read("A = 1\n{text}") fails Mistake { line: 2, message }
}
