fn cents_in(amount: Str) -> Int { read("Main = {amount}")[0].cents }

test "comments, blank lines, spacing and Windows line endings are ignored" {
  expect read("\u{feff}# costs\r\n\r\n  Second \t unit+#2\t=5\r\n#\n#2 = 0.07") == [
    Entry { line: 3, names: ["Second unit", "#2"], cents: 500 },
    Entry { line: 5, names: ["#2"], cents: 7 },
  ]
}

test "any kind of space can follow a comment's #, or come between a name's words" {
  space = each("\t", "\u{a0}", "\u{2009}", "\u{202f}", "\u{3000}", " \u{a0} ")
  expect read("#{space}Main = 1\n{space}Second{space}unit{space}={space}5{space}")
    == [Entry { line: 2, names: ["Second unit"], cents: 500 }]
}

// Every way in which Unicode lets a line end.
table LineEnd         | written: Str {
  lf                  | "\n"
  cr_lf               | "\r\n"
  cr                  | "\r"
  vertical_tab        | "\u{b}"
  form_feed           | "\u{c}"
  next_line           | "\u{85}"
  line_separator      | "\u{2028}"
  paragraph_separator | "\u{2029}"
}

type LineKind = blank | comment | cost

test "however the lines end, each cost that's shown is read, or the file is refused" {
  lines = List.filled_by(3, _ => (each(LineKind.all), each(LineEnd.all)))
  var text = "", shown = List<Int>()
  for at, (kind, end) in lines {
    match kind {
      :blank => {}
      :comment => text.add("# A = 1")
      :cost => {
        text.add("A = {at}")
        shown.push(100 * at)
      }
    }

    text.add(end.written)
  }

  found = read(text) catch _ {
    expect lines.any(line => line.1 is not :lf | :cr_lf)
    return
  }

  expect found.map(entry => entry.cents) == shown
}

expect cents_in("1,234,567.8") == 123_456_780
expect cents_in("1234567") == 123_456_700
expect cents_in("-1,000.05") == -100_005

test money {
  0                          => "0.00"
  -5                         => "-0.05"
  -99_999                    => "-999.99"
  -100_000                   => "-1,000.00"
  12_345_678                 => "123,456.78"
  18_446_744_073_709_551_616 => "184,467,440,737,095,516.16"
}

// The rule for amounts in NOTES.md, for a text of digits, commas and points.
fn plain_cents(amount: Str) -> Int? {
  (whole, decimals) = amount.cut('.')
  thousands = whole.split(',').list()
  if thousands.size > 1 {
    if thousands[0].size > 3 or thousands[0].starts_with("0") { return none }
    if thousands[0].is_empty() or thousands[1..].any(part => part.size != 3) { return none }
  }

  fraction = decimals else "0"
  if fraction.size > 2 { return none }
  cents = try fraction.parse_digits(10)
  100 * (try thousands.join("").parse_digits(10))
    + if fraction.size == 1 { 10 * cents } else { cents }
}

test "every short amount is read exactly, or is refused" {
  var amounts: List<Text> = [""]
  for _ in 0..7 {
    amounts = amounts.flat_map(start => ["0", "7", ",", "."].map(next => start + next))
    for amount in amounts {
      if plain_cents(amount) is some(cents) {
        expect cents_in(amount) == cents and cents_in("-{amount}") == -cents
      } else {
        expect cents_in(amount) fails Mistake { .. }
      }
    }
  }
}

test "an amount reads back as it was written" (cents: Int) {
  expect cents_in(money(cents)) == cents
}

test "an amount that could be misread is refused" {
  amount = each(
    "",
    "-",
    "12,50",
    "0,125",
    "1.250",
    "1,2500",
    ",125",
    "1e3",
    "$5",
    "5.",
    "1 250",
    "5=5",
    "+5",
    "--5",
  )
  expect cents_in(amount) fails Mistake {
    line: 1,
    message: "expected an amount such as 1250 or 1,250.00, but found \"{amount}\"",
  }
}

test "other mistakes are named, with their line" {
  (text, message) = each(
    ("Main 5", "expected units and an amount, as in Main + Stunts = 1,250.00"),
    ("= 5", "a unit's name is missing"),
    ("\u{200b} = 5", "a unit's name is missing"),
    ("Main + = 5", "a unit's name is missing"),
    ("Ma\u{1b}[31min = 5", "the line has a control character in it"),
    ("Ma\u{9b}31min = 5", "the line has a control character in it"),
    (
      "# Costs\rMain = 5",
      "the line has an unusual line break in it: end each line with LF or CR LF",
    ),
    ("Main\u{202e} = 5", "the line has a control character in it"),
    (
      "Main = 92233720368547758.08",
      "92233720368547758.08 is too large: amounts go up to 92,233,720,368,547,758.07",
    ),
  )

  expect read("A = 1\n{text}") fails Mistake { line: 2, message }
}
