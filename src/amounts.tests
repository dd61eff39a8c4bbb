import ./entries

fn cents_in(amount: Str) -> Int { entries.read("Main = {amount}")[0].cents }

expect cents_in("1,234,567.8") == 123_456_780
expect cents_in("1234567") == 123_456_700
expect cents_in("-1,000.05") == -100_005

test money {
  0                          => "0.00"
  -5                         => "-0.05"
  -99_999                    => "-999.99"
  -100_000                   => "-1,000.00"
  12_345_678                 => "123,456.78"
  18_446_744_073_709_551_616 => "184,467,440,737,095,516.16"
}

// The rule for amounts in NOTES.md, for a text of digits, commas and points.
fn plain_cents(amount: Str) -> Int? {
  (whole, decimals) = amount.cut('.')
  thousands = whole.split(',').list()
  if thousands.size > 1 {
    if thousands[0].size > 3 or thousands[0].starts_with("0") { return none }
    if thousands[0].is_empty() or thousands[1..].any(part => part.size != 3) { return none }
  }

  fraction = decimals else "0"
  if fraction.size > 2 { return none }
  cents = try fraction.parse_digits(10)
  100 * (try thousands.join("").parse_digits(10))
    + if fraction.size == 1 { 10 * cents } else { cents }
}

test "every short amount is read exactly, or is refused" {
  var amounts: List<Text> = [""]
  for _ in 0..7 {
    amounts = amounts.flat_map(start => ["0", "7", ",", "."].map(next => start + next))
    for amount in amounts {
      if plain_cents(amount) is some(cents) {
        expect cents_in(amount) == cents and cents_in("-{amount}") == -cents
      } else {
        expect cents_in(amount) fails Mistake { .. }
      }
    }
  }
}

test "an amount reads back as it was written" (cents: Int) {
  expect cents_in(money(cents)) == cents
}

test "an amount that could be misread is refused" {
  amount = each(
    "",
    "-",
    "12,50",
    "0,125",
    "1.250",
    "1,2500",
    ",125",
    "1e3",
    "$5",
    "5.",
    "1 250",
    "5=5",
    "+5",
    "--5",
  )
  expect cents_in(amount) fails Mistake {
    line: 1,
    message: "expected an amount such as 1250 or 1,250.00, but found \"{amount}\"",
  }
}
