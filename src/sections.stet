// The lines that a plan is written in, gathered under their items' headings.
import unicode
import ./amounts { read_amount }
import ./costs { Cost }
import ./hiring { Offer, PieceSize, max_quantity }
import ./lines
import ./mistakes { Mistake }
import ./names { name_key, read_names, single_spaced, visible }

pub type Need = Int where 0 <= it <= max_quantity

// A line such as `100 for 900.00`.
pub data OfferLine { line: Int, offer: Offer }

// A line such as `Main = 180 180`.
pub data NeedLine { line: Int, name: Text, by_day: List<Need> }

// A heading such as `[Security] shared`, and the lines below it.
pub data Section {
  line: Int,
  name: Text,
  is_shared: Bool,
  offers: List<OfferLine> = [],
  needs: List<NeedLine> = [],
} where is_shared or not says_shared(name)

pub fn read(text: Str) -> List<Section> {
  var sections = List<Section>()
  for index, written in text.lines() {
    line = index + 1
    if not lines.has_content(written, line) { continue }

    // A line with = is a unit's, even if its name starts with a bracket.
    (start, needs) = written.cut('=')
    if needs is none and unicode.trim(start).strip_prefix("[") is some(heading) {
      sections.push(read_heading(heading, line))
      continue
    }

    edit section = sections.last()
      else fail Mistake { line, message: "expected an item first, as in [Power]" }

    match needs {
      some(days) => section.needs.push(read_needs(start, days, line))
      none => section.offers.push(read_offer(start, line))
    }
  }

  sections
}

// Reads what follows a heading's opening bracket.
fn read_heading(text: Str, line: Int) -> Section {
  (inside, after) = cut_at_closing_bracket(text)
  is_shared = match after.map(mark => unicode.trim(mark)) {
    some("") => false
    some("shared") => true
    else => fail Mistake { line, message: "expected an item, as in [Power] or [Security] shared" }
  }

  name = single_spaced(inside)
  if name_key(name).is_empty() { fail Mistake { line, message: "an item's name is missing" } }

  if not is_shared and says_shared(name) {
    fail Mistake {
      line,
      message: "the item's name has the word \"shared\": "
        + "mark the item, as in [Security] shared, or take the word out",
    }
  }

  Section { line, name, is_shared }
}

// Cuts the text at the first `]` that doesn't pair with a `[` in it.
fn cut_at_closing_bracket(text: Str) -> (Str, Str?) {
  var depth = 0
  for at, byte in text.bytes {
    if byte == '[' { depth += 1 }
    if byte == ']' { depth -= 1 }
    if depth < 0 { return (text[..at], text[at + 1..]) }
  }

  (text, none)
}

// Returns true if a name has the word "shared", in any case. An invisible character can't hide the
// word, either by splitting it or by standing in for the space beside it.
fn says_shared(name: Str) -> Bool {
  [name, visible(name)].any(spelling => {
    words = unicode.split_where(spelling, char => not unicode.is_letter(char))
    words.any(word => unicode.equals_no_case(word, "shared"))
  })
}

fn read_offer(text: Str, line: Int) -> OfferLine {
  [number, "for", amount] = unicode.words(text) else fail Mistake {
    line,
    message: "expected an offer, as in 100 for 900.00, or a unit's needs, as in Main = 180 180",
  }

  size = read_quantity(number, "size", 1, line)
  price = Cost.of(read_amount(amount, line))
    else fail Mistake { line, message: "a price can't be negative" }

  OfferLine { line, offer: Offer { size, price } }
}

fn read_needs(unit: Str, days: Str, line: Int) -> NeedLine {
  [name] = read_names(unit, line)
    else fail Mistake { line, message: "a plan has one unit on each line" }

  NeedLine { line, name, by_day: read_days(days, line) }
}

// Reads a need for each day. Each has to be a number in range, with no doubt about its day. A line
// with several mistakes is refused for its first wrong number, or else by the doubts' ranks.
fn read_days(text: Str, line: Int) -> List<Need> {
  var by_day = List<Need>(), doubt: Doubt? = none, rest = text
  for number in unicode.words(text) {
    (gap, some(after)) = rest.cut_text(number) else panic("the next word is in the rest")
    found = doubt_about(number, gap, is_first: by_day.is_empty())
    if rank(found) < rank(doubt) { doubt = found }
    by_day.push(read_quantity(number, "need", 0, line))
    rest = after
  }

  if by_day.is_empty() {
    fail Mistake { line, message: "expected a need for each day, as in Main = 180 180" }
  }

  if rest.has('\t') { doubt = :empty_cell }
  if doubt is some(reason) { fail Mistake { line, message: reason.message() } }
  by_day
}

// A sign that a line's days aren't the ones that were meant.
type Doubt = empty_cell | unusual_space | leading_zero(Str)

// `gap` is the space between the number and the one before it, or the `=` if it's the first.
fn doubt_about(number: Str, gap: Str, is_first: Bool) -> Doubt? {
  // In a row from a spreadsheet, each tab starts a cell. Skipping one would move the later days.
  if gap.bytes.count(byte => byte == '\t') > 1 { return :empty_cell }

  // Each of these is a sign of one need with a space between its thousands, as in 1 050.
  if not is_first and gap.bytes.any(byte => byte is not ' ' | '\t') { return :unusual_space }
  if number.starts_with("0") and number != "0" { return :leading_zero(number) }
  none
}

table rank(doubt: Doubt?) -> Int {
  some(:empty_cell)      => 1
  some(:unusual_space)   => 2
  some(:leading_zero(_)) => 3
  none                   => 4
}

fn Doubt.message(self) -> Text {
  match self {
    :empty_cell => "a tab has no need after it: write 0 for a day with no need, or take the tab out"
    :unusual_space => "an unusual space, such as a no-break one, is between two needs: "
      + "write a need with no space in it, as in 1200, and plain spaces or tabs between days"
    :leading_zero(number) => "the need {number} starts with 0: "
      + "write a need with no space in it or 0 before it, as in 1050 or 50"
  }
}

fn read_quantity(text: Str, noun: Str, least: Need, line: Int) -> Need {
  if text.parse_digits(10) is some(number) and least <= number <= max_quantity { return number }
  fail Mistake {
    line,
    message: "expected a {noun} from {least} to {max_quantity}, with no commas, but found \"{text}\"",
  }
}
