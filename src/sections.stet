// The lines that a plan is written in, gathered under their items' headings.
import unicode
import ./amounts { read_amount }
import ./costs { Cost }
import ./hiring { Offer, PieceSize, max_quantity }
import ./lines
import ./mistakes { Mistake }
import ./names { name_key, read_names, single_spaced, visible }

pub type Need = Int where 0 <= it <= max_quantity

// A line such as `100 for 900.00`.
pub data OfferLine { line: Int, offer: Offer }

// A line such as `Main = 180 180`.
pub data NeedLine { line: Int, name: Text, by_day: List<Need> }

// A heading such as `[Security] shared`, and the lines below it.
pub data Section {
  line: Int,
  name: Text,
  is_shared: Bool,
  offers: List<OfferLine> = [],
  needs: List<NeedLine> = [],
} where is_shared or not says_shared(name)

pub fn read(text: Str) -> List<Section> {
  var sections = List<Section>()
  for index, written in text.lines() {
    line = index + 1
    if not lines.has_content(written, line) { continue }

    // A line with = is a unit's, even if its name starts with a bracket.
    (start, needs) = written.cut('=')
    if needs is none and unicode.trim(start).strip_prefix("[") is some(heading) {
      sections.push(read_heading(heading, line))
      continue
    }

    edit section = sections.last()
      else fail Mistake { line, message: "expected an item first, as in [Power]" }

    match needs {
      some(days) => section.needs.push(read_needs(start, days, line))
      none => section.offers.push(read_offer(start, line))
    }
  }

  sections
}

// Reads what follows a heading's opening bracket.
fn read_heading(text: Str, line: Int) -> Section {
  (inside, after) = cut_at_closing_bracket(text)
  is_shared = match after.map(mark => unicode.trim(mark)) {
    some("") => false
    some("shared") => true
    else => fail Mistake { line, message: "expected an item, as in [Power] or [Security] shared" }
  }

  name = single_spaced(inside)
  if name_key(name).is_empty() { fail Mistake { line, message: "an item's name is missing" } }

  if not is_shared and says_shared(name) {
    fail Mistake {
      line,
      message: "the item's name has the word \"shared\": "
        + "mark the item, as in [Security] shared, or take the word out",
    }
  }

  Section { line, name, is_shared }
}

// Cuts the text at the first `]` that doesn't pair with a `[` in it.
fn cut_at_closing_bracket(text: Str) -> (Str, Str?) {
  var depth = 0
  for at, byte in text.bytes {
    if byte == '[' { depth += 1 }
    if byte == ']' { depth -= 1 }
    if depth < 0 { return (text[..at], text[at + 1..]) }
  }

  (text, none)
}

// Returns true if a name has the word "shared", in any case. An invisible character can't hide the
// word, either by splitting it or by standing in for the space beside it.
fn says_shared(name: Str) -> Bool {
  [name, visible(name)].any(spelling => {
    words = unicode.split_where(spelling, char => not unicode.is_letter(char))
    words.any(word => unicode.equals_no_case(word, "shared"))
  })
}

fn read_offer(text: Str, line: Int) -> OfferLine {
  [number, "for", amount] = unicode.words(text) else fail Mistake {
    line,
    message: "expected an offer, as in 100 for 900.00, or a unit's needs, as in Main = 180 180",
  }

  size = read_quantity(number, "size", 1, line)
  price = Cost.of(read_amount(amount, line))
    else fail Mistake { line, message: "a price can't be negative" }

  OfferLine { line, offer: Offer { size, price } }
}

fn read_needs(unit: Str, needs: Str, line: Int) -> NeedLine {
  [name] = read_names(unit, line)
    else fail Mistake { line, message: "a plan has one unit on each line" }

  by_day = unicode.words(needs).map(number => read_quantity(number, "need", 0, line))
  if by_day.is_empty() {
    fail Mistake { line, message: "expected a need for each day, as in Main = 180 180" }
  }

  check_days_are_clear(needs, line)
  NeedLine { line, name, by_day }
}

// Refuses needs whose days may not be the ones that were meant.
fn check_days_are_clear(needs: Str, line: Int) {
  // In a row from a spreadsheet, each tab starts a cell. Skipping one would move the later days.
  if needs.split('\t').list()[1..].any(cell => unicode.trim(cell).is_empty()) {
    fail Mistake {
      line,
      message: "a tab has no need after it: write 0 for a day with no need, or take the tab out",
    }
  }

  // Each of these is a sign of one need with a space between its thousands, as in 1 050.
  if unicode.trim(needs).chars.any(char => char.is_space() and char is not ' ' | '\t') {
    fail Mistake {
      line,
      message: "an unusual space, such as a no-break one, is between two needs: "
        + "write a need with no space in it, as in 1200, and plain spaces or tabs between days",
    }
  }

  for number in unicode.words(needs) {
    if number.starts_with("0") and number != "0" {
      fail Mistake {
        line,
        message: "the need {number} starts with 0: "
          + "write a need with no space in it or 0 before it, as in 1050 or 50",
      }
    }
  }
}

fn read_quantity(text: Str, noun: Str, least: Need, line: Int) -> Need {
  if text.parse_digits(10) is some(number) and least <= number <= max_quantity { return number }
  fail Mistake {
    line,
    message: "expected a {noun} from {least} to {max_quantity}, with no commas, but found \"{text}\"",
  }
}
