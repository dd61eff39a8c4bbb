// The lines that costs and proposals are written in, such as `Main + Stunts = 1,250.00`.
import unicode
import ./amounts { money, read_amount }
import ./mistakes { Mistake }
import ./names { read_names }

pub data Entry { line: Int, names: List<Text>, cents: Int }

// Reads every line but the blank ones and the comments.
pub fn read(text: Str) -> List<Entry> {
  var entries = List<Entry>()
  for index, written in text.lines() {
    line = index + 1
    if content_of(written, line) is some(content) { entries.push(read_entry(content, line)) }
  }

  entries
}

// Returns what a line says, or none if it's blank or a comment.
pub fn content_of(written: Str, line: Int) -> Text? {
  trimmed = unicode.trim(written)

  // An editor may show this as several lines, so a comment could hide the costs below it.
  if trimmed.chars.any(char => is_line_break(char)) {
    fail Mistake {
      line,
      message: "the line has an unusual line break in it: end each line with LF or CR LF",
    }
  }

  // A comment needs its space, so that a unit called #2 isn't silently left out.
  if trimmed.is_empty() or unicode.words(trimmed)[0] == "#" { return none }

  // Names are printed, so they mustn't be able to control the terminal.
  content = trimmed.replace("\t", " ")
  if content.chars.any(char => char.is_unsafe_to_print()) {
    fail Mistake { line, message: "the line has a control character in it" }
  }

  content
}

// Unicode's line breaks, apart from LF.
fn is_line_break(char: Char) -> Bool {
  char is '\r' | '\u{b}' | '\u{c}' | '\u{85}' | '\u{2028}' | '\u{2029}'
}

fn read_entry(text: Str, line: Int) -> Entry {
  (before, some(after)) = text.cut('=') else fail Mistake {
    line,
    message: "expected units and an amount, as in Main + Stunts = 1,250.00",
  }

  Entry { line, names: read_names(before, line), cents: read_amount(unicode.trim(after), line) }
}

// Writes a line that `read` reads back, even as a file's first.
pub fn line_for(label: Str, cents: Int) -> Text {
  line = "{label} = {money(cents)}\n"

  // A unit can be called #, so long as no space follows that to make a comment of its line.
  if line.starts_with("# ") { return "#" + line[2..] }

  // A byte-order mark would be dropped from the start of a file, and might have hidden such a #.
  if line.starts_with("\u{feff}") { return " " + line }
  line
}
