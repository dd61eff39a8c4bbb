// What all the files have in common: blank lines, comments and characters that aren't allowed.
import unicode
import ./mistakes { Mistake }

// Returns false if a line is blank or a comment. Refuses one that could mislead whoever reads it.
pub fn has_content(written: Str, line: Int) -> Bool {
  trimmed = unicode.trim(written)

  // An editor may show this as several lines, so a comment could hide the costs below it.
  if trimmed.chars.any(char => is_line_break(char)) {
    fail Mistake {
      line,
      message: "the line has an unusual line break in it: end each line with LF or CR LF",
    }
  }

  if trimmed.is_empty() or is_comment(trimmed) { return false }

  // Names are printed, so they mustn't be able to control the terminal.
  if trimmed.chars.any(char => char != '\t' and char.is_unsafe_to_print()) {
    fail Mistake { line, message: "the line has a control character in it" }
  }

  true
}

// A comment needs its space, so that a unit called #2 isn't silently left out.
fn is_comment(trimmed: Str) -> Bool {
  rest = trimmed.strip_prefix("#") else return false
  rest.chars.first().map(char => char.is_space()) else true
}

// Unicode's line breaks, apart from LF.
fn is_line_break(char: Char) -> Bool {
  char is '\r' | '\u{b}' | '\u{c}' | '\u{85}' | '\u{2028}' | '\u{2029}'
}
