// The lines that costs and proposals are written in, such as `Main + Stunts = 1,250.00`.
import unicode
import ./amounts { money, read_amount }
import ./lines
import ./mistakes { Mistake }
import ./names { read_names }

pub data Entry { line: Int, names: List<Text>, cents: Int }

// Reads every line but the blank ones and the comments.
pub fn read(text: Str) -> List<Entry> {
  var entries = List<Entry>()
  for index, written in text.lines() {
    line = index + 1
    if lines.has_content(written, line) { entries.push(read_entry(written, line)) }
  }

  entries
}

fn read_entry(text: Str, line: Int) -> Entry {
  (before, some(after)) = text.cut('=') else fail Mistake {
    line,
    message: "expected units and an amount, as in Main + Stunts = 1,250.00",
  }

  // A refusal quotes the amount, so that's left with no tab in it.
  amount = unicode.trim(after).replace("\t", " ")
  Entry { line, names: read_names(before, line), cents: read_amount(amount, line) }
}

// Writes a line that `read` reads back, even as a file's first.
pub fn line_for(label: Str, cents: Int) -> Text {
  line = "{label} = {money(cents)}\n"

  // A unit can be called #, so long as no space follows that to make a comment of its line.
  if line.starts_with("# ") { return "#" + line[2..] }

  // A byte-order mark would be dropped from the start of a file, and might have hidden such a #.
  if line.starts_with("\u{feff}") { return " " + line }
  line
}
