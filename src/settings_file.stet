// The layout that the membership list and the rules share: lines of "label: value".
import ./problem { Problem }

pub data Row { file: Str, line_number: Int?, label: Str, value: Str }

// Blank lines and those that begin with # are skipped.
pub fn rows(file: Str, text: Str) -> List<Row> {
  var found = List<Row>()
  for index, line in text.lines() {
    if line.is_blank() or line.trim().starts_with("#") { continue }
    (label, value) = line.cut(':')
    row = Row { file, line_number: index + 1, label: label.trim(), value: (value else "").trim() }
    if value is none or row.label.is_empty() {
      fail row.problem("expected a name, a colon and then a value")
    }

    found.push(row)
  }

  found
}

pub fn Row.problem(self, message: Str) -> Problem {
  Problem { file: @file, line_number: @line_number, message }
}

const separators = ascii_set(", \t")

// The value as a list, with commas or spaces between its items.
pub fn Row.items(self) -> List<Str> {
  @value.split_in(separators).filter(item => not item.is_empty())
}
