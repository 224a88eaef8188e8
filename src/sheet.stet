// Reads a CSV file by its column names, and says where a mistake is.
import csv
import time { Date }
import unicode
import ./history { Copies }

pub data Mistake { line: Int?, message: Text }

pub fn text_of(bytes: [u8]) -> Str {
  if bytes.utf8() is some(text) { return text }
  line = bytes.find_invalid_utf8().map(at => 1 + bytes[..at].count(byte => byte == '\n'))
  fail Mistake { line, message: "it isn't UTF-8 text" }
}

// The library's `named_reader` would refuse a repeated heading, even of a column that isn't read.
pub type Sheet { reader: csv.Reader, headings: List<Text> }

const wrong_width = "a row has a different number of cells than the header"

// To CSV, a ditto mark opens a quoted cell, which takes in every row up to the next quote.
fn is_opened_by_ditto(cell: Str) -> Bool {
  if cell.get(0) is none | some('-'..='~') { return false }  // That's most cells, and is quick.
  (first_line, some(_)) = cell.cut('\n') else return false
  unicode.trim(first_line.cut(',').0).is_empty()
}

fn refuse_dittos(reader: csv.Reader) {
  if reader.row.any(cell => is_opened_by_ditto(cell)) {
    message = "a quote, such as a ditto mark, opens a cell that runs onto the next line"
    fail Mistake { line: reader.line, message }
  }
}

fn read_row(edit reader: csv.Reader) -> Bool {
  has_row = reader.next() catch e {
    // The reader keeps the cells that it got through, but not one whose quote is never closed.
    refuse_dittos(reader)
    if e.kind is :too_many_cells { fail Mistake { line: e.line, message: wrong_width } }
    line = if e.kind is :unclosed_quote { reader.line } else { e.line }
    fail Mistake { line, message: "{e.kind.message()}" }
  }

  refuse_dittos(reader)
  has_row
}

pub fn Sheet.new(text: Str) -> Sheet {
  var reader = csv.reader(text, ',')
  if not read_row(edit reader) { return Sheet { reader, headings: [] } }
  headings = reader.row.map(heading => unicode.trim(heading).lower_ascii())
  reader.max_cells = headings.size  // A line of commas would take far more memory than its size.
  Sheet { reader, headings }
}

pub fn Sheet.column(self, name: Str) -> Int {
  if @headings.count(heading => heading == name) > 1 {
    fail @mistake("two columns are named \"{name}\"")
  }

  @headings.find_where(heading => heading == name)
    else fail Mistake { line: none, message: "there's no column named \"{name}\"" }
}

pub fn Sheet.width(self) -> Int { @headings.size }

// A district or a van is read as if these characters weren't there.
pub fn without_invisibles(name: Str) -> Text {
  var visible = ""
  for c in name.chars {
    if c is not '\u{ad}' | '\u{200b}'..='\u{200f}' | '\u{2060}' | '\u{feff}' {
      visible.push_char(c)
    }
  }

  visible
}

fn Sheet.is_row_empty(self, name_columns: [Int]) -> Bool {
  for column, cell in @reader.row {
    if cell.is_blank() { continue }
    if not (name_columns.has(column) and without_invisibles(cell).is_blank()) { return false }
  }

  true
}

// Moves to the next row that isn't empty, and returns false at the end. `name_columns` are those
// that have a district or a van.
pub fn Sheet.next(edit self, name_columns: [Int] = []) -> Bool {
  while read_row(edit @reader) {
    if @reader.row.size != @width() { fail @mistake(wrong_width) }
    if not @is_row_empty(name_columns) { return true }
  }

  false
}

pub fn Sheet.cell(self, column: Int) -> Str { unicode.trim(@reader.row[column]) }

pub fn Sheet.copies(self, column: Int) -> Copies {
  cell = @cell(column)
  if cell.parse_digits(10) is some(number) and Copies.of(number) is some(copies) { return copies }
  fail @mistake("\"{cell}\" isn't a number of copies from 0 to {history.max_copies}")
}

pub fn Sheet.date(self, column: Int) -> Date {
  cell = @cell(column)
  Date.parse(cell) else fail @mistake("\"{cell}\" isn't a date such as 2027-01-31")
}

pub fn Sheet.mistake(self, take message: Text) -> Mistake {
  Mistake { line: @reader.line, message }
}
