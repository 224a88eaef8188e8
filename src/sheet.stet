// Reads a CSV file by its column names, and says where a mistake is.
import csv
import time { Date }
import unicode
import ./history { Copies }

pub data Mistake { line: Int?, message: Text }

pub fn text_of(bytes: [u8]) -> Str {
  if bytes.utf8() is some(text) { return text }
  line = bytes.find_invalid_utf8().map(at => 1 + bytes[..at].count(byte => byte == '\n'))
  fail Mistake { line, message: "it isn't UTF-8 text" }
}

// The library's `named_reader` would refuse a repeated heading, even of a column that isn't read.
pub type Sheet { reader: csv.Reader, columns: List<Column> }

type Column { heading: Text, is_blank: fn(Str) -> Bool = has_only_spaces }

fn has_only_spaces(cell: Str) -> Bool { cell.is_blank() }

const wrong_width = "a row has a different number of cells than the header"

// To CSV, a ditto mark opens a quoted cell, which takes in every row up to the next quote.
fn is_opened_by_ditto(cell: Str) -> Bool {
  // Such a cell begins with what followed the mark: a space, a comma or the end of the line. In
  // ASCII those all come before '-', and any other space begins with a byte above '~'. So most
  // cells can be passed by their first byte, which is quick.
  if cell.get(0) is none | some('-'..='~') { return false }
  (first_line, some(_)) = cell.cut('\n') else return false
  unicode.trim(first_line.cut(',').0).is_empty()
}

fn refuse_dittos(reader: csv.Reader) {
  if reader.row.any(cell => is_opened_by_ditto(cell)) {
    message = "a quote, such as a ditto mark, opens a cell that runs onto the next line"
    fail Mistake { line: reader.line, message }
  }
}

fn read_row(edit reader: csv.Reader) -> Bool {
  has_row = reader.next() catch e {
    // The reader keeps the cells that it got through, but not one whose quote is never closed.
    refuse_dittos(reader)
    if e.kind is :too_many_cells { fail Mistake { line: e.line, message: wrong_width } }
    line = if e.kind is :unclosed_quote { reader.line } else { e.line }
    fail Mistake { line, message: "{e.kind.message()}" }
  }

  refuse_dittos(reader)
  has_row
}

pub fn Sheet.new(text: Str) -> Sheet {
  var reader = csv.reader(text, ',')
  if not read_row(edit reader) { return Sheet { reader, columns: [] } }
  columns = reader.row.map(heading => Column { heading: unicode.trim(heading).lower_ascii() })
  reader.max_cells = columns.size  // A line of commas would take far more memory than its size.
  Sheet { reader, columns }
}

pub fn Sheet.column(self, name: Str) -> Int {
  if @columns.count(column => column.heading == name) > 1 {
    fail @mistake("two columns are named \"{name}\"")
  }

  @columns.find_where(column => column.heading == name)
    else fail Mistake { line: none, message: "there's no column named \"{name}\"" }
}

pub fn Sheet.width(self) -> Int { @columns.size }

// Changes which of a column's cells count as blank, in deciding whether a row is empty.
pub fn Sheet.set_blank_test(edit self, column: Int, take is_blank: fn(Str) -> Bool) {
  @columns[column].is_blank = is_blank
}

fn Sheet.is_row_empty(self) -> Bool {
  for column, cell in @reader.row {
    if not @columns[column].is_blank(cell) { return false }
  }

  true
}

// Moves to the next row that isn't empty, and returns false at the end.
pub fn Sheet.next(edit self) -> Bool {
  while read_row(edit @reader) {
    if @reader.row.size != @width() { fail @mistake(wrong_width) }
    if not @is_row_empty() { return true }
  }

  false
}

pub fn Sheet.cell(self, column: Int) -> Str { unicode.trim(@reader.row[column]) }

pub fn Sheet.copies(self, column: Int) -> Copies {
  cell = @cell(column)
  if cell.parse_digits(10) is some(number) and Copies.of(number) is some(copies) { return copies }
  fail @mistake("\"{cell}\" isn't a number of copies from 0 to {history.max_copies}")
}

pub fn Sheet.date(self, column: Int) -> Date {
  cell = @cell(column)
  Date.parse(cell) else fail @mistake("\"{cell}\" isn't a date such as 2027-01-31")
}

pub fn Sheet.mistake(self, take message: Text) -> Mistake {
  Mistake { line: @reader.line, message }
}
