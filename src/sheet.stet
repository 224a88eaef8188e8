// Reads a CSV file by its column names, and says where a mistake is.
import csv
import unicode

pub data Mistake { line: Int?, message: Text }

pub type Sheet { reader: csv.Reader }

fn mistake_of(error: csv.ParseError) -> Mistake {
  Mistake { line: error.line, message: "{error.kind.message()}" }
}

pub fn Sheet.new(text: Str) -> Sheet {
  var reader = csv.named_reader(text, ',') catch e { fail mistake_of(e) }
  reader.rename_columns(name => unicode.trim(name).lower_ascii()) catch e { fail mistake_of(e) }
  Sheet { reader }
}

pub fn Sheet.column(self, name: Str) -> Int {
  @reader.names.find_where(heading => heading == name)
    else fail Mistake { line: none, message: "there's no column named \"{name}\"" }
}

pub fn Sheet.width(self) -> Int { @reader.names.size }

// Moves to the next row that isn't empty, and returns false at the end.
pub fn Sheet.next(edit self) -> Bool {
  while (@reader.next() catch e { fail mistake_of(e) }) {
    if not @reader.row.all(cell => cell.is_blank()) { return true }
  }

  false
}

pub fn Sheet.cell(self, column: Int) -> Str { unicode.trim(@reader.row[column]) }

pub fn Sheet.mistake(self, take message: Text) -> Mistake {
  Mistake { line: @reader.line, message }
}
