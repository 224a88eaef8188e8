// Runs the real main on a simulated machine. The tests that do so are in commands/, by subject.
import server/scenarios { CommandResult, read_file_bytes, run_command, write_file }
import ./fixtures { Book, as_rows, limits_header }
import ./limits { Limits }

// Runs the scene on a machine whose folder `books` has just these files.
pub fn with_books(books: [Book], scene: fn()) {
  paths = books.map(book => "books/{book.name}")
  files = List.filled_by(books.size, at => (paths[at][..], books[at].bytes[..]))
  scenarios.run(main, autostart: false, files: files, scene)
}

// Adds a file to the folder, or replaces one.
pub fn write_book(name: Str, bytes: [u8]) { write_file("books/{name}", bytes) }

// Adds to the end of one of the folder's files.
pub fn extend_book(name: Str, more: [u8]) {
  bytes = read_file_bytes("books/{name}") else panic("the folder has that file")
  write_book(name, concat([bytes, more]))
}

// Each word is a row.
pub fn write_limits(rows: Str) { write_book("limits.csv", limits_header + as_rows(rows)) }

pub fn write_vans(rows: Str) { write_book("vans.csv", "van,capacity\n" + as_rows(rows)) }

// Writes both of those files, for agents A0, A1, … and vans V0, V1, ….
pub fn write_limits_and_vans(limits: Limits) {
  var rows = "", vans = ""
  for agent, limit in limits.agents {
    rows.add("A{agent},,,{limit.minimum},{limit.maximum.map(copies => "{copies}") else ""} ")
  }

  for van, capacity in limits.capacities {
    if capacity is some(copies) { vans.add("v{van},{copies} ") }
  }

  write_limits(rows)
  write_vans(vans)
}

// Plans for this day of January 2027, in bundles of 25.
pub fn plan_for(
  day: Int,
  print_run: Int,
  reserve: Int = 0,
  serves_all: Bool = false,
) -> CommandResult {
  date = "2027-01-{day.zero_pad(2)}"
  run_command(
    "plan books --date {date} --print-run {print_run} --bundle 25 --reserve {reserve}"
      + if serves_all { " --serve-all" } else { "" }
  )
}

pub fn demand_table(rows: [Str]) -> CommandResult {
  headings = "agent,days,sellouts,average_sold,ordinary_demand,market_demand,warning"
  CommandResult { stdout: "{headings}\n{rows.join("\n")}\n" }
}

pub fn refused(exit_code: u8, message: Str) -> CommandResult {
  CommandResult { exit_code, stderr: "copies: {message}\n" }
}
