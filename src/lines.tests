import random
import ./fixtures { agents_header, deliveries_header }
import ./ledger

fn scanned(text: [u8], is_crlf: Bool = false) -> Lines {
  padding = List.filled(margin, u8(0))
  var decoded = Lines()
  decoded.scan(concat([padding, "\n", text, padding]), margin, margin + text.size, is_crlf)
  decoded
}

fn network_of(ids: [Text]) -> Network {
  network.read_agents(agents_header + ids.map(id => "{id},,D,V\n").join(""))
}

// The cell for what the plain reader makes of a line, if it accepts it.
fn plain_cell(line: [u8]) -> u16? {
  var found: u16? = none
  ledger.for_each_entry(deliveries_header + try line.utf8(), network_of(["A1"]), entry => {
    found = cell.cell_of(entry.delivery.readers())
  }) catch _ {
    return none
  }

  found
}

test "the usual lines are understood here, and not left to the CSV reader" {
  numbers = each("0,0", "5,5", "120,0", "120,", "370,12", "9999,0", "1370,112", "0120,007")
  (arrived, is_crlf) = (each("", "yes", "no"), each(false, true))
  if numbers.size == 8 and arrived == "yes" and is_crlf { return }  // It's over 12 bytes.
  line = "2027-01-02,A1,{numbers},{arrived}{if is_crlf { "\r\n" } else { "\n" }}"
  decoded = scanned(line, is_crlf)
  expect decoded.count == 1 and decoded.id_sizes[0] == 3 and decoded.cells[0] == plain_cell(line)
}

test "whatever is understood has the plain reader's cell" (seed: u32, is_crlf: Bool) {
  var rng = random.new(seed)
  parts = ["0", "1", "9", "25", "999", "", "", ",", "/", ":", " ", "\r", "\"", "५"]
  for _ in 0..40 {
    picks = List.filled_by(4, _ => parts[rng.below(parts.size)])
    arrived = ["", "", "yes", "no", "o", "es", "yno", "1", ","][rng.below(9)]
    ending = if rng.chance(0.9) == is_crlf { "\r\n" } else { "\n" }
    line = "2027-01-02,A1,{picks[0]}{picks[1]},{picks[2]}{picks[3]},{arrived}{ending}"
    decoded = scanned(line, is_crlf)
    if decoded.cells[0] != 0 and decoded.id_sizes[0] == 3 {
      expect decoded.cells[0] == plain_cell(line)
    }
  }
}

test "a scan takes whole lines from the start, however short they are" {
  (size, count) = (each(0, 1, 20, 70), each(1, most, most + 100))
  decoded = scanned(("x".repeat(size) + "\n").repeat(count))
  expect decoded.count == min(count, most)
  for line in 0..=decoded.count { expect decoded.ends[line] == margin + line * (size + 1) }
}

test "lines are placed until one breaks the run" {
  ids = List.filled_by(40, agent => "A{agent}")
  var rows = ids.map(id => "2027-01-02,{id},50,8,\n"), page = List.filled(40 + lanes, u16(0))
  at = each(1, 15, 16, 39)
  match each(0..6) {
    0 => rows[at] = "2027-01-03,A{at},50,8,\n"
    1 => rows[at] = "2027-01-02,A0,50,8,\n"
    2 => rows[at] = "2027-01-02,A{at},\050,8,\n"
    3 => rows[at] = "2027-01-02,A{at},50,51,\n"
    4 => rows.truncate(at)
    else => page[at] = cell.unknown
  }

  var expected = copy page
  expected[..at].fill(cell.cell_of(:exactly(42)) else panic("it fits"))
  decoded = scanned(rows.join(""))
  expect decoded.place(0, decoded.date_words(0), Keys(network_of(ids)), 0, edit page) == at
  expect page == expected
}
