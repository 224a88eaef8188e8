// Reads agents.csv and deliveries.csv on all cores, a piece at a time.
//
// It never says what's wrong with the books. When in doubt it gives up, and leaves them to
// `network.read_agents` and `ledger.read_histories`. Otherwise it finds just what they do.
import cores
import time { Date }
import ./batch { Batch }
import ./cell
import ./histories { Histories }
import ./history { Readers }
import ./ledger
import ./lines { DateWords, Keys, Lines, id_start }
import ./network { Network, Roster }
import ./pieces { Dealer, GaveUp, Piece, Split }
import ./stripe { Stripe }

// The first Int of each operation picks the stripe.
port Stripes {
  add(stripe: Int, rows: Batch) -> Bool
}

locked type LockedStripe { stripe: Stripe }

LockedStripe is Stripes {
  fn add(edit self, _stripe: Int, rows: Batch) -> Bool {
    @stripe.add(rows) catch _ { return false }
    true
  }
}

locked port Deals = Dealer { next }

// What every core needs to know. `header` is the file's first line, with its ending. There are keys
// if `Lines` can read such a file.
type Layout { header: List<u8>, is_crlf: Bool, keys: Keys? }

// The date of the last line, if it has a page.
type Today { words: DateWords, page: Int }

// One core's work. `odd_lines` has the header, and then lines that are waiting for the CSV reader.
type Reader {
  network: read Network,
  layout: read Layout,
  first_stripe: Int,
  rows: Batch,
  odd_lines: List<u8>,
  today: Today? = none,
  next_agent: Size = 0,
}

// The cores begin at different stripes, so that they seldom wait for each other.
fn Reader.flush(edit self) {
  count = batch.stripes_for(@network)
  for step in 0..count {
    if not Stripes.add((@first_stripe + step) % count, @rows) { fail GaveUp {} }
  }

  @rows.clear()
  @today = none
}

fn Reader.page_for(edit self, date: Date) -> Int? {
  if @rows.page_for(date, @network) is some(page) { return page }
  if not @rows.is_worth_adding() { return none }
  @flush()
  @rows.page_for(date, @network)
}

fn Reader.add(edit self, agent: Int, date: Date, readers: Readers) {
  page = @page_for(date)
  if page is some(number) and cell.cell_of(readers) is some(filled) {
    @rows.add_cell(number, agent, filled)
  } else {
    @rows.add_stray(agent, date, readers, @network)
  }
}

// If a piece ends inside a quoted cell, its quote isn't closed, so this gives up.
fn Reader.add_odd_lines(edit self) {
  if @odd_lines.size == @layout.header.size { return }
  var bytes = @odd_lines.take()
  ledger.for_each_entry(bytes.utf8() else fail GaveUp {}, @network, entry => {
    @add(entry.agent, entry.date, entry.delivery.readers())
  }) catch _ {
    fail GaveUp {}
  }

  bytes.truncate(@layout.header.size)
  @odd_lines = bytes
}

// Returns false if the line has to go to the CSV reader.
inline fn Reader.add_decoded(edit self, line: [u8], decoded: Lines, number: Int) -> Bool {
  (filled, id_size) = (decoded.cells[number], Int(decoded.id_sizes[number]))
  if filled == 0 or id_size == 0 or id_start + id_size > line.size { return false }
  id_end = id_start + id_size - 1
  if line[id_start - 1] != ',' or line[id_end] != ',' { return false }
  agent = @network.find_agent(line[id_start..id_end]) else return false
  @next_agent = agent + 1

  words = decoded.date_words(number)
  if @today is some(today) and today.words == words {
    @rows.add_cell(today.page, agent, filled)
    return true
  }

  date = Date.parse(line[..id_start - 1]) else return false
  if @page_for(date) is some(page) { @today = Today { words, page } }
  @add(agent, date, cell.readers_of(filled))
  true
}

// Most lines follow on from the one before, and `place` takes those 16 at a time.
fn Reader.add_scanned(edit self, piece: [u8], decoded: Lines, keys: Keys) {
  var number: Size = 0
  while number < decoded.count {
    agent = @next_agent
    if @today is some(today) and decoded.may_be_for(number, keys, agent) {
      placed = @rows.add_run(today.page, agent, decoded, number, today.words, keys)
      number += placed
      @next_agent += placed
      if number == decoded.count { return }
    }

    line = piece[decoded.ends[number] + 1..decoded.ends[number + 1] + 1]
    if not @add_decoded(line, decoded, number) {
      // What follows an open quote could look like a row, and not be one.
      if line.count(byte => byte == '"') % 2 == 1 { fail GaveUp {} }
      @odd_lines.extend(line)
    }

    number += 1
  }
}

fn Reader.add_piece(edit self, piece: Piece, edit scratch: Lines) {
  layout = @layout
  if layout.keys is some(keys) {
    var at = piece.first
    while at < piece.last {
      scratch.scan(piece.bytes, at, piece.last, layout.is_crlf)
      @add_scanned(piece.bytes, scratch, keys)
      at = scratch.ends[scratch.count]
    }
  } else {
    @odd_lines.extend(piece.lines())
  }

  @add_odd_lines()
}

// An id with one of these has to be quoted.
const needs_quotes = ascii_set(",\"\r\n")

fn layout_of(take header: List<u8>, network: Network) -> Layout {
  is_usual = ledger.has_usual_columns(header.utf8() else fail GaveUp {}) catch _ { fail GaveUp {} }
  has_plain_ids = network.ids.labels.text.find_in(needs_quotes) is none
  is_crlf = header.ends_with("\r\n")
  Layout { header, is_crlf, keys: if is_usual and has_plain_ids { Keys(network) } else { none } }
}

// Returns a history for each of the network's agents.
pub fn read_histories(
  read_at: concurrent fn(Int, edit [u8]) -> Int fails GaveUp,
  network: Network,
  split: Split,
) -> Histories {
  layout = layout_of(pieces.read_header(read_at), network)
  count = batch.stripes_for(network)
  var stripes =
    List.filled_by(count, number => LockedStripe { stripe: Stripe(number, network.agents.size) })
  with Stripes = edit stripes, Deals = Dealer(split) {
    _ = cores.map(List.filled_by(split.workers, worker => worker), worker => {
      first_stripe = worker * count / split.workers
      var reader = Reader {
        network,
        layout,
        first_stripe,
        rows: Batch(network),
        odd_lines: layout.header,
      }

      var piece = Piece(), scratch = Lines()
      while Deals.next(worker) is some(number) {
        piece.read(read_at, split, number)
        reader.add_piece(piece, edit scratch)
      }

      reader.flush()
    })
  }

  var done = List<Stripe>()
  for one in take stripes { done.push(take one.stripe) }
  :tallied(network.agents.size, done)
}

// A piece that ends inside a quoted cell is refused here too.
pub fn read_agents(
  read_at: concurrent fn(Int, edit [u8]) -> Int fails GaveUp,
  split: Split,
) -> Network {
  // The first line has to be the whole header, since every piece is read after it.
  header = pieces.read_header(read_at)
  var nobody = Roster(0)
  nobody.add_rows(header.utf8() else fail GaveUp {}, _ => true) catch _ { fail GaveUp {} }
  rosters = cores.map(List.filled_by(split.workers, worker => split.share(worker)), share => {
    var roster = Roster((share.end - share.first) * split.piece_size), piece = Piece()
    var bytes = copy header
    for number in share.first..share.end {
      piece.read(read_at, split, number)
      bytes.truncate(header.size)
      bytes.extend(piece.lines())
      roster.add_rows(bytes.utf8() else fail GaveUp {}, _ => true) catch _ { fail GaveUp {} }
    }

    roster
  })

  Network(rosters) catch _ { fail GaveUp {} }
}
