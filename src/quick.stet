// Reads agents.csv and deliveries.csv on all cores, a piece at a time.
//
// It never says what's wrong with the books. When in doubt it gives up, and leaves them to
// `network.read_agents` and `ledger.read_histories`. Otherwise it finds just what they do.
//
// This is how a row of deliveries.csv (row.stet) gets into its agent's history:
// 1. The file is cut into *pieces* of whole lines, which are dealt to the cores (pieces.stet).
// 2. A core decodes a piece's lines 16 at a time (lines.stet), and leaves any *odd lines* to the
//    CSV reader. What a row says is packed into a *cell* of 16 bits (cell.stet), which has nothing
//    to do with a cell of CSV.
// 3. The cell goes on the *page* for its date, which has a place for every agent. A core's *batch*
//    has up to 16 pages (batch.stet). If a row has too many copies for a cell, or there's no page
//    left for its date, the batch keeps it whole, as a *stray*.
// 4. The cores share the agents' totals, which are locked in *stripes* of 512 agents (stripe.stet).
//    When its batch is full, and at the end, a core adds the batch to every stripe. The stripe
//    notices if an agent has two rows for a date.
// 5. A stripe counts the pages into *tallies*, which each have the totals of 64 agents
//    (tally.stet). It adds strays one at a time, to an ordinary `History` for each agent.
// 6. When an agent is fitted, its totals and its strays are joined (histories.stet).
part proofs/quick

import cores
import time { Date }
import ./batch { Batch }
import ./cell
import ./histories { Histories }
import ./history { Readers }
import ./ledger { Entry }
import ./lines { DateWords, Keys, Lines, id_start }
import ./network { Network, Roster }
import ./pieces { Dealer, GaveUp, Piece, Split }
import ./row { Question, Row }
import ./stripe { Stripe }
import ./usual

// The first Int of each operation picks the stripe.
port Stripes {
  add(stripe: Int, batch: Batch) -> Bool
}

locked type LockedStripe { stripe: Stripe }

LockedStripe is Stripes {
  fn add(edit self, _stripe: Int, batch: Batch) -> Bool {
    claim if result {
      every agent in @stripe.first_agent..@stripe.first_agent + @stripe.agents {
        every question: Question {
          (old @stripe).holds(agent)
            and @stripe.answer(agent, question)
              == (old @stripe).answer(agent, question) + batch.answer(agent, question)
        }
      }
    }

    @stripe.add(batch) catch _ { return false }
    true
  }
}

locked port Deals = Dealer { next }

// What every core needs to know. `header` is the file's first line, with its ending. There are keys
// if `Lines` can read such a file.
type Layout { header: List<u8>, is_crlf: Bool, keys: Keys? }

// The date of the last line, if it has a page.
type Today { words: DateWords, page: Int }

// One core's work. `odd_lines` has the header, and then lines that are waiting for the CSV reader.
// `sent` has the batches that it has added to the stripes.
type Reader {
  network: read Network,
  layout: read Layout,
  first_stripe: Size,
  batch: Batch,
  odd_lines: List<u8>,
  today: Today? = none,
  next_agent: Size = 0,
  sent: ProofOnly<List<Batch>> = proof_only([]),
}
  claim if @layout.keys is some(keys) { identical(keys.network, @network) }
  claim identical(@batch.network, @network)
  claim if @today is some(today) { is_for(today.words, @batch.dates, today.page) }

spec fn is_for(words: DateWords, dates: [Date], page: Int) -> Bool {
  bytes = lines.date_bytes(words)
  0 <= page < dates.size and time.parsed_date(bytes[1..11]) == dates[page] and bytes[11] == ','
}

// All that this core has counted, whether or not it has passed it on.
spec fn Reader.answer(self, agent: Int, question: Question) -> Int {
  @sent.sum(one => one.answer(agent, question)) + @batch.answer(agent, question)
}

// Whether it has counted each of these rows once since then, and nothing else.
spec fn Reader.has_gained(self, was: Reader, rows: [Row]) -> Bool {
  identical(@network, was.network)
    and identical(@layout, was.layout)
    and every agent in 0..@network.agents.size {
      every question: Question {
        @answer(agent, question)
          == was.answer(agent, question) + rows.sum(row => row.answer(agent, question))
      }
    }
}

// The cores begin at different stripes, so that they seldom wait for each other.
fn Reader.flush(edit self) {
  claim if succeeds {
    @has_gained(old self, []) and @sent == old @sent + [old @batch] and @batch.is_empty()
  }

  claim @odd_lines == old @odd_lines and @next_agent == old @next_agent

  // Every stripe takes the batch, once.
  claim before Stripes.add(_, batch) { identical(batch, old @batch) }
  claim if succeeds {
    every stripe in 0..batch.stripes_for(@network) {
      Stripes.add.calls.count(call => call.args.stripe == stripe) == 1
    }
  }

  claim if succeeds { Stripes.add never returned false }

  count = batch.stripes_for(@network)
  for step in 0..count {
    invariant every stripe in 0..count {
      Stripes.add.calls.count(call => call.args.stripe == stripe)
        == Int(steps_to(stripe, @first_stripe, count) < step)
    }

    proof goes_round(@first_stripe, step, count)
    if not Stripes.add((@first_stripe + step) % count, @batch) { fail GaveUp {} }
  }

  @sent = proof_only(@sent + [@batch])
  @batch.clear()
  @today = none
}

fn Reader.page_for(edit self, date: Date) -> Int? {
  claim if succeeds { @has_gained(old self, []) }
  claim if succeeds and result is some(page) { @batch.dates.get(page) == date }
  claim @odd_lines == old @odd_lines and @next_agent == old @next_agent

  if @batch.page_for(date, @network) is some(page) { return page }
  if not @batch.is_worth_adding() { return none }
  @flush()
  @batch.page_for(date, @network)
}

spec fn row_for(network: Network, agent: Int, date: Date, readers: Readers) -> Row {
  Row { agent, date, kind: network.day_kind(agent, date), readers }
}

fn Reader.add(edit self, agent: Int, date: Date, readers: Readers) {
  require 0 <= agent < @network.agents.size
  claim if succeeds {
    @has_gained(old self, [row_for(@network, agent, date, readers)])
  }

  claim @odd_lines == old @odd_lines and @next_agent == old @next_agent

  page = @page_for(date)
  if page is some(number) and cell.cell_of(readers) is some(filled) {
    @batch.add_cell(number, agent, filled)
  } else {
    @batch.add_stray(agent, date, readers, @network)
  }
}

fn Reader.add_entry(edit self, entry: Entry, edit found: ProofOnly<List<Row>>) {
  spec row = row_for(old @network, entry.agent, entry.date, entry.delivery.readers())
  claim if succeeds { @has_gained(old self, [row]) and found == old found + [row] }

  readers = entry.delivery.readers()
  @add(entry.agent, entry.date, readers)
  found = proof_only(found + [row_for(@network, entry.agent, entry.date, readers)])
}

// If a piece ends inside a quoted cell, its quote isn't closed, so this gives up. Returns a row for
// each entry that the CSV reader found.
fn Reader.add_odd_lines(edit self) -> ProofOnly<List<Row>> {
  claim if succeeds { @has_gained(old self, result) }
  claim if succeeds { Reader.add_entry.calls.size == ledger.read_entry.calls.size }
  claim before Reader.add_entry(_, entry, _) { last ledger.read_entry returned entry }
  claim before ledger.for_each_entry(text, _, _) { text.bytes == old @odd_lines }
  claim if succeeds {
    ledger.for_each_entry.calls.size == Int(old @odd_lines.size != old @layout.header.size)
  }

  claim if succeeds and old @odd_lines.size >= old @layout.header.size {
    @odd_lines == (old @odd_lines)[..@layout.header.size]
  }

  if @odd_lines.size == @layout.header.size { return proof_only([]) }
  var bytes = @odd_lines.take()
  var found: ProofOnly<List<Row>> = proof_only([])
  ledger.for_each_entry(bytes.utf8() else fail GaveUp {}, @network, entry => {
    invariant @has_gained(old self, found)

    @add_entry(entry, edit found)
  }) catch _ {
    fail GaveUp {}
  }

  bytes.truncate(@layout.header.size)
  @odd_lines = bytes
  found
}

// Returns the row that it counted, or none if the line has to go to the CSV reader.
inline fn Reader.add_decoded(
  edit self,
  line: [u8],
  decoded: Lines,
  number: Int,
) -> ProofOnly<Row>? {
  proved require 0 <= number < decoded.count, is_noted(line, decoded, number)
  claim if succeeds {
    if result is some(row) {
      usual.line_says(line, @network, row) and @has_gained(old self, [row])
    } else {
      @has_gained(old self, [])
    }
  }

  claim @odd_lines == old @odd_lines

  (filled, id_size) = (decoded.cells[number], Int(decoded.id_sizes[number]))
  if filled == 0 or id_size == 0 or id_start + id_size > line.size { return none }
  id_end = id_start + id_size - 1
  if line[id_start - 1] != ',' or line[id_end] != ',' { return none }
  agent = @network.find_agent(line[id_start..id_end]) else return none
  @next_agent = agent + 1

  words = decoded.date_words(number)
  if @today is some(today) and today.words == words {
    spec row = @batch.row_of(today.page, agent, filled)
    @batch.add_cell(today.page, agent, filled)
    return proof_only(row)
  }

  date = Date.parse(line[..id_start - 1]) else return none
  if @page_for(date) is some(page) { @today = Today { words, page } }
  @add(agent, date, cell.readers_of(filled))
  spec row = row_for(@network, agent, date, cell.readers_of(filled))
  proof_only(row)
}

// A line and the row that was counted for it, or else some lines that were left to the CSV reader.
spec data Taken { line: List<u8>, row: Row? }

spec fn text_of(taken: [Taken]) -> [u8] { taken.flat_map(one => one.line) }

spec fn rows_of(taken: [Taken]) -> [Row] {
  taken.flat_map(one => if one.row is some(row) { [row] } else { [] })
}

spec fn left_over(taken: [Taken]) -> [u8] {
  taken.flat_map(one => if one.row is none { one.line } else { [] })
}

spec fn are_true(taken: [Taken], network: Network) -> Bool {
  every one in taken {
    if one.row is some(row) {
      usual.is_line(one.line) and usual.line_says(one.line, network, row)
    }
  }
}

// Whether each line of the text has since been counted once, as what it says, or else set aside
// once.
spec fn Reader.has_taken(self, was: Reader, text: [u8], taken: [Taken]) -> Bool {
  opaque

  text_of(taken) == text
    and are_true(taken, @network)
    and @has_gained(was, rows_of(taken))
    and @odd_lines == was.odd_lines + left_over(taken)
}

// Most lines follow on from the one before, and go on the page 16 at a time. Returns how many did.
inline fn Reader.add_run(
  edit self,
  piece: ProofOnly<List<u8>>,
  decoded: Lines,
  number: Size,
  keys: Keys,
) -> (Size, ProofOnly<List<Taken>>) {
  proved require number < decoded.count, decoded.are_from(piece), identical(keys.network, @network)
  claim number + result.0 <= decoded.count
  claim @has_taken(old self, span(piece, decoded, number, number + result.0), result.1)

  agent = @next_agent
  if @today is some(today) and decoded.may_be_for(number, keys, agent) {
    placed = @batch.add_run(today.page, agent, decoded, number, today.words, keys)
    @next_agent += placed
    spec run = (old @batch).run_of(today.page, agent, decoded, number, placed)
    prove every n in 0..placed {
      usual.line_says(span(piece, decoded, number + n, number + n + 1), @network, run[n])
    } by {
      fitting_line_says(old @batch, today, piece, decoded, number + n, keys, agent + n)
    }

    proof run_is_taken(old self, self, piece, decoded, number, run)
    return (placed, proof_only(lines_for(piece, decoded, number, run)))
  }

  (0, proof_only([]))
}

inline fn Reader.add_line(edit self, line: [u8], decoded: Lines, number: Int) -> ProofOnly<Taken> {
  proved require 0 <= number < decoded.count, is_noted(line, decoded, number)
  claim if succeeds { @has_taken(old self, line, [result]) }

  if @add_decoded(line, decoded, number) is some(row) { return proof_only(Taken { line, row }) }

  // What follows an open quote could look like a row, and not be one.
  if line.count(byte => byte == '"') % 2 == 1 { fail GaveUp {} }
  @odd_lines.extend(line)
  proof_only(Taken { line, row: none })
}

fn Reader.add_scanned(
  edit self,
  piece: [u8],
  decoded: Lines,
  keys: Keys,
) -> ProofOnly<List<Taken>> {
  proved require decoded.are_from(piece), identical(keys.network, @network)
  claim if succeeds {
    @has_taken(old self, span(piece, decoded, 0, decoded.count), result)
  }

  var number: Size = 0
  spec var taken = List<Taken>()
  proof nothing_is_taken(self)
  while number < decoded.count {
    invariant @has_taken(old self, span(piece, decoded, 0, number), taken)

    spec before_run = self
    (placed, run) = @add_run(proof_only(piece), decoded, number, keys)
    proof spans_join(piece, decoded, 0, number, number + placed)
    proof takes_more(
      old self,
      before_run,
      self,
      span(piece, decoded, 0, number),
      taken,
      span(piece, decoded, number, number + placed),
      run,
    )
    spec taken = taken + run
    number += placed
    if number == decoded.count { break }

    line = piece[decoded.ends[number] + 1..decoded.ends[number + 1] + 1]
    spec before_line = self
    one = @add_line(line, decoded, number)
    proof takes_more(old self, before_line, self, span(piece, decoded, 0, number), taken, line, [
      one,
    ])
    spec taken = taken + [one]
    number += 1
  }

  proof_only(taken)
}

fn Reader.scan_piece(
  edit self,
  piece: Piece,
  edit scratch: Lines,
  keys: Keys,
) -> ProofOnly<List<Taken>> {
  proved require piece.is_read()
  proved require identical(keys.network, @network)
  claim if succeeds { @has_taken(old self, piece.lines(), result) }

  var at = piece.first
  spec var taken = List<Taken>()
  while at < piece.last {
    invariant @has_taken(old self, piece.bytes[piece.first + 1..at + 1], taken)

    scratch.scan(piece.bytes, at, piece.last, @layout.is_crlf)
    spec was = self
    more = @add_scanned(piece.bytes, scratch, keys)
    proof takes_more(
      old self,
      was,
      self,
      piece.bytes[piece.first + 1..at + 1],
      taken,
      span(piece.bytes, scratch, 0, scratch.count),
      more,
    )
    spec taken = taken + more
    at = scratch.ends[scratch.count]
  }

  proof_only(taken)
}

// Counts the lines that it can, and leaves the rest in `odd_lines`.
fn Reader.take_lines(edit self, piece: Piece, edit scratch: Lines) -> ProofOnly<List<Taken>> {
  proved require piece.is_read()
  claim if succeeds { @has_taken(old self, piece.lines(), result) }

  layout = @layout
  if layout.keys is some(keys) { return @scan_piece(piece, edit scratch, keys) }
  @odd_lines.extend(piece.lines())
  spec taken = [Taken { line: piece.lines(), row: none }]
  proof_only(taken)
}

// Returns the lines that it took, and the rows that the CSV reader found in the odd ones.
fn Reader.add_piece(
  edit self,
  piece: Piece,
  edit scratch: Lines,
) -> (ProofOnly<List<Taken>>, ProofOnly<List<Row>>) {
  proved require piece.is_read()
  claim if succeeds {
    text_of(result.0) == piece.lines()
      and are_true(result.0, @network)
      and @has_gained(old self, rows_of(result.0) + result.1)
  }

  // The CSV reader gets just the lines that were left for it, and none is left waiting.
  claim before ledger.for_each_entry(text, _, _) {
    last Reader.take_lines returned taken and text.bytes == old @odd_lines + left_over(taken)
  }

  claim if succeeds and old @odd_lines == old @layout.header {
    @odd_lines == @layout.header
      and ledger.for_each_entry.calls.size == Int(left_over(result.0).size > 0)
  }

  taken = @take_lines(piece, edit scratch)
  (taken, @add_odd_lines())
}

// Adds the rows of each piece that this worker is dealt to the stripes.
fn Reader.read_pieces(
  edit self,
  read_at: fn(Int, edit [u8]) -> Int fails GaveUp,
  split: Split,
  worker: Int,
) {
  // It reads the piece that it was just dealt, and adds that once before it asks for another.
  claim before Piece.read(_, _, _, number) { last Deals.next returned dealt and dealt == number }
  claim before Reader.add_piece(_, piece, _) {
    last Piece.read(filled, _, _, _) returned _ and identical(filled, piece)
  }

  claim before Reader.add_piece(_, _, _) { Piece.read.calls.size == Deals.next.calls.size }
  claim before Deals.next(_) { Reader.add_piece.calls.size == Deals.next.calls.size }

  // It goes on until there are none, and then keeps nothing back.
  claim if succeeds { last Deals.next returned none and @batch.is_empty() }
  claim if succeeds and old @odd_lines == old @layout.header { @odd_lines == @layout.header }

  var piece = Piece(), scratch = Lines()
  while Deals.next(worker) is some(number) {
    piece.read(read_at, split, number)
    _ = @add_piece(piece, edit scratch)
  }

  @flush()
}

// An id with one of these has to be quoted.
const needs_quotes = ascii_set(",\"\r\n")

fn layout_of(take header: List<u8>, network: Network) -> Layout {
  claim if succeeds and result.keys is some(keys) { identical(keys.network, network) }

  is_usual = ledger.has_usual_columns(header.utf8() else fail GaveUp {}) catch _ { fail GaveUp {} }
  has_plain_ids = network.ids.labels.text.find_in(needs_quotes) is none
  is_crlf = header.ends_with("\r\n")
  Layout { header, is_crlf, keys: if is_usual and has_plain_ids { Keys(network) } else { none } }
}

// Returns a history for each of the network's agents.
pub fn read_histories(
  read_at: concurrent fn(Int, edit [u8]) -> Int fails GaveUp,
  network: Network,
  split: Split,
) -> Histories {
  // What's claimed of those two methods is all that touches what the cores share.
  claim never uses Stripes except [Reader.flush]
  claim never uses Deals except [Reader.read_pieces]

  layout = layout_of(pieces.read_header(read_at), network)
  count = batch.stripes_for(network)
  var stripes =
    List.filled_by(count, number => LockedStripe { stripe: Stripe(number, network.agents.size) })
  with Stripes = edit stripes, Deals = Dealer(split) {
    _ = cores.map(List.filled_by(split.workers, worker => worker), worker => {
      first_stripe = worker * count / split.workers
      var reader = Reader {
        network,
        layout,
        first_stripe,
        batch: Batch(network),
        odd_lines: layout.header,
      }

      reader.read_pieces(read_at, split, worker)
    })
  }

  var done = List<Stripe>()
  for one in take stripes { done.push(take one.stripe) }
  :tallied(network.agents.size, done)
}

// A piece that ends inside a quoted cell is refused here too.
pub fn read_agents(
  read_at: concurrent fn(Int, edit [u8]) -> Int fails GaveUp,
  split: Split,
) -> Network {
  // The first line has to be the whole header, since every piece is read after it.
  header = pieces.read_header(read_at)
  var nobody = Roster(0)
  nobody.add_rows(header.utf8() else fail GaveUp {}, _ => true) catch _ { fail GaveUp {} }
  rosters = cores.map(List.filled_by(split.workers, worker => split.share(worker)), share => {
    var roster = Roster((share.end - share.first) * split.piece_size), piece = Piece()
    var bytes = copy header
    for number in share.first..share.end {
      piece.read(read_at, split, number)
      bytes.truncate(header.size)
      bytes.extend(piece.lines())
      roster.add_rows(bytes.utf8() else fail GaveUp {}, _ => true) catch _ { fail GaveUp {} }
    }

    roster
  })

  Network(rosters) catch _ { fail GaveUp {} }
}
