// Reads deliveries.csv on all cores, a piece at a time.
//
// It never says what's wrong with the books. When in doubt it gives up, and leaves them to
// `ledger.read_histories`. Otherwise it finds just the histories which that does.
import cores
import parallel
import time { Date }
import ./batch { Batch, GaveUp }
import ./history { History }
import ./ledger
import ./network { Network }
import ./stripe { Stripe }

// The first Int of each operation picks the stripe.
port Stripes {
  add(stripe: Int, rows: Batch) -> Bool
}

locked type LockedStripe { stripe: Stripe }

LockedStripe is Stripes {
  fn add(edit self, _stripe: Int, rows: Batch) -> Bool {
    @stripe.add(rows) catch _ { return false }
    true
  }
}

// How the work is divided. A piece is what's read at once, and a line has to fit in one.
pub data Split { parts: Int, piece_size: Size } where parts > 0

// A piece stays in a core's own cache.
const piece_size = 128 * 1024

pub fn split_for(file_size: Size) -> Split {
  Split { parts: min(cores.count(), 1 + file_size / (4 * piece_size)), piece_size }
}

// One core's work. `header` is the file's first line, with its ending.
type Reader { network: read Network, header: [u8], rows: Batch, first_stripe: Int }

// The cores begin at different stripes, so that they seldom wait for each other.
fn Reader.flush(edit self) {
  count = batch.stripes_for(@network)
  for step in 0..count {
    if not Stripes.add((@first_stripe + step) % count, @rows) { fail GaveUp {} }
  }

  @rows.clear()
}

fn Reader.page_for(edit self, date: Date) -> Int? {
  if @rows.page_for(date, @network) is some(page) { return page }
  if not @rows.is_worth_adding() { return none }
  @flush()
  @rows.page_for(date, @network)
}

// If a piece ends inside a quoted cell, its quote isn't closed, so this gives up.
fn Reader.add_lines(edit self, lines: [u8]) {
  bytes = concat([@header, lines])
  text = bytes.utf8() else fail GaveUp {}
  ledger.for_each_entry(text, @network, entry => {
    page = @page_for(entry.date)
    @rows.add(page, entry, @network)
  }) catch _ {
    fail GaveUp {}
  }
}

// Adds each line that comes after a newline in `from..to`.
fn Reader.add_part(
  edit self,
  read_at: fn(Int, edit [u8]) -> Int fails GaveUp,
  from: Int,
  to: Int,
  size: Size,
) {
  var piece = List.filled(size + 1, u8(0)), at = from
  while at < to {
    var end = read_at(at, edit piece[..size])
    is_last = end < size
    if is_last and not piece[..end].ends_with("\n") {
      if piece[..end].ends_with("\r") { fail GaveUp {} }
      piece[end] = '\n'
      end += 1
    }

    first = piece[..end].find('\n') else fail GaveUp {}
    if at + first >= to { return }
    var last = piece[..end].find_last('\n') else first
    if to - at < last { last = to - at + piece[to - at..end].find_or_end('\n') }
    @add_lines(piece[first + 1..last + 1])
    if is_last { return }
    if last == 0 { fail GaveUp {} }
    at += last
  }
}

// Returns the file's first line, if it names the columns.
fn read_header(read_at: fn(Int, edit [u8]) -> Int fails GaveUp, network: Network) -> List<u8> {
  var start = List.filled(4096, u8(0))
  size = read_at(0, edit start)
  end = start[..size].find('\n') else fail GaveUp {}
  start.truncate(end + 1)
  ledger.for_each_entry(start.utf8() else fail GaveUp {}, network, _ => {}) catch _ {
    fail GaveUp {}
  }

  start
}

// Returns a history for each of the network's agents. `read_at` fills its buffer from an offset,
// unless the file ends first.
pub fn read_histories(
  read_at: concurrent fn(Int, edit [u8]) -> Int fails GaveUp,
  file_size: Size,
  network: Network,
  split: Split,
) -> List<History> {
  header = read_header(read_at, network)
  count = batch.stripes_for(network)
  var stripes =
    List.filled_by(count, number => LockedStripe { stripe: Stripe(number, network.agents.size) })
  with Stripes = edit stripes {
    _ = cores.map(List.filled_by(split.parts, part => part), part => {
      first_stripe = part * count / split.parts
      var reader = Reader { network, header, rows: Batch(network), first_stripe }
      (from, to) = (file_size * part / split.parts, file_size * (part + 1) / split.parts)
      reader.add_part(read_at, from, to, split.piece_size)
      reader.flush()
    })
  }

  var done = List<Stripe>()
  for one in take stripes { done.push(take one.stripe) }
  parallel.filled_by(network.agents.size, agent => done[agent / batch.stripe_size].history(agent))
}
