// Cuts a CSV file into pieces of whole lines, which can be read in any order.
import cores
import ./lines { margin }

// A quick reader can't vouch for the books. They may have a mistake, or only be odd.
pub data GaveUp {}

// How a file's work is divided. Piece n has each line that comes after a newline in the nth run of
// `piece_size` bytes.
pub data Split { file_size: Size, piece_size: Size, workers: Int } where piece_size > 0, workers > 0

// A piece stays in a core's own cache, and a short file isn't worth a core or a large buffer.
pub fn split_for(file_size: Size) -> Split {
  Split {
    file_size,
    piece_size: (file_size / 256).round_down(4096).clamp(16 * 1024, 128 * 1024),
    workers: min(cores.count(), 1 + file_size / (256 * 1024)),
  }
}

// The pieces from `first` up to `end`.
pub data Share { first: Int, end: Int }

pub fn Split.share(self, worker: Int) -> Share {
  count = @file_size.ceil_div(@piece_size)
  Share { first: count * worker / @workers, end: count * (worker + 1) / @workers }
}

// Here `read_at` fills its buffer from an offset in the file, unless the file ends first.
// Returns the first line, with its ending.
pub fn read_header(read_at: fn(Int, edit [u8]) -> Int fails GaveUp) -> List<u8> {
  var header = List.filled(4096, u8(0))
  size = read_at(0, edit header)
  header.truncate(1 + (header[..size].find('\n') else fail GaveUp {}))
  header
}

// A piece's lines are between the newlines at `first` and `last`, which have a margin around them.
pub type Piece {
  pub readonly bytes: List<u8> = [],
  pub readonly first: Size = 0,
  pub readonly last: Size = 0,
}

pub fn Piece.new() -> Piece { Piece {} }

pub fn Piece.lines(self) -> [u8] { @bytes[@first + 1..@last + 1] }

pub fn Piece.read(
  edit self,
  read_at: fn(Int, edit [u8]) -> Int fails GaveUp,
  split: Split,
  number: Int,
) {
  // The last line ends somewhere past the run.
  var wanted = split.piece_size + 256
  loop {
    @bytes.reserve_exact(max(margin + wanted + margin - @bytes.size, 0))
    @bytes.grow_to(margin + wanted + margin, 0)
    var end = margin + read_at(number * split.piece_size, edit @bytes[margin..][..wanted])
    is_at_end = end < margin + wanted
    if is_at_end and not @bytes[margin..end].ends_with("\n") {
      if @bytes[margin..end].ends_with("\r") { fail GaveUp {} }  // That's a mistake, unlike CR LF.
      @bytes[end] = '\n'
      end += 1
    }

    run_end = min(margin + split.piece_size, end - 1)
    if @bytes[run_end..end].find('\n') is some(offset) {
      @last = run_end + offset
      @first = margin + @bytes[margin..end].find_or_end('\n')
      return
    }

    wanted *= 2
    if wanted > 1 << 30 { fail GaveUp {} }  // `Lines` keeps its places in 32 bits.
  }
}

// Deals each worker its own share in order, so that it sees whole days. One that runs out takes
// half of the largest share that's left.
pub type Dealer { shares: List<Share> }

pub fn Dealer.new(split: Split) -> Dealer {
  Dealer { shares: List.filled_by(split.workers, worker => split.share(worker)) }
}

pub fn Dealer.next(edit self, worker: Int) -> Int? {
  if @shares[worker].first == @shares[worker].end {
    other = try @shares.find_max_by(share => share.end - share.first)
    Share { first, end } = @shares[other]
    if first == end { return none }
    middle = (first + end) / 2
    @shares[other].end = middle
    @shares[worker] = Share { first: middle, end }
  }

  @shares[worker].first += 1
  @shares[worker].first - 1
}
