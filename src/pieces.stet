// Cuts a CSV file into pieces of whole lines, which can be read in any order.
// The top of quick.stet says where this fits in.
part proofs/pieces

import cores
import ./lines { margin }

// A quick reader can't vouch for the books. They may have a mistake, or only be odd.
pub data GaveUp {}

// How a file's work is divided. Piece n has each line that comes after a newline in the nth run of
// `piece_size` bytes.
pub data Split { file_size: Size, piece_size: Size, workers: Int } where piece_size > 0, workers > 0

// A piece stays in a core's own cache, and a short file isn't worth a core or a large buffer.
pub fn split_for(file_size: Size) -> Split {
  Split {
    file_size,
    piece_size: (file_size / 256).round_down(4096).clamp(16 * 1024, 128 * 1024),
    workers: min(cores.count(), 1 + file_size / (256 * 1024)),
  }
}

// The pieces from `first` up to `end`.
pub data Share { first: Int, end: Int }

pub spec fn Share.has(self, piece: Int) -> Bool { @first <= piece < @end }

pub spec fn Split.pieces(self) -> Int { @file_size.ceil_div(@piece_size) }

// The first piece of a worker's share.
spec fn Split.boundary(self, worker: Int) -> Int {
  opaque

  @pieces() * worker / @workers
}

pub fn Split.share(self, worker: Int) -> Share {
  claim result.first == @boundary(worker) and result.end == @boundary(worker + 1)

  count = @file_size.ceil_div(@piece_size)
  Share { first: count * worker / @workers, end: count * (worker + 1) / @workers }
}

// Here `read_at` fills its buffer from an offset in the file, unless the file ends first. Every
// read goes through this, so that claims can speak of them.
inline fn fill(at: Int, edit buffer: [u8], read_at: fn(Int, edit [u8]) -> Int fails GaveUp) -> Int {
  read_at(at, edit buffer)
}

// Each read so far has given what this file has.
pub spec fn reads_agree_with(file: [u8]) -> Bool {
  every fill(at, buffer, _) returned size { is_read(file, at, buffer, size) }
}

spec fn is_read(file: [u8], at: Int, buffer: [u8], size: Int) -> Bool {
  0 <= at <= file.size
    and size == min(buffer.size, file.size - at)
    and buffer[..size] == file[at..at + size]
}

// The file, with a newline at its end if it had none.
pub spec fn ended(file: [u8]) -> [u8] {
  if file.last() == '\n' { file } else { file + ['\n'] }
}

// Where the line that has this byte ends. Beyond the text, that's where its last line does.
pub spec fn line_end(text: [u8], at: Int) -> Int {
  decreases text.size - at
  claim min(max(at, 0) + 1, text.size) <= result <= text.size

  if at >= text.size { return text.size }
  if at >= 0 and text[at] == '\n' { at + 1 } else { line_end(text, at + 1) }
}

// What a piece should have.
pub spec fn Split.lines_of(self, file: [u8], piece: Int) -> [u8] {
  text = ended(file)
  (start, end) = (line_end(text, piece * @piece_size), line_end(text, (piece + 1) * @piece_size))
  if start <= end { text[start..end] } else { [] }
}

// The header and the pieces have each line of the file once.
pub proof fn pieces_make_the_file(file: [u8], split: Split) {
  require split.file_size == file.size

  spec text = ended(file)
  claim text[..line_end(text, 0)]
      + range_list(0, split.pieces()).flat_map(piece => split.lines_of(file, piece))
    == text

  pieces_join(file, split, split.pieces())
}

// Returns the first line, with its ending.
pub fn read_header(read_at: fn(Int, edit [u8]) -> Int fails GaveUp) -> List<u8> {
  claim every file: List<u8> {
    if succeeds and reads_agree_with(file) { result == ended(file)[..line_end(ended(file), 0)] }
  }

  var header = List.filled(4096, u8(0))
  size = fill(0, edit header, read_at)
  newline = header[..size].find('\n') else fail GaveUp {}

  header.truncate(newline + 1)
  header
}

// A piece's lines are between the newlines at `first` and `last`, which have a margin around them.
pub type Piece {
  pub readonly bytes: List<u8> = [],
  pub readonly first: Size = 0,
  pub readonly last: Size = 0,
}

pub fn Piece.new() -> Piece { Piece {} }

pub fn Piece.is_read(self) -> Bool { @first <= @last < @bytes.size }

pub fn Piece.lines(self) -> [u8] {
  require @is_read()

  @bytes[@first + 1..@last + 1]
}

pub fn Piece.read(
  edit self,
  read_at: fn(Int, edit [u8]) -> Int fails GaveUp,
  split: Split,
  number: Int,
) {
  claim if succeeds { @is_read() }
  claim every file: List<u8> {
    if succeeds and reads_agree_with(file) and number * split.piece_size < file.size {
      @lines() == split.lines_of(file, number)
    }
  }

  // The last line ends somewhere past the run. Every piece that a line crosses reads on to its end,
  // so one that crosses many is left to the plain reader.
  var wanted = split.piece_size + 256
  for _ in 0..4 {
    @bytes.reserve_exact(max(margin + wanted + margin - @bytes.size, 0))
    @bytes.grow_to(margin + wanted + margin, 0)
    size = fill(number * split.piece_size, edit @bytes[margin..][..wanted], read_at)
    if @find_lines(wanted, size, split, number) { return }
    wanted *= 2
  }

  fail GaveUp {}
}

// After a read that gave `size` bytes. Returns false if the last line goes on beyond them.
inline fn Piece.find_lines(edit self, wanted: Int, size: Int, split: Split, number: Int) -> Bool {
  proved require split.piece_size < wanted <= @bytes.size - margin
  spec start = number * split.piece_size
  claim if succeeds and result { @is_read() }
  claim every file: List<u8> {
    if succeeds
        and result
        and is_read(file, start, (old @bytes)[margin..][..wanted], size)
        and start < file.size {
      @lines() == split.lines_of(file, number)
    }
  }

  var end = margin + size
  is_at_end = size < wanted
  if is_at_end and not @bytes[margin..end].ends_with("\n") {
    if @bytes[margin..end].ends_with("\r") { fail GaveUp {} }  // That's a mistake, unlike CR LF.
    @bytes[end] = '\n'
    end += 1
  }

  run_end = min(margin + split.piece_size, end - 1)
  offset = @bytes[run_end..end].find('\n') else return false
  @last = run_end + offset
  @first = margin + @bytes[margin..end].find_or_end('\n')
  prove every file: List<u8> {
    if is_read(file, start, (old @bytes)[margin..][..wanted], size) and start < file.size {
      @bytes[@first + 1..@last + 1] == split.lines_of(file, number)
    }
  } by {
    lines_are_found(
      ended(file),
      start,
      split.piece_size,
      @bytes[margin..end],
      @first - margin,
      @last - margin,
    )
  }

  true
}

// Deals each worker its own share in order, so that it sees whole days. One that runs out takes
// half of the largest share that's left.
pub type Dealer { shares: List<Share> }
  claim every share in @shares { 0 <= share.first <= share.end }

// How many more times the piece will be dealt.
pub spec fn Dealer.holds(self, piece: Int) -> Int { @shares.count(share => share.has(piece)) }

pub fn Dealer.new(split: Split) -> Dealer {
  claim every piece: Int { result.holds(piece) == Int(0 <= piece < split.pieces()) }

  shares = List.filled_by(split.workers, worker => split.share(worker))

  prove every piece: Int {
    shares.count(share => share.has(piece)) == Int(0 <= piece < split.pieces())
  } by {
    shares_join(split, shares, piece)
  }

  Dealer { shares }
}

pub fn Dealer.next(edit self, worker: Int) -> Int? {
  // Each piece is dealt once, whoever asks, and nobody is turned away while any is left.
  claim every piece: Int {
    @holds(piece) == (old self).holds(piece) - Int(result == piece)
  }

  claim if result is none {
    every piece: Int { @holds(piece) == 0 }
  }

  if @shares[worker].first == @shares[worker].end {
    other = try @shares.find_max_by(share => share.end - share.first)
    Share { first, end } = @shares[other]
    if first == end { return none }
    middle = (first + end) / 2
    @shares[other].end = middle
    @shares[worker] = Share { first: middle, end }
  }

  @shares[worker].first += 1
  @shares[worker].first - 1
}
