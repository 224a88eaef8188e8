// Why the pieces and the shares leave no gap, and don't overlap.
part of pieces

proof fn line_ends_rise(text: [u8], at: Int, later: Int) {
  require 0 <= at <= later
  decreases later - at
  claim line_end(text, at) <= line_end(text, later)

  if at < later { line_ends_rise(text, at + 1, later) }
}

proof fn pieces_join(file: [u8], split: Split, count: Int) {
  require count >= 0

  spec text = ended(file)
  claim text[..line_end(text, 0)]
      + range_list(0, count).flat_map(piece => split.lines_of(file, piece))
    == text[..line_end(text, count * split.piece_size)]

  if count > 0 {
    pieces_join(file, split, count - 1)
    line_ends_rise(text, (count - 1) * split.piece_size, count * split.piece_size)
  }
}

// `bytes` is the text from `start`, and goes on past the run unless the text ends first.
proof fn lines_are_found(text: [u8], start: Int, run: Int, bytes: [u8], first: Int, last: Int) {
  spec run_end = min(run, bytes.size - 1)

  require 0 <= start, start + bytes.size <= text.size, bytes == text[start..start + bytes.size]
  require run > 0, bytes.size > run or start + bytes.size == text.size
  require 0 <= first <= last < bytes.size,
    run_end <= last,
    bytes[first] == '\n',
    bytes[last] == '\n'
  require every k in 0..first { bytes[k] != '\n' }
  require every k in run_end..last { bytes[k] != '\n' }

  claim line_end(text, start) == start + first + 1
    and line_end(text, start + run) == start + last + 1
}

proof fn shares_join(split: Split, shares: [Share], piece: Int) {
  require every worker, share in shares {
    share.first == split.boundary(worker) and share.end == split.boundary(worker + 1)
  }

  claim shares.count(share => share.has(piece)) == Int(0 <= piece < split.boundary(shares.size))

  if shares.size > 0 { shares_join(split, shares[..shares.size - 1], piece) }
}
