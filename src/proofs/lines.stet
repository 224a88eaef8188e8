// Why a decoded line has the cell that its text says.
part of lines

// The byte that's `back` before the last of these 12.
spec fn byte_back(early: u32, middle: u32, late: u32, back: Int) -> Int {
  word = if back < 4 { late } else if back < 8 { middle } else { early }
  match back & 3 {
    0 => word >> 24
    1 => (word >> 16) & 255
    2 => (word >> 8) & 255
    else => word & 255
  }
}

// The number in the `size` digits that end `back` before the last byte.
spec fn number_back(early: u32, middle: u32, late: u32, back: Int, size: Int) -> Int {
  (if size > 0 { byte_back(early, middle, late, back) - '0' } else { 0 })
    + (if size > 1 { 10 * (byte_back(early, middle, late, back + 1) - '0') } else { 0 })
    + (if size > 2 { 100 * (byte_back(early, middle, late, back + 2) - '0') } else { 0 })
    + (if size > 3 { 1000 * (byte_back(early, middle, late, back + 3) - '0') } else { 0 })
}

proof fn end_is_split(early: u32, middle: u32, late: u32) {
  spec end = split_end(early, middle, late)
  spec arrived = Int(end.arrived_bits >> 3)
  spec returned = Int(end.returned_bits >> 3)
  spec delivered = Int(end.delivered_bits >> 3)

  require end.is_understood

  claim end.arrived_bits == 8 * arrived
    and end.returned_bits == 8 * returned
    and end.delivered_bits == 8 * delivered by bits
  claim returned <= 3 and delivered <= 4 by bits
  claim if end.is_missed {
    arrived == 3
  } else {
    (arrived == 1 or arrived == 4) and delivered > 0 and end.returned <= end.delivered
  } by bits

  claim byte_back(early, middle, late, arrived - 1) == ','
    and byte_back(early, middle, late, arrived + returned) == ',' by bits
  claim if arrived == 3 {
    byte_back(early, middle, late, 1) == 'n' and byte_back(early, middle, late, 0) == 'o'
  } by bits

  claim if arrived == 4 {
    byte_back(early, middle, late, 2) == 'y'
      and byte_back(early, middle, late, 1) == 'e'
      and byte_back(early, middle, late, 0) == 's'
  } by bits

  claim every back in 0..12 {
    if arrived <= back <= arrived + returned + delivered and back != arrived + returned {
      '0' <= byte_back(early, middle, late, back) <= '9'
    }
  } by bits
}

proof fn pairs_are_joined(digits: u32) {
  require digits & 0xf0f0_f0f0 == 0

  spec pairs = ((digits *% (10 * 256 + 1)) >> 8) & 0x00ff_00ff
  claim pairs & 0xffff == 10 * (digits & 15) + ((digits >> 8) & 15) by bits
  claim pairs >> 16 == 10 * ((digits >> 16) & 15) + (digits >> 24) by bits
}

proof fn halves_are_joined(pairs: u32) {
  require pairs & 0xff00_ff00 == 0
  claim (pairs *% (100 * 65_536 + 1)) >> 16 == 100 * (pairs & 0xffff) + (pairs >> 16) by bits
}

// `word` has been XORed with `zero_digits`, and has the four bytes that end `back` before the last.
spec fn is_word_at(word: u32, early: u32, middle: u32, late: u32, back: Int) -> Bool {
  word >> 24 == byte_back(early, middle, late, back) ^ '0'
    and (word >> 16) & 255 == byte_back(early, middle, late, back + 1) ^ '0'
    and (word >> 8) & 255 == byte_back(early, middle, late, back + 2) ^ '0'
    and word & 255 == byte_back(early, middle, late, back + 3) ^ '0'
}

proof fn digits_are_masked(word: u32, early: u32, middle: u32, late: u32, back: Int) {
  require 1 <= back <= 8, is_word_at(word, early, middle, late, back)

  spec size = Int(digit_bits(word) >> 3)
  spec digits = word & ~shift_down(all_bits, digit_bits(word))
  claim digits & 0xf0f0_f0f0 == 0 by bits
  claim digits >> 24 <= 9
    and (digits >> 16) & 15 <= 9
    and (digits >> 8) & 15 <= 9
    and digits & 15 <= 9 by bits
  claim digits >> 24 == if size > 0 { byte_back(early, middle, late, back) - '0' } else { 0 }
  claim (digits >> 16) & 15
    == if size > 1 { byte_back(early, middle, late, back + 1) - '0' } else { 0 }
  claim (digits >> 8) & 15
    == if size > 2 { byte_back(early, middle, late, back + 2) - '0' } else { 0 }
  claim digits & 15 == if size > 3 { byte_back(early, middle, late, back + 3) - '0' } else { 0 }
}

proof fn word_is_read(word: u32, early: u32, middle: u32, late: u32, back: Int) {
  require 1 <= back <= 8, is_word_at(word, early, middle, late, back)

  spec number = number_in(word, digit_bits(word))
  claim number <= 9999
    and number == number_back(early, middle, late, back, Int(digit_bits(word) >> 3))

  digits = word & ~shift_down(all_bits, digit_bits(word))
  digits_are_masked(word, early, middle, late, back)
  pairs_are_joined(digits)
  halves_are_joined(((digits *% (10 * 256 + 1)) >> 8) & 0x00ff_00ff)
}

proof fn numbers_are_read(early: u32, middle: u32, late: u32) {
  spec end = split_end(early, middle, late)
  spec arrived = Int(end.arrived_bits >> 3)
  spec returned = Int(end.returned_bits >> 3)

  require end.is_understood

  claim end.returned == number_back(early, middle, late, arrived, returned)
  claim end.delivered
    == number_back(early, middle, late, arrived + returned + 1, Int(end.delivered_bits >> 3))
  claim end.delivered <= cell.max_sold

  end_is_split(early, middle, late)
  returned_word = step_back(middle, late, end.arrived_bits) ^ zero_digits
  rest = step_back(early, middle, end.arrived_bits) ^ zero_digits
  delivered_word = step_back(rest, returned_word, end.returned_bits +% 8)
  prove is_word_at(returned_word, early, middle, late, arrived) by bits
  prove is_word_at(delivered_word, early, middle, late, arrived + returned + 1) by bits
  word_is_read(returned_word, early, middle, late, arrived)
  word_is_read(delivered_word, early, middle, late, arrived + returned + 1)
}

// Whether the words have the 12 bytes before `end`. A byte may be 0 instead.
spec fn ends_at(text: [u8], end: Int, early: u32, middle: u32, late: u32) -> Bool {
  12 <= end <= text.size and every back in 0..12 {
    byte_back(early, middle, late, back) == 0
      or byte_back(early, middle, late, back) == text[end - 1 - back]
  }
}

proof fn number_is_read(
  text: [u8],
  end: Int,
  early: u32,
  middle: u32,
  late: u32,
  back: Int,
  size: Int,
) {
  require ends_at(text, end, early, middle, late), 0 <= back, 0 <= size <= 4, back + size <= 12
  require every at in back..back + size { '0' <= byte_back(early, middle, late, at) <= '9' }

  spec digits = text[end - back - size..end - back]
  claim usual.is_digits(digits)
    and value_of_digits(digits, 10) == number_back(early, middle, late, back, size)
}

proof fn cell_is_packed(end: End) {
  require end.is_missed or end.returned <= end.delivered <= cell.max_sold

  spec filled = end.cell()
  claim filled < 1 << 16 and cell.is_row(u16(filled))
  claim if end.is_missed or end.returned_bits == 0 or end.delivered == 0 {
    filled == cell.unknown
  } else {
    filled == 4 * (end.delivered - end.returned) + if end.returned == 0 { 0 } else { 2 }
  }
}

proof fn readers_of_sale(sold: Int) {
  require 0 <= sold <= cell.max_sold
  claim cell.readers_of(u16(4 * sold + 2)) == :exactly(sold)
  claim sold == 0 or cell.readers_of(u16(4 * sold)) == :at_least(sold)
}

proof fn end_is_read(text: [u8], end: Int, early: u32, middle: u32, late: u32) {
  spec filled = decode_end(early, middle, late).0
  spec size = Int(decode_end(early, middle, late).1 >> 3)

  require ends_at(text, end, early, middle, late), filled != 0

  claim size <= 12 and filled < 1 << 16 and cell.is_row(u16(filled))
  claim usual.end_says(text[end - size..end], cell.readers_of(u16(filled)))

  end_is_split(early, middle, late)
  numbers_are_read(early, middle, late)
  parts = split_end(early, middle, late)
  cell_is_packed(parts)
  (arrived, returned, delivered) =
    (Int(parts.arrived_bits >> 3), Int(parts.returned_bits >> 3), Int(parts.delivered_bits >> 3))
  prove size == arrived + returned + 1 + delivered
  number_is_read(text, end, early, middle, late, arrived, returned)
  number_is_read(text, end, early, middle, late, arrived + returned + 1, delivered)
  if not parts.is_missed { readers_of_sale(parts.delivered - parts.returned) }
  cells = text[end - size..end]
  second = delivered + 1 + returned
  readers = cell.readers_of(u16(filled))
  prove cells[delivered] == ',' and cells[second] == ','
  prove cells[delivered + 1..second] == text[end - arrived - returned..end - arrived]
  prove if arrived == 3 { cells[second + 1..] == "no" }
  prove if arrived == 4 { cells[second + 1..] == "yes" }
  prove usual.cells_say(
    cells[..delivered],
    cells[delivered + 1..second],
    cells[second + 1..],
    readers,
  )
  prove usual.is_cut_at(cells, delivered, second, readers)
}

// The first `count` of `ends` are the text's newlines from `first`, each with its window.
spec fn are_noted(ends: [u32], windows: [u8], text: [u8], first: Int, count: Int) -> Bool {
  0 <= count <= ends.size
    and windows.size == ends.size * window_size
    and (count == 0 or ends[0] == first)
    and (every n in 0..count { has_window(windows, text, n, ends[n]) })
    and every n in 1..count { is_next(text, ends[n - 1], ends[n]) }
}

spec fn has_window(windows: [u8], text: [u8], n: Int, end: Int) -> Bool {
  before_newline <= end <= text.size - 20
    and text[end] == '\n'
    and 0 <= n < windows.size / window_size
    and every at in n * window_size..(n + 1) * window_size {
      windows[at] == text[end - before_newline + at - n * window_size]
    }
}

spec fn is_next(text: [u8], start: Int, end: Int) -> Bool {
  0 <= start < end <= text.size and every at in start + 1..end { text[at] != '\n' }
}

// `found` has the newlines that are left to note, up to the end of the block.
spec fn is_noting(
  ends: [u32],
  windows: [u8],
  text: [u8],
  first: Int,
  count: Int,
  block: Int,
  found: u64,
) -> Bool {
  opaque

  if not are_noted(ends, windows, text, first, count) { return false }
  next = if count == 0 { first } else { ends[count - 1] + 1 }
  0 <= next <= block + 64 <= text.size
    and (every k in 0..64 {
      if has_bit(found, k) { block + k >= next }
    })
    and every at in next..block + 64 { (text[at] == '\n') == has_bit(found, at - block) }
}

proof fn next_block(
  ends: [u32],
  windows: [u8],
  text: [u8],
  first: Int,
  count: Int,
  block: Int,
  found: u64,
) {
  require is_noting(ends, windows, text, first, count, block - 64, 0), 0 <= block <= text.size - 64
  require every k in 0..64 { has_bit(found, k) == (text[block + k] == '\n') }
  claim is_noting(ends, windows, text, first, count, block, found)
}

proof fn clears_a_bit(found: u64) {
  claim (found.count_ones() == 0) == (found == 0)
  claim masks.clear_first_set_bit(found).count_ones() == max(found.count_ones() - 1, 0)
  claim found.trailing_zeros() == masks.first_set_bit(found)
}

// A spare note, when no newline is left, goes after those that count.
proof fn one_is_noted(
  was: Lines,
  now: Lines,
  text: [u8],
  first: Int,
  count: Int,
  number: Int,
  block: Int,
  found: u64,
) {
  spec end = block + found.trailing_zeros()

  require is_noting(was.ends, was.windows, text, first, count, block, found)
  require 0 <= first < text.size, text[first] == '\n'
  require 0 <= count <= number < room,
    found == 0 or number == count,
    before_newline <= block <= text.size - 84
  require now.ends[number] == end, every n in 0..number { now.ends[n] == was.ends[n] }
  require every at in 0..(number + 1) * window_size {
    now.windows[at]
      == if at / window_size == number {
        text[end - before_newline + at % window_size]
      } else {
        was.windows[at]
      }
  }

  spec left = masks.clear_first_set_bit(found)
  claim left.count_ones() == max(found.count_ones() - 1, 0)
    and (found.count_ones() == 0) == (found == 0)
  claim is_noting(now.ends, now.windows, text, first, count + Int(found != 0), block, left)

  clears_a_bit(found)
  unfold is_noting(was.ends, was.windows, text, first, count, block, found)
  unfold is_noting(now.ends, now.windows, text, first, count + Int(found != 0), block, left)

  if found != 0 {
    prove has_window(now.windows, text, count, end)
    prove if count == 0 { end == first } else { is_next(text, now.ends[count - 1], end) }
  }
}

spec fn byte_of(word: u32, at: Int) -> u8 {
  match at {
    0 => u8(word & 255)
    1 => u8((word >> 8) & 255)
    2 => u8((word >> 16) & 255)
    else => u8(word >> 24)
  }
}

spec fn key_byte(low: u32, high: u32, at: Int) -> u8 {
  if at < 4 { byte_of(low, at) } else { byte_of(high, at - 4) }
}

spec fn is_key(low: u32, high: u32, bytes: [u8], size: Int) -> Bool {
  bytes.size == 8 and every at in 0..8 {
    key_byte(low, high, at) == if at < size <= 8 { bytes[at] ^ '\n' } else { 0 }
  }
}

// One of the 8 words between the start of a line and its end.
spec fn word_of(windows: [u8], line: Int, word: Int) -> u32 {
  windows.le32(line * window_size + before_newline + 4 * word) else 0
}

spec fn without_ending(early: u32, middle: u32, late: u32, is_crlf: Bool) -> (u32, u32, u32) {
  if is_crlf { before_cr(early, middle, late) } else { (early, middle, late) }
}

spec data Decoded { date: DateWords, cell: u32, id_size: u32, low: u32, high: u32 }

spec fn Lines.decoded(self, line: Int) -> Decoded {
  require 0 <= line < room

  Decoded {
    date: @date_words(line),
    cell: @cells[line],
    id_size: @id_sizes[line],
    low: @keys[0][line],
    high: @keys[1][line],
  }
}

// What one lane works out.
spec fn decoding(ends: [u32], windows: [u8], line: Int, is_crlf: Bool) -> Decoded {
  opaque

  require 0 <= line < ends.size - 1

  (early, middle, late) = without_ending(
    word_of(windows, line, 5),
    word_of(windows, line, 6),
    word_of(windows, line, 7),
    is_crlf,
  )
  (filled, bits_read) = decode_end(early, middle, late)
  id_size = id_size_of(ends[line], ends[line + 1], bits_read, is_crlf)
  (low, high) = key_in(word_of(windows, line, 3), word_of(windows, line, 4), id_size)
  date = [word_of(windows, line, 0), word_of(windows, line, 1), word_of(windows, line, 2)]
  Decoded { date, cell: filled, id_size, low, high }
}

spec fn is_word(word: u32, text: [u8], at: Int) -> Bool {
  0 <= at <= text.size - 4
    and byte_of(word, 0) == text[at]
    and byte_of(word, 1) == text[at + 1]
    and byte_of(word, 2) == text[at + 2]
    and byte_of(word, 3) == text[at + 3]
}

proof fn key_is_cut(low: u32, high: u32, size: u32, at: Int) {
  require 0 <= at < 8

  spec key = key_in(low, high, size)
  claim key_byte(key.0, key.1, at)
    == if at < size <= 8 { key_byte(low, high, at) ^ '\n' } else { 0 } by bits
}

proof fn cr_is_dropped(early: u32, middle: u32, late: u32) {
  spec cut = before_cr(early, middle, late)

  require split_end(cut.0, cut.1, cut.2).is_understood

  claim byte_back(early, middle, late, 0) == '\r'
    and byte_back(cut.0, cut.1, cut.2, 11) == 0 by bits
  claim every back in 0..11 {
    byte_back(cut.0, cut.1, cut.2, back) == byte_back(early, middle, late, back + 1)
  } by bits
}

proof fn cell_is_decoded(
  text: [u8],
  start: u32,
  end: u32,
  early: u32,
  middle: u32,
  late: u32,
  is_crlf: Bool,
) {
  spec cut = without_ending(early, middle, late, is_crlf)
  spec found = decode_end(cut.0, cut.1, cut.2)

  require margin <= start < end < text.size, text[end] == '\n', found.0 != 0
  require is_word(early, text, end - 12),
    is_word(middle, text, end - 8),
    is_word(late, text, end - 4)

  claim found.0 < 1 << 16
    and is_cell_for(
      text[start + 1..end + 1],
      u16(found.0),
      id_size_of(start, end, found.1, is_crlf),
    )

  prove every back in 0..12 { byte_back(early, middle, late, back) == text[end - 1 - back] }

  if is_crlf { cr_is_dropped(early, middle, late) }
  stop = end - Int(is_crlf)
  end_is_read(text, stop, cut.0, cut.1, cut.2)
  size = Int(found.1 >> 3)
  id_size = stop - size - start - 12
  prove id_size_of(start, end, found.1, is_crlf)
    == if id_size < 0 { id_size + (1 << 32) } else { id_size }
  if id_size >= 0 {
    rest = text[start + 1..end + 1][id_start + id_size..]
    prove rest[..size] == text[stop - size..stop]
    prove if is_crlf { rest.ends_with("\r\n") } else { rest.ends_with("\n") }
  }
}

proof fn line_is_decoded(lines: Lines, text: [u8], first: Int, line: Int, is_crlf: Bool) {
  require 0 <= line < lines.count,
    margin <= first,
    are_noted(lines.ends, lines.windows, text, first, lines.count + 1)
  require lines.decoded(line) == decoding(lines.ends, lines.windows, line, is_crlf)
  claim lines.is_from(text, line)

  (start, end, windows) = (lines.ends[line], lines.ends[line + 1], lines.windows)
  prove has_window(windows, text, line, start)
    and has_window(windows, text, line + 1, end)
    and is_next(text, start, end)
  prove every word in 0..8 {
    is_word(
      word_of(windows, line, word),
      text,
      if word < 5 { start + 4 * word } else { end - 32 + 4 * word },
    )
  }

  prove date_bytes(lines.date_words(line)) == text[start..start + 12]
  (low, high, size) = (word_of(windows, line, 3), word_of(windows, line, 4), lines.id_sizes[line])
  prove every at in 0..8 {
    key_byte(lines.keys[0][line], lines.keys[1][line], at)
      == if at < size <= 8 { text[start + 12 + at] ^ '\n' } else { 0 }
  } by {
    key_is_cut(low, high, size, at)
  }

  if lines.cells[line] != 0 {
    cell_is_decoded(
      text,
      start,
      end,
      word_of(windows, line, 5),
      word_of(windows, line, 6),
      word_of(windows, line, 7),
      is_crlf,
    )
  }
}
