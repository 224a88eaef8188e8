// Why a decoded line has the cell that its text says.
part of lines

// The byte that's `back` before the last of these 12.
spec fn byte_back(early: u32, middle: u32, late: u32, back: Int) -> Int {
  word = if back < 4 { late } else if back < 8 { middle } else { early }
  match back & 3 {
    0 => word >> 24
    1 => (word >> 16) & 255
    2 => (word >> 8) & 255
    else => word & 255
  }
}

// The number in the `size` digits that end `back` before the last byte.
spec fn number_back(early: u32, middle: u32, late: u32, back: Int, size: Int) -> Int {
  (if size > 0 { byte_back(early, middle, late, back) - '0' } else { 0 })
    + (if size > 1 { 10 * (byte_back(early, middle, late, back + 1) - '0') } else { 0 })
    + (if size > 2 { 100 * (byte_back(early, middle, late, back + 2) - '0') } else { 0 })
    + (if size > 3 { 1000 * (byte_back(early, middle, late, back + 3) - '0') } else { 0 })
}

proof fn end_is_split(early: u32, middle: u32, late: u32) {
  spec end = split_end(early, middle, late)
  spec arrived = Int(end.arrived_bits >> 3)
  spec returned = Int(end.returned_bits >> 3)
  spec delivered = Int(end.delivered_bits >> 3)

  require end.is_understood

  claim end.arrived_bits == 8 * arrived
    and end.returned_bits == 8 * returned
    and end.delivered_bits == 8 * delivered by bits
  claim returned <= 3 and delivered <= 4 by bits
  claim if end.is_missed {
    arrived == 3
  } else {
    (arrived == 1 or arrived == 4) and delivered > 0 and end.returned <= end.delivered
  } by bits

  claim byte_back(early, middle, late, arrived - 1) == ','
    and byte_back(early, middle, late, arrived + returned) == ',' by bits
  claim if arrived == 3 {
    byte_back(early, middle, late, 1) == 'n' and byte_back(early, middle, late, 0) == 'o'
  } by bits

  claim if arrived == 4 {
    byte_back(early, middle, late, 2) == 'y'
      and byte_back(early, middle, late, 1) == 'e'
      and byte_back(early, middle, late, 0) == 's'
  } by bits

  claim every back in 0..12 {
    if arrived <= back <= arrived + returned + delivered and back != arrived + returned {
      '0' <= byte_back(early, middle, late, back) <= '9'
    }
  } by bits
}

proof fn pairs_are_joined(digits: u32) {
  require digits & 0xf0f0_f0f0 == 0

  spec pairs = ((digits *% (10 * 256 + 1)) >> 8) & 0x00ff_00ff
  claim pairs & 0xffff == 10 * (digits & 15) + ((digits >> 8) & 15) by bits
  claim pairs >> 16 == 10 * ((digits >> 16) & 15) + (digits >> 24) by bits
}

proof fn halves_are_joined(pairs: u32) {
  require pairs & 0xff00_ff00 == 0
  claim (pairs *% (100 * 65_536 + 1)) >> 16 == 100 * (pairs & 0xffff) + (pairs >> 16) by bits
}

// `word` has been XORed with `zero_digits`, and has the four bytes that end `back` before the last.
spec fn is_word_at(word: u32, early: u32, middle: u32, late: u32, back: Int) -> Bool {
  word >> 24 == byte_back(early, middle, late, back) ^ '0'
    and (word >> 16) & 255 == byte_back(early, middle, late, back + 1) ^ '0'
    and (word >> 8) & 255 == byte_back(early, middle, late, back + 2) ^ '0'
    and word & 255 == byte_back(early, middle, late, back + 3) ^ '0'
}

proof fn digits_are_masked(word: u32, early: u32, middle: u32, late: u32, back: Int) {
  require 1 <= back <= 8, is_word_at(word, early, middle, late, back)

  spec size = Int(digit_bits(word) >> 3)
  spec digits = word & ~shift_down(all_bits, digit_bits(word))
  claim digits & 0xf0f0_f0f0 == 0 by bits
  claim digits >> 24 <= 9
    and (digits >> 16) & 15 <= 9
    and (digits >> 8) & 15 <= 9
    and digits & 15 <= 9 by bits
  claim digits >> 24 == if size > 0 { byte_back(early, middle, late, back) - '0' } else { 0 }
  claim (digits >> 16) & 15
    == if size > 1 { byte_back(early, middle, late, back + 1) - '0' } else { 0 }
  claim (digits >> 8) & 15
    == if size > 2 { byte_back(early, middle, late, back + 2) - '0' } else { 0 }
  claim digits & 15 == if size > 3 { byte_back(early, middle, late, back + 3) - '0' } else { 0 }
}

proof fn word_is_read(word: u32, early: u32, middle: u32, late: u32, back: Int) {
  require 1 <= back <= 8, is_word_at(word, early, middle, late, back)

  spec number = number_in(word, digit_bits(word))
  claim number <= 9999
    and number == number_back(early, middle, late, back, Int(digit_bits(word) >> 3))

  digits = word & ~shift_down(all_bits, digit_bits(word))
  digits_are_masked(word, early, middle, late, back)
  pairs_are_joined(digits)
  halves_are_joined(((digits *% (10 * 256 + 1)) >> 8) & 0x00ff_00ff)
}

proof fn numbers_are_read(early: u32, middle: u32, late: u32) {
  spec end = split_end(early, middle, late)
  spec arrived = Int(end.arrived_bits >> 3)
  spec returned = Int(end.returned_bits >> 3)

  require end.is_understood

  claim end.returned == number_back(early, middle, late, arrived, returned)
  claim end.delivered
    == number_back(early, middle, late, arrived + returned + 1, Int(end.delivered_bits >> 3))
  claim end.delivered <= cell.max_sold

  end_is_split(early, middle, late)
  returned_word = step_back(middle, late, end.arrived_bits) ^ zero_digits
  rest = step_back(early, middle, end.arrived_bits) ^ zero_digits
  delivered_word = step_back(rest, returned_word, end.returned_bits +% 8)
  prove is_word_at(returned_word, early, middle, late, arrived) by bits
  prove is_word_at(delivered_word, early, middle, late, arrived + returned + 1) by bits
  word_is_read(returned_word, early, middle, late, arrived)
  word_is_read(delivered_word, early, middle, late, arrived + returned + 1)
}

// Whether the words have the 12 bytes before `end`. A byte may be 0 instead.
spec fn ends_at(text: [u8], end: Int, early: u32, middle: u32, late: u32) -> Bool {
  12 <= end <= text.size and every back in 0..12 {
    byte_back(early, middle, late, back) == 0
      or byte_back(early, middle, late, back) == text[end - 1 - back]
  }
}

proof fn short_number(digits: [u8]) {
  require digits.size <= 4, usual.is_digits(digits)

  spec n = digits.size
  claim value_of_digits(digits, 10)
    == (if n > 0 { digits[n - 1] - '0' } else { 0 })
      + (if n > 1 { 10 * (digits[n - 2] - '0') } else { 0 })
      + (if n > 2 { 100 * (digits[n - 3] - '0') } else { 0 })
      + (if n > 3 { 1000 * (digits[n - 4] - '0') } else { 0 })

  if n > 0 { short_number(digits[..n - 1]) }
}

proof fn number_is_read(
  text: [u8],
  end: Int,
  early: u32,
  middle: u32,
  late: u32,
  back: Int,
  size: Int,
) {
  require ends_at(text, end, early, middle, late), 0 <= back, 0 <= size <= 4, back + size <= 12
  require every at in back..back + size { '0' <= byte_back(early, middle, late, at) <= '9' }

  spec digits = text[end - back - size..end - back]
  claim usual.is_digits(digits)
    and value_of_digits(digits, 10) == number_back(early, middle, late, back, size)

  prove every at in 0..size {
    digits[at] == byte_back(early, middle, late, back + size - 1 - at) and '0' <= digits[at] <= '9'
  }

  short_number(digits)
}

proof fn cell_is_packed(end: End) {
  require end.is_missed or end.returned <= end.delivered <= cell.max_sold

  spec filled = end.cell()
  claim filled < 1 << 16 and cell.is_row(u16(filled))
  claim if end.is_missed or end.returned_bits == 0 or end.delivered == 0 {
    filled == cell.unknown
  } else {
    filled == 4 * (end.delivered - end.returned) + if end.returned == 0 { 0 } else { 2 }
  }
}

proof fn readers_of_sale(sold: Int) {
  require 0 <= sold <= cell.max_sold
  claim cell.readers_of(u16(4 * sold + 2)) == :exactly(sold)
  claim sold == 0 or cell.readers_of(u16(4 * sold)) == :at_least(sold)
}

proof fn end_is_read(text: [u8], end: Int, early: u32, middle: u32, late: u32) {
  spec filled = decode_end(early, middle, late).0
  spec size = Int(decode_end(early, middle, late).1 >> 3)

  require ends_at(text, end, early, middle, late), filled != 0

  claim size <= 12 and filled < 1 << 16 and cell.is_row(u16(filled))
  claim usual.end_says(text[end - size..end], cell.readers_of(u16(filled)))

  end_is_split(early, middle, late)
  numbers_are_read(early, middle, late)
  parts = split_end(early, middle, late)
  cell_is_packed(parts)
  (arrived, returned, delivered) =
    (Int(parts.arrived_bits >> 3), Int(parts.returned_bits >> 3), Int(parts.delivered_bits >> 3))
  prove size == arrived + returned + 1 + delivered
  number_is_read(text, end, early, middle, late, arrived, returned)
  number_is_read(text, end, early, middle, late, arrived + returned + 1, delivered)
  if not parts.is_missed { readers_of_sale(parts.delivered - parts.returned) }
  cells = text[end - size..end]
  second = delivered + 1 + returned
  readers = cell.readers_of(u16(filled))
  prove cells[delivered] == ',' and cells[second] == ','
  prove cells[..delivered] == text[end - size..end - arrived - returned - 1]
  prove cells[delivered + 1..second] == text[end - arrived - returned..end - arrived]
  prove if arrived == 3 { cells[second + 1..] == "no" }
  prove if arrived == 4 { cells[second + 1..] == "yes" }
  prove usual.cells_say(
    cells[..delivered],
    cells[delivered + 1..second],
    cells[second + 1..],
    readers,
  )
  prove usual.is_cut_at(cells, delivered, second, readers)
  unfold usual.end_says(cells, readers)
}
