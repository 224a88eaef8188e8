// Decodes lines of the usual form, `date,agent,delivered,returned,arrived`, 16 at a time.
//
// The date and the id are at fixed places after a newline, and the numbers are read backward from
// the next one. So the 32 bytes around each newline hold all that's needed.
part proofs/lines

import masks
import cpu/simd512
import ./cell { exact_bit, sold_shift }
import ./history
import ./network { Network }
import ./usual

pub const lanes = 16
const before_newline = 12
const window_size = 32

// A scan may look this far outside its lines, on either side.
pub const margin = 128

// A scan takes at most this many lines, which keeps its scratch space in the nearest cache.
const most = 256

// Its last block can have 64 more newlines.
const room = most + 64 + lanes

// Where an id begins in its line.
pub const id_start = "2027-01-31,".size

// The newline before a line, its date, and the comma after that.
pub type DateWords = [u32; 3]

// Line n is between the newlines at `ends[n]` and `ends[n + 1]`. If its numbers and `arrived` were
// understood, it has a cell, and `id_sizes[n]` bytes between `id_start` and `delivered`. Those
// should be an id and a comma. Otherwise its cell is 0.
pub type Lines {
  pub readonly count: Int where 0 <= it <= most = 0,
  pub readonly ends: [u32; room] = [0; room],
  pub readonly cells: [u16; room] = [0; room],
  pub readonly id_sizes: [u32; room] = [0; room],
  keys: [[u32; room]; 2] = [[0; room]; 2],
  dates: [[u32; room]; 3] = [[0; room]; 3],
  windows: [u8; room * window_size] = [0; room * window_size],
}

pub fn Lines.new() -> Lines { Lines {} }

pub fn Lines.date_words(self, line: Int) -> DateWords {
  require 0 <= line < room

  [@dates[0][line], @dates[1][line], @dates[2][line]]
}

pub spec fn date_bytes(words: DateWords) -> [u8] {
  range_list(0, 12).map(at => byte_of(words[at / 4], at % 4))
}

pub spec fn Lines.text_of(self, text: [u8], line: Int) -> [u8] {
  require 0 <= line < most, @ends[line] <= @ends[line + 1] < text.size

  text[@ends[line] + 1..@ends[line + 1] + 1]
}

// Whether this is one whole line of the text, and all that's noted of it is true.
pub spec fn Lines.is_from(self, text: [u8], line: Int) -> Bool {
  require 0 <= line < most

  (start, end) = (Int(@ends[line]), Int(@ends[line + 1]))
  start < end < text.size
    and start + 20 <= text.size
    and text[start] == '\n'
    and usual.is_line(text[start + 1..end + 1])
    and date_bytes(@date_words(line)) == text[start..start + 12]
    and is_key(@keys[0][line], @keys[1][line], text[start + 12..start + 20], @id_sizes[line])
    and (@cells[line] == 0 or is_cell_for(text[start + 1..end + 1], @cells[line], @id_sizes[line]))
}

pub spec fn Lines.are_from(self, text: [u8]) -> Bool {
  every line in 0..@count { @is_from(text, line) }
}

// Whether the cell is what the line says after its id, unless the line is too short to have one.
pub spec fn is_cell_for(line: [u8], filled: u16, id_size: u32) -> Bool {
  cell.is_row(filled)
    and (id_size > line.size + 8
      or (id_start + id_size <= line.size
        and usual.rest_says(line[id_start + id_size..], cell.readers_of(filled))))
}

// A key is an id and its comma in 8 bytes, with zeros after them. Each byte is first XORed with a
// newline, so that none from inside a line is 0.
const newlines = 0x0a0a_0a0a

// No line has this key, since its zeros come first.
const no_key = u64(1) << 56

spec fn is_key_of(low: u32, high: u32, id: [u8]) -> Bool {
  id.size < 8 and every at in 0..8 {
    key_byte(low, high, at) == if at <= id.size { (id.get(at) else ',') ^ '\n' } else { 0 }
  }
}

spec fn is_no_key(low: u32, high: u32) -> Bool { low == 0 and high == no_key >> 32 }

fn key_of(id: [u8]) -> u64 {
  claim is_no_key(u32.wrap(result), u32(result >> 32))
    or is_key_of(u32.wrap(result), u32(result >> 32), id)

  if id.size >= 8 { return no_key }
  var key = u64(',' ^ '\n')
  for at, byte in reverse id {
    invariant is_key_of(u32.wrap(key), u32(key >> 32), id[at..])

    key = key << 8 | u64(byte ^ '\n')
  }

  key
}

// The low and high halves of each agent's key, and then some that match nothing.
pub type Keys { low: List<u32>, high: List<u32>, pub readonly network: ProofOnly<Network> }
  claim @low.size == @high.size and every agent in 0..@low.size {
    is_no_key(@low[agent], @high[agent])
      or (agent < @network.agents.size
        and is_key_of(@low[agent], @high[agent], @network.ids.labels.label(agent)))
  }

pub fn Keys.new(network: Network) -> Keys {
  claim identical(result.network, network)

  agents = network.agents.size
  var low = List.filled(agents + lanes, u32.wrap(no_key))
  var high = List.filled(agents + lanes, u32(no_key >> 32))
  for agent in 0..agents {
    key = key_of(network.id(agent))
    (low[agent], high[agent]) = (u32.wrap(key), u32(key >> 32))
  }

  Keys { low, high, network: proof_only(network) }
}

inline fn Lines.note_newline(edit self, number: Int, text: [u8], block: Size, offset: Int) {
  claim @ends == (old @ends).with_item_at(number, u32(block + offset))
  claim every at in 0..room * window_size {
    @windows[at]
      == if at / window_size == number {
        text[offset + at % window_size]
      } else {
        (old @windows)[at]
      }
  }

  @ends[number] = u32(block + offset)
  @windows[number * window_size..][..window_size].copy_from(text[offset..][..window_size])
}

// Notes the newlines from the one at `first` to the one at `last`, or as many as there's room for.
inline fn Lines.find_newlines(edit self, text: [u8], first: Size, last: Size) {
  proved require first < last < text.size, text[first] == '\n'
  claim are_noted(@ends, @windows, text, first, @count + 1) and @ends[@count] <= last

  var count: Size = 0, block = first
  while block <= last and count <= most {
    invariant is_noting(@ends, @windows, text, first, count, block - 64, 0)

    near = text[block - before_newline..][..64 + window_size]
    var found = masks.bitmask_x64(k => near[before_newline + k] == '\n')
    text.prefetch(block + 512)
    in_block = found.count_ones()
    proof next_block(@ends, @windows, text, first, count, block, found)

    // A block seldom has more than three, and noting a spare one costs less than a branch.
    for n in 0..3 {
      invariant found.count_ones() == max(in_block - n, 0)

      spec was = self
      @note_newline(count + n, near, block, found.trailing_zeros())
      proof one_is_noted(was, self, text, first, count + min(n, in_block), count + n, block, found)
      found = masks.clear_first_set_bit(found)
    }

    for n in 3..in_block {
      invariant found.count_ones() == max(in_block - n, 0)
      invariant is_noting(@ends, @windows, text, first, count + min(n, in_block), block, found)

      spec was = self
      @note_newline(count + n, near, block, found.trailing_zeros())
      proof one_is_noted(was, self, text, first, count + n, count + n, block, found)
      found = masks.clear_first_set_bit(found)
    }

    proof clears_a_bit(found)
    count += in_block
    block += 64
  }

  while @ends[count - 1] > last {
    invariant are_noted(@ends, @windows, text, first, count)

    count -= 1
  }

  @count = min(count - 1, most)
}

type Words = [u32; lanes]

const zeros: Words = [0; lanes]

spec fn word_in(vectors: [Words; 8], at: Int) -> u32 {
  require 0 <= at < 8 * lanes

  vectors[at / lanes][at % lanes]
}

// Puts the even words before the odd ones. Three of these turn 16 lines of 8 words into 8 vectors.
inline fn unzip(vectors: [Words; 8]) -> [Words; 8] {
  claim every at in 0..128 {
    word_in(result, at) == word_in(vectors, 2 * (at % 64) + at / 64)
  }

  var out = [zeros; 8]
  for vector in 0..4 {
    for k in 0..lanes {
      out[vector][k] = vectors[2 * vector + k / 8][2 * k % lanes]
      out[vector + 4][k] = vectors[2 * vector + k / 8][2 * k % lanes + 1]
    }
  }

  out
}

// As in the processor, a shift by 32 or more gives 0, and that includes a count that has wrapped.
inline fn shift_up(word: u32, bits: u32) -> u32 {
  if bits < 32 { word <<% Int(bits) } else { 0 }
}

inline fn shift_down(word: u32, bits: u32) -> u32 {
  if bits < 32 { word >> Int(bits) } else { 0 }
}

// The four bytes that end `bits` before the end of `later`.
inline fn step_back(earlier: u32, later: u32, bits: u32) -> u32 {
  shift_up(later, bits) | shift_down(earlier, 32 -% bits)
}

const zero_digits = 0x3030_3030
const all_bits = 0xffff_ffff

// The bits that the digits at the end of a word take, once it's been XORed with `zero_digits`. A
// byte that isn't ASCII can hide a 9 after it, which then isn't the comma that has to come next.
inline fn digit_bits(word: u32) -> u32 {
  u32((((word +% 0x7676_7676) | word) & 0x8080_8080).leading_zeros())
}

// The number in the last `bits` of such a word.
inline fn number_in(word: u32, bits: u32) -> u32 {
  digits = word & ~shift_down(all_bits, bits)
  pairs = ((digits *% (10 * 256 + 1)) >> 8) & 0x00ff_00ff
  (pairs *% (100 * 65_536 + 1)) >> 16
}

const comma_no = ",no".bytes.load_le64_padded()
const comma_yes = ",yes".bytes.load_le64_padded()

// The last three cells of a line. `arrived_bits` counts the comma before that cell.
type End {
  is_understood: Bool,
  is_missed: Bool,
  delivered: u32,
  returned: u32,
  delivered_bits: u32,
  returned_bits: u32,
  arrived_bits: u32,
}

// Reads a line that ends with these 12 bytes.
inline fn split_end(early: u32, middle: u32, late: u32) -> End {
  is_missed = late >> 8 == u32(comma_no)
  is_blank = late >> 24 == ','
  arrived_bits: u32 = if is_blank { 8 } else if is_missed { 24 } else { 32 }

  returned_word = step_back(middle, late, arrived_bits) ^ zero_digits
  returned_bits = digit_bits(returned_word)
  has_comma = shift_up(returned_word, returned_bits) >> 24 == ',' ^ '0'

  rest = step_back(early, middle, arrived_bits) ^ zero_digits
  delivered_word = step_back(rest, returned_word, returned_bits +% 8)
  delivered_bits = digit_bits(delivered_word)

  returned = number_in(returned_word, returned_bits)
  delivered = number_in(delivered_word, delivered_bits)
  is_sound = (delivered_bits != 0) & (returned <= delivered)
  is_understood = has_comma & (is_missed | (is_sound & (is_blank | (late == u32(comma_yes)))))
  End { is_understood, is_missed, delivered, returned, delivered_bits, returned_bits, arrived_bits }
}

inline fn End.cell(self) -> u32 {
  sale = ((@delivered -% @returned) <<% sold_shift) | if @returned == 0 { 0 } else { exact_bit }
  if @is_missed | (@returned_bits == 0) | (@delivered == 0) { cell.unknown } else { sale }
}

// Returns the cell for a line that ends with these 12 bytes, or 0, and the bits that were read.
inline fn decode_end(early: u32, middle: u32, late: u32) -> (u32, u32) {
  end = split_end(early, middle, late)
  filled = end.cell()
  bits_read = end.arrived_bits +% end.returned_bits +% 8 +% end.delivered_bits
  (if end.is_understood { filled } else { 0 }, bits_read)
}

// Each vector has one word from each of the 16 lines from `first`.
inline fn Lines.words(self, first: Int) -> [Words; 8] {
  claim every vector in 0..8 {
    every k in 0..lanes { result[vector][k] == word_of(@windows, first + k, vector) }
  }

  // A line's first 20 bytes end one window, and its last 12 begin the next.
  bytes = @windows[first * window_size + before_newline..][..lanes * window_size]
  var vectors = [zeros; 8]
  for vector in 0..8 {
    for k in 0..lanes {
      vectors[vector][k] = bytes.load_le32(4 * (vector * lanes + k))
    }
  }

  prove every at in 0..128 {
    word_in(vectors, at) == word_of(@windows, first + at / 8, at % 8)
  }

  words = unzip(unzip(unzip(vectors)))

  words
}

// The 12 bytes before a CR, of which the first is lost. If there's no CR, they won't be understood.
inline fn before_cr(early: u32, middle: u32, late: u32) -> (u32, u32, u32) {
  has_cr = late >> 24 == '\r'
  (
    step_back(0, early, 8),
    step_back(early, middle, 8),
    if has_cr { step_back(middle, late, 8) } else { 0 },
  )
}

// In a line that's too short for all that was read, this wraps, and it's then too long for any id.
inline fn id_size_of(start: u32, end: u32, bits_read: u32, is_crlf: Bool) -> u32 {
  end -% start -% u32(id_start + if is_crlf { 2 } else { 1 }) -% (bits_read >> 3)
}

// The halves of the key for the first `size` bytes of these words, or zeros if it's too long.
inline fn key_in(low: u32, high: u32, size: u32) -> (u32, u32) {
  bits = if size <= 8 { size << 3 } else { 0 }
  (
    (low ^ newlines) & ~shift_up(all_bits, bits),
    (high ^ newlines) & shift_down(all_bits, 64 -% bits),
  )
}

inline fn store(edit column: [u32; room], first: Int, words: Words) {
  claim every line in 0..room {
    column[line] == (words.get(line - first) else (old column)[line])
  }

  for k in 0..lanes { column[first + k] = words[k] }
}

inline fn Lines.decode(edit self, first: Int, is_crlf: Bool) {
  proved require 0 <= first <= most
  claim @count == old @count and @ends == old @ends and @windows == old @windows
  claim every line in first..first + lanes {
    @decoded(line) == decoding(@ends, @windows, line, is_crlf)
  }

  claim every line in 0..first { @decoded(line) == (old self).decoded(line) }

  words = @words(first)
  store(edit @dates[0], first, words[0])
  store(edit @dates[1], first, words[1])
  store(edit @dates[2], first, words[2])

  var early = copy words[5], middle = copy words[6], late = copy words[7]
  if is_crlf {
    for k in 0..lanes {
      invariant every j in 0..lanes {
        (early[j], middle[j], late[j])
          == without_ending(words[5][j], words[6][j], words[7][j], j < k)
      }

      (early[k], middle[k], late[k]) = before_cr(early[k], middle[k], late[k])
    }
  }

  var cells = zeros, sizes = zeros, low = zeros, high = zeros
  for k in 0..lanes {
    invariant every j in 0..k {
      Decoded {
        date: [words[0][j], words[1][j], words[2][j]],
        cell: cells[j],
        id_size: sizes[j],
        low: low[j],
        high: high[j],
      } == decoding(@ends, @windows, first + j, is_crlf)
    }

    (filled, bits_read) = decode_end(early[k], middle[k], late[k])
    cells[k] = filled
    sizes[k] = id_size_of(@ends[first + k], @ends[first + k + 1], bits_read, is_crlf)
    (low[k], high[k]) = key_in(words[3][k], words[4][k], sizes[k])
  }

  for k in 0..lanes { @cells[first + k] = u16(cells[k]) }
  store(edit @id_sizes, first, sizes)
  store(edit @keys[0], first, low)
  store(edit @keys[1], first, high)
}

// Decodes some of the lines between the newlines at `first` and `last`, beginning with the first.
pub simd fn Lines.scan(edit self, text: [u8], first: Size, last: Size, is_crlf: Bool) {
  require margin <= first < last <= text.size - margin, text.size < 1 << 32
  require text[first] == '\n', text[last] == '\n'
  claim @ends[0] == first and @ends[@count] <= last and @are_from(text)

  simd512.enable()
  @find_newlines(text, first, last)
  for group in 0..@count.ceil_div(lanes) {
    invariant every line in 0..group * lanes {
      @decoded(line) == decoding(@ends, @windows, line, is_crlf)
    }

    @decode(group * lanes, is_crlf)
  }

  prove every line in 0..@count { @is_from(text, line) } by {
    line_is_decoded(self, text, first, line, is_crlf)
  }
}

// Whether `place` is worth trying.
pub inline fn Lines.may_be_for(self, line: Int, keys: Keys, agent: Int) -> Bool {
  (@keys[0][line] == keys.low[agent]) & (@keys[1][line] == keys.high[agent])
}

// Whether `count` cells from `line` have gone into empty places from `agent`, and no others
// changed.
pub spec fn is_placed(
  page: [u16],
  was: [u16],
  agent: Int,
  cells: [u16],
  line: Int,
  count: Int,
) -> Bool {
  page.size == was.size and every at in 0..page.size {
    if agent <= at < agent + count {
      was[at] < cell.first_filled and page[at] == was[at] | (cells.get(line + at - agent) else 0)
    } else {
      page[at] == was[at]
    }
  }
}

// Whether the line was understood, and has this date and this agent's key.
pub spec fn Lines.fits(self, line: Int, date: DateWords, keys: Keys, agent: Int) -> Bool {
  0 <= line < @count
    and 0 <= agent < keys.low.size
    and @cells[line] != 0
    and @dates[0][line] == date[0]
    and @dates[1][line] == date[1]
    and @dates[2][line] == date[2]
    and @keys[0][line] == keys.low[agent]
    and @keys[1][line] == keys.high[agent]
}

// A line that has an agent's key has its id, and then a comma.
pub proof fn Lines.key_is_id(self, text: [u8], line: Int, date: DateWords, keys: Keys, agent: Int) {
  require @fits(line, date, keys, agent), @is_from(text, line)

  spec id = keys.network.ids.labels.label(agent)
  spec found = @text_of(text, line)
  claim agent < keys.network.agents.size
    and @id_sizes[line] == id.size + 1
    and id_start + id.size < found.size
  claim found[id_start..id_start + id.size] == id and found[id_start + id.size] == ','

  (low, high, size, start) = (keys.low[agent], keys.high[agent], @id_sizes[line], @ends[line] + 12)
  bytes = text[start..start + 8]
  prove 0 < size <= 8 and id_start + size <= found.size
  prove every at in 0..size { bytes[at] == found[id_start + at] and bytes[at] != '\n' }
  prove every at in 0..8 { (key_byte(low, high, at) != 0) == (at < size) }
  prove is_key_of(low, high, id) and size == id.size + 1

  prove every at in 0..size { bytes[at] == (id.get(at) else ',') } by {
    prove key_byte(low, high, at) == bytes[at] ^ '\n'
  }
}

// Puts lines on the page for as long as they have this date, are for one agent after another, and
// find their cells empty. Returns how many it put there. The page has `lanes` spare cells.
pub simd fn Lines.place(
  self,
  first_line: Size,
  date: DateWords,
  keys: Keys,
  first_agent: Size,
  edit page: [u16],
) -> Int {
  claim result >= 0 and every n in 0..result { @fits(first_line + n, date, keys, first_agent + n) }
  claim is_placed(page, old page, first_agent, @cells, first_line, result)

  simd512.enable()
  var line = first_line, agent = first_agent
  while line < @count {
    invariant line >= first_line and agent - first_agent == line - first_line
    invariant is_placed(page, old page, first_agent, @cells, first_line, line - first_line)

    (low, high) = (keys.low[agent..][..lanes], keys.high[agent..][..lanes])
    edit places = page[agent..][..lanes]
    misfits = masks.bitmask_x16(k => {
      differences = (@dates[0][line + k] ^ date[0])
        | (@dates[1][line + k] ^ date[1])
        | (@dates[2][line + k] ^ date[2])
        | (@keys[0][line + k] ^ low[k])
        | (@keys[1][line + k] ^ high[k])
      (differences != 0) | (@cells[line + k] == 0) | (places[k] >= cell.first_filled)
    })

    prove every k in 0..min(misfits.trailing_zeros(), @count - line) {
      @fits(line + k, date, keys, agent + k) and places[k] < cell.first_filled
    } by {
      prove not has_bit(misfits, k)
    }

    if misfits != 0 or line + lanes > @count {
      fits = min(misfits.trailing_zeros(), @count - line)
      for k in 0..lanes {
        places[k] |= if u16(k) < u16(fits) { @cells[line + k] } else { 0 }
      }

      return line + fits - first_line
    }

    for k in 0..lanes { places[k] |= @cells[line + k] }

    line += lanes
    agent += lanes
  }

  line - first_line
}
