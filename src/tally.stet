// Counts the days of 64 agents at a time, from pages of cells.
import masks
import cpu/simd512
import ./cell { exact_bit, market_bit, sold_shift }
import ./history { History }

pub const width = 64

// A sum of this many pages' squared sales fits in a u32.
pub const most_pages_at_once = 16

// A count of this many days fits in a u16, and a total of their sales in a u32.
pub const most_pages = 65_535

// A page has one date's cell for each agent, and begins `stride` cells after the last one.
pub data Pages { cells: [u16], count: Int, stride: Size } where 0 <= count <= most_pages_at_once

// The days that had returns, for one kind of day.
type ExactDays {
  days: [u16; width] = [0; width],
  total: [u32; width] = [0; width],
  squares: [u64; width] = [0; width],
}

// One comparison looks a sellout up in a whole shelf.
const shelf_size = 32

// An agent's different sellouts as they were first seen, and then zeros.
type Shelf { cells: [u16; shelf_size] = [0; shelf_size], days: [u16; shelf_size] = [0; shelf_size] }

// `shelves` has each lane's first shelf, which is all that most need. The shelves are numbered
// through both lists, and `next` has the number of the one after each, or 0. It's empty until one
// is full.
pub type Tally {
  exact: [ExactDays; 2] = [ExactDays {}; 2],
  shelves: [Shelf; width] = [Shelf {}; width],
  more_shelves: List<Shelf> = [],
  next: List<u16> = [],
}

pub fn Tally.new() -> Tally { Tally {} }

// Counts the sellout if it's on the shelf or there's room for it.
inline fn Shelf.count(edit self, sellout: u16) -> Bool {
  found = masks.bitmask_x32(k => (@cells[k] == sellout) | (@cells[k] == 0))
  if found == 0 { return false }
  at = found.trailing_zeros()
  @cells[at] = sellout
  @days[at] += 1
  true
}

inline fn Tally.count_on_later_shelf(edit self, lane: Int, sellout: u16) {
  @next.grow_to(width, 0)
  var number = lane
  loop {
    if @next[number] == 0 {
      @next[number] = u16(@next.size)
      @next.push(0)
      @more_shelves.push(Shelf {})
    }

    number = @next[number]
    if @more_shelves[number - width].count(sellout) { return }
  }
}

inline fn Tally.for_each_shelf(self, lane: Int, visit: fn(Shelf)) {
  visit(@shelves[lane])
  var number = Int(@next.get(lane) else 0)
  while number != 0 {
    visit(@more_shelves[number - width])
    number = @next[number]
  }
}

// A running sum has its days above this bit, and the copies that they sold below it.
const days_shift = 24

inline fn Tally.add_exact_days(edit self, pages: Pages, first: Size) {
  for quarter in 0..width / 16 {
    var sums = [[u32(0); 16]; 2], squares = [[u32(0); 16]; 2]
    for page in 0..pages.count {
      cells = pages.cells[page * pages.stride + first + quarter * 16..][..16]

      // The shelves are needed next, and another core may have had them last.
      @shelves[quarter * 16 + page].cells.prefetch(0)
      @shelves[quarter * 16 + page].days.prefetch(0)
      for k in 0..16 {
        flags = u32(cells[k]) & (exact_bit | market_bit)
        sold = u32(cells[k]) >> sold_shift
        for kind in 0..2 {
          is_counted = flags == exact_bit + u32(kind)
          sums[kind][k] += if is_counted { sold | 1 << days_shift } else { 0 }
          squares[kind][k] += if is_counted { sold * sold } else { 0 }
        }
      }
    }

    for kind in 0..2 {
      edit exact = @exact[kind]
      for k in 0..16 {
        exact.days[quarter * 16 + k] += u16(sums[kind][k] >> days_shift)
      }

      for k in 0..16 {
        exact.total[quarter * 16 + k] += sums[kind][k] % (1 << days_shift)
      }

      for k in 0..16 { exact.squares[quarter * 16 + k] += u64(squares[kind][k]) }
    }
  }
}

// Counts the 64 cells from `first` on each page. Returns a mask for each page, of the lanes that
// had a row.
pub simd fn Tally.add(edit self, pages: Pages, first: Size) -> [u64; most_pages_at_once] {
  simd512.enable()
  @add_exact_days(pages, first)
  var filled = [u64(0); most_pages_at_once], unshelved = [u64(0); most_pages_at_once]
  for page in 0..pages.count {
    at = page * pages.stride + first
    cells = pages.cells[at..][..width]
    pages.cells.prefetch(at + width)
    pages.cells.prefetch(at + width + 32)
    filled[page] = masks.bitmask_x64(k => cells[k] >= cell.first_filled)
    var sellouts = masks.bitmask_x64(k => cell.is_sellout(cells[k]))
    while sellouts != 0 {
      lane = masks.first_set_bit(sellouts)
      sellouts = masks.clear_first_set_bit(sellouts)
      if not @shelves[lane].count(cells[lane]) { unshelved[page] |= u64(1) << lane }
    }
  }

  // These are rare, and the loop above is quicker without them.
  for page, edit lanes in unshelved {
    while lanes != 0 {
      lane = masks.first_set_bit(lanes)
      lanes = masks.clear_first_set_bit(lanes)
      @count_on_later_shelf(lane, pages.cells[page * pages.stride + first + lane])
    }
  }

  filled
}

inline fn Shelf.used(self) -> Int { masks.bitmask_x32(k => @cells[k] != 0).count_ones() }

// A history takes sellouts fastest in order. Each one's place is the number that are below it.
simd fn Shelf.add_to(self, edit past: History) {
  simd512.enable()
  var keys = [u16(0); shelf_size], order = [u8(0); shelf_size]
  for k in 0..shelf_size {
    keys[k] = if @cells[k] == 0 { u16.max_value() } else { @cells[k].rotate_right(1) }
  }

  used = @used()
  for at in 0..used {
    order[masks.bitmask_x32(k => keys[k] < keys[at]).count_ones()] = u8(at)
  }

  for at in order[..used] {
    edit sales = past.on(if @cells[at] & market_bit != 0 { :market } else { :ordinary })
    sales.add_sellouts(Int(@cells[at] >> sold_shift), @days[at])
  }
}

pub fn Tally.sellout_sizes(self, lane: Int) -> Int {
  var sizes = 0
  @for_each_shelf(lane, shelf => { sizes += shelf.used() })
  sizes
}

// Adds one lane's days to its agent's history.
pub fn Tally.add_to(self, lane: Int, edit past: History) {
  for kind, exact in @exact {
    edit sales = past.on(if kind == market_bit { :market } else { :ordinary })
    sales.add_exact_days(exact.days[lane], exact.total[lane], Int(exact.squares[lane]))
  }

  @for_each_shelf(lane, shelf => shelf.add_to(edit past))
}
