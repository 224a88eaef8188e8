// Counts the days of 64 agents at a time, from pages of cells.
// The top of quick.stet says where this fits in.
part proofs/tally

import masks
import cpu/simd512
import ./cell { exact_bit, market_bit, sold_shift }
import ./history { DayKind, Figure, History, Sales }

pub const width = 64

// A sum of this many pages' squared sales fits in a u32.
pub const most_pages_at_once = 16

// A count of this many days fits in a u16, and a total of their sales in a u32.
pub const most_pages = 65_535

// A page has one date's cell for each agent, and begins `stride` cells after the last one.
pub data Pages { cells: [u16], count: Int, stride: Size } where 0 <= count <= most_pages_at_once

pub spec fn Pages.cell(self, page: Int, agent: Int) -> u16 {
  @cells.get(page * @stride + agent) else 0
}

// What the agent's cells on these pages add to its history.
pub spec fn Pages.figure(self, agent: Int, kind: DayKind, figure: Figure) -> Int {
  @figure_before(@count, agent, kind, figure)
}

pub spec fn Pages.figure_before(self, end: Int, agent: Int, kind: DayKind, figure: Figure) -> Int {
  if end <= 0 { return 0 }
  @figure_before(end - 1, agent, kind, figure) + cell.figure_of(@cell(end - 1, agent), kind, figure)
}

// The days that had returns, for one kind of day.
type ExactDays {
  days: [u16; width] = [0; width],
  unsold: [u16; width] = [0; width],
  total: [u32; width] = [0; width],
  squares: [u64; width] = [0; width],
}

// One comparison looks a sellout up in a whole shelf.
const shelf_size = 32

// An agent's different sellouts as they were first seen, and then zeros.
type Shelf { cells: [u16; shelf_size] = [0; shelf_size], days: [u16; shelf_size] = [0; shelf_size] }
  claim every k in 0..shelf_size {
    if @cells[k] == 0 { @days[k] == 0 } else { cell.is_sellout(@cells[k]) and @days[k] > 0 }
  }
  claim every k in 0..shelf_size {
    every earlier in 0..k {
      @cells[k] == 0 or (@cells[earlier] != 0 and @cells[earlier] != @cells[k])
    }
  }

spec fn Shelf.days_of(self, sellout: u16) -> Int {
  opaque
  range_list(0, shelf_size).sum(k => if @cells[k] == sellout { Int(@days[k]) } else { 0 })
}

// The shelves that lanes get when their first is full. They're numbered from `width`, after the
// first ones. `next` has the number of the one after each, or 0, and is empty until one is full.
type Overflow {
  shelves: List<Shelf> = [],
  next: List<u16> = [],
  lanes: ProofOnly<List<Int>> = proof_only(range_list(0, width)),
}
  claim @lanes.size == width + @shelves.size and every lane in 0..width { @lanes[lane] == lane }
  claim @next.size == @lanes.size or (@next.is_empty() and @shelves.is_empty())
  claim every lane in @lanes { 0 <= lane < width }
  claim is_chained(@next, @lanes)

// Following `next` visits each of a lane's shelves in turn.
spec fn is_chained(next: [u16], lanes: [Int]) -> Bool {
  next.size <= lanes.size and every number, after in next {
    (after == 0 or (max(number, width - 1) < after < lanes.size and lanes[after] == lanes[number]))
      and every later in number + 1..lanes.size {
        lanes[later] != lanes[number] or 0 < after <= later
      }
  }
}

// The lane's days of that sellout, on the shelves before this number.
spec fn Overflow.days_before(self, number: Int, lane: Int, sellout: u16) -> Int {
  require width <= number <= @lanes.size

  range_list(width, number)
    .sum(at => if @lanes[at] == lane { @shelves[at - width].days_of(sellout) } else { 0 })
}

spec fn Overflow.days_of(self, lane: Int, sellout: u16) -> Int {
  @days_before(@lanes.size, lane, sellout)
}

// `shelves` has each lane's first shelf, which is all that most need.
pub type Tally {
  ordinary: ExactDays = ExactDays {},
  market: ExactDays = ExactDays {},
  shelves: [Shelf; width] = [Shelf {}; width],
  overflow: Overflow = Overflow {},
}

spec fn Tally.days_of(self, lane: Int, sellout: u16) -> Int {
  require 0 <= lane < width

  @shelves[lane].days_of(sellout) + @overflow.days_of(lane, sellout)
}

// What the tally adds to the history of the agent in this lane.
pub spec fn Tally.figure(self, lane: Int, kind: DayKind, figure: Figure) -> Int {
  require 0 <= lane < width

  exact = if kind is :market { @market } else { @ordinary }
  match figure {
    :exact_days => exact.days[lane]
    :unsold_days => exact.unsold[lane]
    :exact_total => exact.total[lane]
    :exact_squares => exact.squares[lane]
    :sellouts_of(copies) => if 0 < copies <= cell.max_sold {
      @days_of(lane, cell.for_sellout(copies, kind))
    } else {
      0
    }
  }
}

pub fn Tally.new() -> Tally {
  claim every lane in 0..width {
    every kind: DayKind {
      every figure: Figure { result.figure(lane, kind, figure) == 0 }
    }
  }

  Tally {}
}

// Counts the sellout if it's on the shelf or there's room for it.
inline fn Shelf.count(edit self, sellout: u16) -> Bool {
  proved require cell.is_sellout(sellout)
  claim every other: u16 {
    @days_of(other) == (old self).days_of(other) + Int(result and other == sellout)
  }

  found = masks.bitmask_x32(k => (@cells[k] == sellout) | (@cells[k] == 0))
  if found == 0 { return false }
  at = found.trailing_zeros()
  @cells[at] = sellout
  @days[at] += 1
  prove every other: u16 {
    @days_of(other) == (old self).days_of(other) + Int(other == sellout)
  } by {
    one_more_day(old self, self, at, other)
  }

  true
}

// Returns the number of the lane's next shelf, which may be a new one.
inline fn Overflow.shelf_after(edit self, number: Int) -> Int {
  proved require 0 <= number < @lanes.size
  claim width <= result < @lanes.size and @lanes[result] == (old @lanes)[number]
  claim every lane in 0..width {
    every sellout: u16 { @days_of(lane, sellout) == (old self).days_of(lane, sellout) }
  }

  @next.grow_to(width, 0)
  if @next[number] == 0 {
    @next[number] = u16(@next.size)
    @next.push(0)
    @shelves.push(Shelf {})
    @lanes = proof_only(@lanes + [@lanes[number]])
  }

  @next[number]
}

inline fn Overflow.count(edit self, lane: Int, sellout: u16) {
  proved require 0 <= lane < width, cell.is_sellout(sellout)
  claim every any_lane in 0..width {
    every other: u16 {
      @days_of(any_lane, other)
        == (old self).days_of(any_lane, other) + Int(any_lane == lane and other == sellout)
    }
  }

  var number = lane
  loop {
    invariant 0 <= number < @lanes.size and @lanes[number] == lane
    invariant every any_lane in 0..width {
      every other: u16 {
        @days_of(any_lane, other) == (old self).days_of(any_lane, other)
      }
    }

    number = @shelf_after(number)
    spec was = self
    is_counted = @shelves[number - width].count(sellout)
    prove every any_lane in 0..width {
      every other: u16 {
        @days_of(any_lane, other)
          == was.days_of(any_lane, other)
            + Int(is_counted and any_lane == lane and other == sellout)
      }
    } by {
      one_shelf_changed(was, self, number, any_lane, other)
    }

    if is_counted { return }
  }
}

// The number of the lane's shelf after this one, or 0.
inline fn Overflow.after(self, number: Int) -> Int { @next.get(number) else 0 }

// A running sum has its days above this bit, and the copies that they sold below it.
const days_shift = 24

// The running sums of 16 lanes, for each kind of day. Those for `kind` are at `Int(kind)`.
type Sums {
  sales: [[u32; 16]; 2] = [[0; 16]; 2],
  squares: [[u32; 16]; 2] = [[0; 16]; 2],
  unsold: [[u32; 16]; 2] = [[0; 16]; 2],
}

inline fn Sums.add(edit self, cells: [u16]) {
  proved require cells.size == 16
  claim every kind: DayKind {
    every k in 0..16 {
      @sales[Int(kind)][k]
          == (old @sales)[Int(kind)][k]
            + (1 << days_shift) * cell.figure_of(cells[k], kind, :exact_days)
            + cell.figure_of(cells[k], kind, :exact_total)
        and @squares[Int(kind)][k]
          == (old @squares)[Int(kind)][k] + cell.figure_of(cells[k], kind, :exact_squares)
        and @unsold[Int(kind)][k]
          == (old @unsold)[Int(kind)][k] + cell.figure_of(cells[k], kind, :unsold_days)
    }
  }

  for k in 0..16 {
    invariant every kind: DayKind {
      every j in 0..16 {
        @sales[Int(kind)][j]
            == (old @sales)[Int(kind)][j]
              + (if j < k {
                (1 << days_shift) * cell.figure_of(cells[j], kind, :exact_days)
                  + cell.figure_of(cells[j], kind, :exact_total)
              } else {
                0
              })
          and @squares[Int(kind)][j]
            == (old @squares)[Int(kind)][j]
              + if j < k { cell.figure_of(cells[j], kind, :exact_squares) } else { 0 }
          and @unsold[Int(kind)][j]
            == (old @unsold)[Int(kind)][j]
              + if j < k { cell.figure_of(cells[j], kind, :unsold_days) } else { 0 }
      }
    }

    flags = u32(cells[k]) & (exact_bit | market_bit)
    sold = u32(cells[k]) >> sold_shift

    // A kind's number is also its `market_bit`. A loop over `DayKind.all` compiles to slower code.
    for kind in 0..2 {
      is_counted = flags == exact_bit + u32(kind)
      @sales[kind][k] += if is_counted { sold | 1 << days_shift } else { 0 }
      @squares[kind][k] += if is_counted { sold * sold } else { 0 }
      @unsold[kind][k] += if is_counted & (sold == 0) { 1 } else { 0 }
    }
  }
}

inline fn Tally.sums_of(self, pages: Pages, first: Size, quarter: Int) -> Sums {
  claim every kind: DayKind {
    every k in 0..16 {
      result.sales[Int(kind)][k] >> days_shift
          == pages.figure(first + quarter * 16 + k, kind, :exact_days)
        and result.sales[Int(kind)][k] % (1 << days_shift)
          == pages.figure(first + quarter * 16 + k, kind, :exact_total)
        and result.squares[Int(kind)][k]
          == pages.figure(first + quarter * 16 + k, kind, :exact_squares)
        and result.unsold[Int(kind)][k]
          == pages.figure(first + quarter * 16 + k, kind, :unsold_days)
    }
  }

  var sums = Sums {}
  for page in 0..pages.count {
    invariant every kind: DayKind {
      every k in 0..16 {
        sums.sales[Int(kind)][k]
            == (1 << days_shift) * pages.figure_before(
              page,
              first + quarter * 16 + k,
              kind,
              :exact_days,
            ) + pages.figure_before(page, first + quarter * 16 + k, kind, :exact_total)
          and 0
            <= pages.figure_before(page, first + quarter * 16 + k, kind, :exact_total)
            <= page << 14
          and sums.squares[Int(kind)][k]
            == pages.figure_before(page, first + quarter * 16 + k, kind, :exact_squares)
          and sums.unsold[Int(kind)][k]
            == pages.figure_before(page, first + quarter * 16 + k, kind, :unsold_days)
      }
    }

    cells = pages.cells[page * pages.stride + first + quarter * 16..][..16]

    // The shelves are needed next, and another core may have had them last.
    @shelves[quarter * 16 + page].cells.prefetch(0)
    @shelves[quarter * 16 + page].days.prefetch(0)
    sums.add(cells)
  }

  sums
}

// Adds the sums for this kind of day to the 16 lanes from `first`.
inline fn ExactDays.add(edit self, first: Int, sums: Sums, kind: DayKind) {
  proved require 0 <= first <= width - 16
  claim every lane in 0..width {
    if first <= lane < first + 16 {
      @days[lane] == (old @days)[lane] + (sums.sales[Int(kind)][lane - first] >> days_shift)
        and @total[lane]
          == (old @total)[lane] + sums.sales[Int(kind)][lane - first] % (1 << days_shift)
        and @squares[lane] == (old @squares)[lane] + sums.squares[Int(kind)][lane - first]
        and @unsold[lane] == (old @unsold)[lane] + sums.unsold[Int(kind)][lane - first]
    } else {
      @days[lane] == (old @days)[lane]
        and @total[lane] == (old @total)[lane]
        and @squares[lane] == (old @squares)[lane]
        and @unsold[lane] == (old @unsold)[lane]
    }
  }

  at = Int(kind)
  for k in 0..16 { @days[first + k] += u16(sums.sales[at][k] >> days_shift) }
  for k in 0..16 { @total[first + k] += sums.sales[at][k] % (1 << days_shift) }
  for k in 0..16 { @squares[first + k] += u64(sums.squares[at][k]) }
  for k in 0..16 { @unsold[first + k] += u16(sums.unsold[at][k]) }
}

// Whether the lanes before `end` have gained the pages' days with returns, and the others nothing.
spec fn has_gained(
  now: ExactDays,
  was: ExactDays,
  kind: DayKind,
  pages: Pages,
  first: Int,
  end: Int,
) -> Bool {
  every lane in 0..width {
    if lane < end {
      now.days[lane] == was.days[lane] + pages.figure(first + lane, kind, :exact_days)
        and now.total[lane] == was.total[lane] + pages.figure(first + lane, kind, :exact_total)
        and now.squares[lane]
          == was.squares[lane] + pages.figure(first + lane, kind, :exact_squares)
        and now.unsold[lane] == was.unsold[lane] + pages.figure(first + lane, kind, :unsold_days)
    } else {
      now.days[lane] == was.days[lane]
        and now.total[lane] == was.total[lane]
        and now.squares[lane] == was.squares[lane]
        and now.unsold[lane] == was.unsold[lane]
    }
  }
}

inline fn Tally.add_exact_days(edit self, pages: Pages, first: Size) {
  claim has_gained(@ordinary, old @ordinary, :ordinary, pages, first, width)
  claim has_gained(@market, old @market, :market, pages, first, width)
  claim identical(@shelves, old @shelves) and identical(@overflow, old @overflow)

  for quarter in 0..width / 16 {
    sums = @sums_of(pages, first, quarter)
    @ordinary.add(quarter * 16, sums, :ordinary)
    @market.add(quarter * 16, sums, :market)
  }
}

// Counts each lane's sellout on its first shelf. Returns a mask of the lanes that had no room.
inline fn shelve(edit shelves: [Shelf; width], cells: [u16]) -> u64 {
  proved require cells.size == width
  claim every lane in 0..width {
    if has_bit(result, lane) { cell.is_sellout(cells[lane]) }
  }

  claim every lane in 0..width {
    every sellout: u16 {
      shelves[lane].days_of(sellout)
        == (old shelves)[lane].days_of(sellout)
          + Int(cells[lane] == sellout and cell.is_sellout(sellout) and not has_bit(result, lane))
    }
  }

  var sellouts = masks.bitmask_x64(k => cell.is_sellout(cells[k])), unshelved = u64(0)
  while sellouts != 0 {
    invariant every k in 0..width {
      if has_bit(sellouts, k) or has_bit(unshelved, k) {
        cell.is_sellout(cells[k]) and has_bit(sellouts, k) != has_bit(unshelved, k)
      }
    }

    invariant every k in 0..width {
      every sellout: u16 {
        shelves[k].days_of(sellout)
          == (old shelves)[k].days_of(sellout) + Int(
            cells[k] == sellout
              and cell.is_sellout(sellout)
              and not has_bit(unshelved, k)
              and not has_bit(sellouts, k)
          )
      }
    }

    lane = masks.first_set_bit(sellouts)
    sellouts = masks.clear_first_set_bit(sellouts)
    if not shelves[lane].count(cells[lane]) { unshelved |= u64(1) << lane }
  }

  unshelved
}

inline fn Overflow.count_lanes(edit self, cells: [u16], lanes: u64) {
  proved require cells.size == width
  proved require every lane in 0..width {
    if has_bit(lanes, lane) { cell.is_sellout(cells[lane]) }
  }

  claim every lane in 0..width {
    every sellout: u16 {
      @days_of(lane, sellout)
        == (old self).days_of(lane, sellout) + Int(cells[lane] == sellout and has_bit(lanes, lane))
    }
  }

  var left = lanes
  while left != 0 {
    invariant every k in 0..width {
      if has_bit(left, k) { has_bit(lanes, k) }
    }

    invariant every k in 0..width {
      every sellout: u16 {
        @days_of(k, sellout)
          == (old self).days_of(k, sellout)
            + Int(cells[k] == sellout and has_bit(lanes, k) and not has_bit(left, k))
      }
    }

    lane = masks.first_set_bit(left)
    left = masks.clear_first_set_bit(left)
    @count(lane, cells[lane])
  }
}

// Counts the 64 cells from `first` on each page. Returns a mask for each page, of the lanes that
// had a row.
pub simd fn Tally.add(edit self, pages: Pages, first: Size) -> [u64; most_pages_at_once] {
  claim every lane in 0..width {
    every kind: DayKind {
      every figure: Figure {
        @figure(lane, kind, figure)
          == (old self).figure(lane, kind, figure) + pages.figure(first + lane, kind, figure)
      }
    }
  }

  claim every page in 0..pages.count {
    every lane in 0..width {
      has_bit(result[page], lane) == (pages.cell(page, first + lane) >= cell.first_filled)
    }
  }

  simd512.enable()
  @add_exact_days(pages, first)
  var filled = [u64(0); most_pages_at_once], unshelved = [u64(0); most_pages_at_once]
  for page in 0..pages.count {
    invariant every done in 0..page {
      every lane in 0..width {
        if has_bit(unshelved[done], lane) { cell.is_sellout(pages.cell(done, first + lane)) }
      }
    }

    invariant every lane in 0..width {
      every sellout: u16 {
        @shelves[lane].days_of(sellout) + put_off(pages, first, unshelved, page, lane, sellout)
          == (old @shelves)[lane].days_of(sellout)
            + pages.sellouts_before(page, first + lane, sellout)
      }
    }

    at = page * pages.stride + first
    cells = pages.cells[at..][..width]
    pages.cells.prefetch(at + width)
    pages.cells.prefetch(at + width + 32)
    filled[page] = masks.bitmask_x64(k => cells[k] >= cell.first_filled)
    unshelved[page] = shelve(edit @shelves, cells)
  }

  // These are rare, and the loop above is quicker without them.
  for page in 0..pages.count {
    invariant every lane in 0..width {
      every sellout: u16 {
        @overflow.days_of(lane, sellout)
          == (old @overflow).days_of(lane, sellout)
            + put_off(pages, first, unshelved, page, lane, sellout)
      }
    }

    cells = pages.cells[page * pages.stride + first..][..width]
    @overflow.count_lanes(cells, unshelved[page])
  }

  prove every lane in 0..width {
    every kind: DayKind {
      every figure: Figure {
        @figure(lane, kind, figure)
          == (old self).figure(lane, kind, figure) + pages.figure(first + lane, kind, figure)
      }
    }
  } by {
    if figure is :sellouts_of(copies) {
      sellouts_on_pages(pages, pages.count, first + lane, kind, copies)
    }
  }

  filled
}

inline fn Shelf.used(self) -> Int {
  claim 0 <= result <= shelf_size and every k in 0..shelf_size { (@cells[k] != 0) == (k < result) }

  mask = masks.bitmask_x32(k => @cells[k] != 0)
  proof counts_low_bits(mask)
  mask.count_ones()
}

// Returns the positions of the first `used` keys, smallest key first. Each one's place is the
// number that are below it.
inline fn order_of(keys: [u16; shelf_size], used: Int) -> [u8; shelf_size] {
  proved require 0 <= used <= shelf_size, are_apart(keys, used)
  claim has_each_once(result, used)

  var order = [u8(0); shelf_size]
  spec var places = List<Int>()
  for at in 0..used {
    invariant places.size == at
    invariant every done in 0..at {
      places[done] == place_of(keys, done)
        and 0 <= places[done] < used
        and order[places[done]] == done
    }

    below = masks.bitmask_x32(k => keys[k] < keys[at])
    proof counts_keys_below(keys, at, below)
    prove every other in 0..used { other == at or place_of(keys, other) != place_of(keys, at) } by {
      places_differ(keys, used, at, other)
    }

    proof places_differ(keys, used, at, at)
    order[below.count_ones()] = u8(at)
    spec places = places + [below.count_ones()]
  }

  proof fills_every_place(order, places)
  order
}

// The first `used` keys all differ, and the rest are above them.
spec fn are_apart(keys: [u16; shelf_size], used: Int) -> Bool {
  every j in 0..shelf_size {
    every i in 0..min(j, used) {
      if j < used { keys[i] != keys[j] } else { keys[i] < keys[j] }
    }
  }
}

spec fn has_each_once(order: [u8; shelf_size], used: Int) -> Bool {
  0 <= used <= shelf_size
    and (every j in 0..used {
      order[j] < used and every i in 0..j { order[i] != order[j] }
    })
    and every at in 0..used {
      any i in 0..used { order[i] == at }
    }
}

// What the shelf adds to a history.
spec fn Shelf.figure(self, kind: DayKind, figure: Figure) -> Int {
  if figure is :sellouts_of(copies) and 0 < copies <= cell.max_sold {
    @days_of(cell.for_sellout(copies, kind))
  } else {
    0
  }
}

// A history takes sellouts fastest in order.
simd fn Shelf.add_to(self, edit past: History) {
  claim every kind: DayKind {
    every figure: Figure {
      past.figure(kind, figure) == (old past).figure(kind, figure) + @figure(kind, figure)
    }
  }

  simd512.enable()
  var keys = [u16(0); shelf_size]
  for k in 0..shelf_size {
    invariant every done in 0..k { keys[done] == sort_key(@cells[done]) }

    keys[k] = sort_key(@cells[k])
  }

  used = @used()
  order = order_of(keys, used)
  for place, at in order[..used] {
    invariant every kind: DayKind {
      every figure: Figure {
        past.figure(kind, figure)
          == (old past).figure(kind, figure) + @figure_before(order, place, kind, figure)
      }
    }

    edit sales = past.on(cell.kind_of(@cells[at]))
    sales.add_sellouts(Int(@cells[at] >> sold_shift), @days[at])
  }

  prove every kind: DayKind {
    every figure: Figure {
      @figure_before(order, used, kind, figure) == @figure(kind, figure)
    }
  } by {
    any_order_will_do(self, order, used, kind, figure)
  }
}

// Ordinary days come before market days, and empty places last.
inline fn sort_key(sellout: u16) -> u16 {
  if sellout == 0 { u16.max_value() } else { sellout.rotate_right(1) }
}

pub fn Tally.sellout_sizes(self, lane: Int) -> Int {
  var sizes = @shelves[lane].used(), number = @overflow.after(lane)
  while number != 0 {
    sizes += @overflow.shelves[number - width].used()
    number = @overflow.after(number)
  }

  sizes
}

// What the lane's shelves before this number add to its history.
spec fn Overflow.figure_before(self, number: Int, lane: Int, kind: DayKind, figure: Figure) -> Int {
  require width <= number <= @lanes.size

  if figure is :sellouts_of(copies) and 0 < copies <= cell.max_sold {
    @days_before(number, lane, cell.for_sellout(copies, kind))
  } else {
    0
  }
}

fn Overflow.add_to(self, lane: Int, edit past: History) {
  proved require 0 <= lane < width
  claim every kind: DayKind {
    every figure: Figure {
      past.figure(kind, figure)
        == (old past).figure(kind, figure) + @figure_before(@lanes.size, lane, kind, figure)
    }
  }

  var number = @after(lane)
  prove every sellout: u16 { @days_before(@stop_at(number), lane, sellout) == 0 }

  while number != 0 {
    invariant number == 0 or (width <= number < @lanes.size and @lanes[number] == lane)
    invariant every kind: DayKind {
      every figure: Figure {
        past.figure(kind, figure)
          == (old past).figure(kind, figure) + @figure_before(@stop_at(number), lane, kind, figure)
      }
    }

    prove every sellout: u16 {
      @days_before(@stop_at(@after(number)), lane, sellout)
        == @days_before(number, lane, sellout) + @shelves[number - width].days_of(sellout)
    } by {
      skips_other_lanes(self, number, sellout)
    }

    @shelves[number - width].add_to(edit past)
    number = @after(number)
  }
}

// Adds one lane's days to its agent's history.
pub fn Tally.add_to(self, lane: Int, edit past: History) {
  require 0 <= lane < width
  claim every kind: DayKind {
    every figure: Figure {
      past.figure(kind, figure) == (old past).figure(kind, figure) + @figure(lane, kind, figure)
    }
  }

  @ordinary.add_to(lane, edit past.ordinary)
  @market.add_to(lane, edit past.market)
  @shelves[lane].add_to(edit past)
  @overflow.add_to(lane, edit past)
}

inline fn ExactDays.add_to(self, lane: Int, edit sales: Sales) {
  sales.add_exact_days(@days[lane], @unsold[lane], @total[lane], Int(@squares[lane]))
}
