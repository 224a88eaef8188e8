// Why a tally has the figures of the cells that it was given.
part of tally

pub proof fn sets_bit(mask: u64, bit: Int) {
  require 0 <= bit < 64
  claim every k in 0..64 {
    has_bit(mask | u64(1) << bit, k) == (has_bit(mask, k) or k == bit)
  }
}

proof fn one_more_day(was: Shelf, now: Shelf, at: Int, sellout: u16) {
  require 0 <= at < shelf_size
  require every k in 0..shelf_size {
    k == at or (now.cells[k] == was.cells[k] and now.days[k] == was.days[k])
  }

  require now.days[at] == was.days[at] + 1, was.cells[at] == 0 or was.cells[at] == now.cells[at]
  claim now.days_of(sellout) == was.days_of(sellout) + Int(sellout == now.cells[at])

  sum_differs_at(
    range_list(0, shelf_size),
    at,
    k => if was.cells[k] == sellout { Int(was.days[k]) } else { 0 },
    k => if now.cells[k] == sellout { Int(now.days[k]) } else { 0 },
  )
}

proof fn one_shelf_changed(was: Overflow, now: Overflow, number: Int, lane: Int, sellout: u16) {
  require now.lanes == was.lanes, width <= number < now.lanes.size
  require every at in 0..now.shelves.size {
    at == number - width or now.shelves[at] == was.shelves[at]
  }

  claim now.days_of(lane, sellout)
    == was.days_of(lane, sellout)
      + if now.lanes[number] == lane {
        now.shelves[number - width].days_of(sellout) - was.shelves[number - width].days_of(sellout)
      } else {
        0
      }

  sum_differs_at(
    range_list(width, now.lanes.size),
    number - width,
    at => if was.lanes[at] == lane { was.shelves[at - width].days_of(sellout) } else { 0 },
    at => if now.lanes[at] == lane { now.shelves[at - width].days_of(sellout) } else { 0 },
  )
}

// How many of the agent's cells before that page are this sellout.
spec fn Pages.sellouts_before(self, end: Int, agent: Int, sellout: u16) -> Int {
  if end <= 0 { return 0 }
  @sellouts_before(end - 1, agent, sellout)
    + Int(@cell(end - 1, agent) == sellout and cell.is_sellout(sellout))
}

// How many of those didn't fit on the lane's first shelf.
spec fn put_off(
  pages: Pages,
  first: Int,
  unshelved: [u64],
  end: Int,
  lane: Int,
  sellout: u16,
) -> Int {
  if end <= 0 or end > unshelved.size { return 0 }
  put_off(pages, first, unshelved, end - 1, lane, sellout)
    + Int(pages.cell(end - 1, first + lane) == sellout and has_bit(unshelved[end - 1], lane))
}

proof fn sellouts_on_pages(
  pages: Pages,
  end: Int,
  agent: Int,
  kind: DayKind,
  copies: history.Copies,
) {
  claim pages.figure_before(end, agent, kind, :sellouts_of(copies))
    == if 0 < copies <= cell.max_sold {
      pages.sellouts_before(end, agent, cell.for_sellout(copies, kind))
    } else {
      0
    }

  if end > 0 { sellouts_on_pages(pages, end - 1, agent, kind, copies) }
}

proof fn counts_bits(mask: u32) {
  claim mask.count_ones() == range_list(0, 32).count(k => has_bit(mask, k))
}

proof fn counts_low_bits(mask: u32) {
  require every k in 1..32 {
    if has_bit(mask, k) { has_bit(mask, k - 1) }
  }

  claim mask.count_ones() <= 32
    and every k in 0..32 { has_bit(mask, k) == (k < mask.count_ones()) } by bits
}

spec fn place_of(keys: [u16; shelf_size], at: Int) -> Int {
  opaque

  require 0 <= at < shelf_size

  range_list(0, shelf_size).count(k => keys[k] < keys[at])
}

proof fn counts_keys_below(keys: [u16; shelf_size], at: Int, below: u32) {
  require 0 <= at < shelf_size,
    every k in 0..shelf_size { has_bit(below, k) == (keys[k] < keys[at]) }
  claim below.count_ones() == place_of(keys, at)

  counts_bits(below)
  count_same(range_list(0, 32), k => has_bit(below, k), k => keys[k] < keys[at])
}

proof fn fewer_below(keys: [u16; shelf_size], low: u16, high: u16, end: Int) {
  require low < high, 0 <= end <= shelf_size
  claim range_list(0, end).count(k => keys[k] < low) + Int(any k in 0..end { keys[k] == low })
    <= range_list(0, end).count(k => keys[k] < high)

  if end > 0 { fewer_below(keys, low, high, end - 1) }
}

proof fn below_used(keys: [u16; shelf_size], used: Int, at: Int, end: Int) {
  require 0 <= at < used <= shelf_size, 0 <= end <= shelf_size, are_apart(keys, used)
  claim range_list(0, end).count(k => keys[k] < keys[at]) <= min(end, used) - Int(at < end)

  if end > 0 { below_used(keys, used, at, end - 1) }
}

proof fn places_differ(keys: [u16; shelf_size], used: Int, a: Int, b: Int) {
  require used <= shelf_size, are_apart(keys, used), 0 <= a < used, 0 <= b < used
  claim 0 <= place_of(keys, a) < used and (a == b or place_of(keys, a) != place_of(keys, b))

  below_used(keys, used, a, shelf_size)
  if keys[a] < keys[b] { fewer_below(keys, keys[a], keys[b], shelf_size) }
  if keys[b] < keys[a] { fewer_below(keys, keys[b], keys[a], shelf_size) }
}

proof fn fills_every_place(order: [u8; shelf_size], places: [Int]) {
  require places.size <= shelf_size
  require every at, place in places { 0 <= place < places.size and order[place] == at }
  claim has_each_once(order, places.size)

  pigeonhole_in_range(places, place => place, 0, places.size)
}

// What the shelf's places add to a history, as far as `end` in this order.
spec fn Shelf.figure_before(
  self,
  order: [u8; shelf_size],
  end: Int,
  kind: DayKind,
  figure: Figure,
) -> Int {
  if end <= 0 or end > shelf_size { return 0 }
  at = order[end - 1]
  @figure_before(order, end - 1, kind, figure)
    + if at < shelf_size
        and cell.kind_of(@cells[at]) == kind
        and figure == :sellouts_of(Int(@cells[at] >> sold_shift)) {
          Int(@days[at])
        } else {
          0
        }
}

proof fn days_in_one_place(shelf: Shelf, sellout: u16, end: Int) {
  require sellout != 0, 0 <= end <= shelf_size

  spec days =
    range_list(0, end).sum(k => if shelf.cells[k] == sellout { Int(shelf.days[k]) } else { 0 })
  claim every k in 0..end {
    if shelf.cells[k] == sellout { days == shelf.days[k] }
  }

  claim if every k in 0..end { shelf.cells[k] != sellout } { days == 0 }

  if end > 0 { days_in_one_place(shelf, sellout, end - 1) }
}

proof fn found_so_far(
  shelf: Shelf,
  order: [u8; shelf_size],
  used: Int,
  end: Int,
  kind: DayKind,
  figure: Figure,
) {
  require has_each_once(order, used), 0 <= end <= used
  require every k in 0..shelf_size { (shelf.cells[k] != 0) == (k < used) }

  spec sellout = if figure is :sellouts_of(copies) and 0 < copies <= cell.max_sold {
    cell.for_sellout(copies, kind)
  } else {
    0
  }

  spec days = shelf.figure_before(order, end, kind, figure)
  claim every i in 0..end {
    if shelf.cells[order[i]] == sellout { days == shelf.days[order[i]] }
  }

  claim if every i in 0..end { shelf.cells[order[i]] != sellout } { days == 0 }

  if end > 0 { found_so_far(shelf, order, used, end - 1, kind, figure) }
}

proof fn any_order_will_do(
  shelf: Shelf,
  order: [u8; shelf_size],
  used: Int,
  kind: DayKind,
  figure: Figure,
) {
  require has_each_once(order, used),
    every k in 0..shelf_size { (shelf.cells[k] != 0) == (k < used) }
  claim shelf.figure_before(order, used, kind, figure) == shelf.figure(kind, figure)

  found_so_far(shelf, order, used, used, kind, figure)
  if figure is :sellouts_of(copies) and 0 < copies <= cell.max_sold {
    sellout = cell.for_sellout(copies, kind)
    days_in_one_place(shelf, sellout, shelf_size)
  }
}

// Where a walk along a lane's shelves has got to, if this one is next.
spec fn Overflow.stop_at(self, number: Int) -> Int {
  if number == 0 { @lanes.size } else { number }
}

proof fn skips_other_lanes(more: Overflow, number: Int, sellout: u16) {
  require 0 <= number < more.lanes.size

  spec lane = more.lanes[number]
  claim more.days_before(more.stop_at(more.after(number)), lane, sellout)
    == if number < width {
      0
    } else {
      more.days_before(number, lane, sellout) + more.shelves[number - width].days_of(sellout)
    }

  none_between(more, max(number + 1, width), more.stop_at(more.after(number)), lane, sellout)
}

proof fn none_between(more: Overflow, from: Int, to: Int, lane: Int, sellout: u16) {
  require width <= from <= to <= more.lanes.size, every at in from..to { more.lanes[at] != lane }
  claim more.days_before(to, lane, sellout) == more.days_before(from, lane, sellout)

  if from < to { none_between(more, from, to - 1, lane, sellout) }
}
