// Why a tally has the figures of the cells that it was given.
part of tally

pub proof fn sets_bit(mask: u64, bit: Int) {
  require 0 <= bit < 64
  claim every k in 0..64 {
    has_bit(mask | u64(1) << bit, k) == (has_bit(mask, k) or k == bit)
  }
}

proof fn one_more_day(was: Shelf, now: Shelf, at: Int, sellout: u16) {
  require 0 <= at < shelf_size
  require every k in 0..shelf_size {
    k == at or (now.cells[k] == was.cells[k] and now.days[k] == was.days[k])
  }

  require now.days[at] == was.days[at] + 1, was.cells[at] == 0 or was.cells[at] == now.cells[at]
  claim now.days_of(sellout) == was.days_of(sellout) + Int(sellout == now.cells[at])

  unfold now.days_of(sellout)
  unfold was.days_of(sellout)
  sum_differs_at(
    range_list(0, shelf_size),
    at,
    k => if was.cells[k] == sellout { Int(was.days[k]) } else { 0 },
    k => if now.cells[k] == sellout { Int(now.days[k]) } else { 0 },
  )
}

proof fn one_shelf_changed(was: Overflow, now: Overflow, number: Int, lane: Int, sellout: u16) {
  require now.lanes == was.lanes, width <= number < now.lanes.size
  require every at in 0..now.shelves.size {
    at == number - width or now.shelves[at] == was.shelves[at]
  }

  claim now.days_of(lane, sellout)
    == was.days_of(lane, sellout)
      + if now.lanes[number] == lane {
        now.shelves[number - width].days_of(sellout) - was.shelves[number - width].days_of(sellout)
      } else {
        0
      }

  sum_differs_at(
    range_list(width, now.lanes.size),
    number - width,
    at => if was.lanes[at] == lane { was.shelves[at - width].days_of(sellout) } else { 0 },
    at => if now.lanes[at] == lane { now.shelves[at - width].days_of(sellout) } else { 0 },
  )
}

proof fn exact_cell(one: u16, kind: DayKind) {
  spec sold = u32(one) >> sold_shift
  spec is_counted = u32(one) & (exact_bit | market_bit) == exact_bit + Int(kind)
  claim cell.figure_of(one, kind, :exact_days) == Int(is_counted)
  claim cell.figure_of(one, kind, :exact_total) == if is_counted { Int(sold) } else { 0 }
  claim cell.figure_of(one, kind, :exact_squares) == if is_counted { sold * sold } else { 0 }
  claim sold | 1 << days_shift == sold + (1 << days_shift)
}

// How many of the agent's cells before that page are this sellout.
spec fn Pages.sellouts_before(self, end: Int, agent: Int, sellout: u16) -> Int {
  if end <= 0 { return 0 }
  @sellouts_before(end - 1, agent, sellout)
    + Int(@cell(end - 1, agent) == sellout and cell.is_sellout(sellout))
}

// How many of those didn't fit on the lane's first shelf.
spec fn put_off(
  pages: Pages,
  first: Int,
  unshelved: [u64],
  end: Int,
  lane: Int,
  sellout: u16,
) -> Int {
  if end <= 0 or end > unshelved.size { return 0 }
  put_off(pages, first, unshelved, end - 1, lane, sellout)
    + Int(pages.cell(end - 1, first + lane) == sellout and has_bit(unshelved[end - 1], lane))
}

proof fn same_put_off(
  pages: Pages,
  first: Int,
  a: [u64],
  b: [u64],
  end: Int,
  lane: Int,
  sellout: u16,
) {
  require 0 <= end <= a.size, a.size == b.size, every page in 0..end { a[page] == b[page] }
  claim put_off(pages, first, a, end, lane, sellout) == put_off(pages, first, b, end, lane, sellout)

  if end > 0 { same_put_off(pages, first, a, b, end - 1, lane, sellout) }
}

proof fn sellout_cell(one: u16, kind: DayKind, copies: history.Copies) {
  claim cell.figure_of(one, kind, :sellouts_of(copies))
    == Int(one == 4 * copies + Int(kind) and 0 < copies <= cell.max_sold)
  claim if one == 4 * copies + Int(kind) and 0 < copies <= cell.max_sold { cell.is_sellout(one) }
}

proof fn sellouts_on_pages(
  pages: Pages,
  end: Int,
  agent: Int,
  kind: DayKind,
  copies: history.Copies,
) {
  claim pages.figure_before(end, agent, kind, :sellouts_of(copies))
    == if 0 < copies <= cell.max_sold {
      pages.sellouts_before(end, agent, u16(4 * copies + Int(kind)))
    } else {
      0
    }

  if end > 0 {
    sellouts_on_pages(pages, end - 1, agent, kind, copies)
    sellout_cell(pages.cell(end - 1, agent), kind, copies)
  }
}
