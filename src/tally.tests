import random
import ./history { Copies, Readers }

fn history_in(tally: Tally, lane: Int) -> History {
  var past = History()
  tally.add_to(lane, edit past)
  past
}

fn any_readers(edit rng: random.Rng, sizes: Int) -> Readers {
  sold: Copies = cell.max_sold - 10 * rng.below(sizes)
  match rng.below(8) {
    0 => :unknown
    1 => :exactly(0)
    2 | 3 => :exactly(sold)
    else => :at_least(sold)
  }
}

test "a tally has the histories that adding each day gives" (seed: u32) {
  var rng = random.new(seed), tally = Tally(), expected = List.filled(width, History())
  for _ in 0..rng.between(1, 5) {
    count = rng.between(0, most_pages_at_once)
    var cells = List.filled(count * 2 * width, u16(0)), filled = [u64(0); most_pages_at_once]
    for page in 0..count {
      for lane in 0..width {
        is_market = rng.chance(0.3)
        cells[(2 * page + 1) * width + lane] = if is_market { market_bit } else { 0 }
        if rng.chance(0.1) { continue }
        readers = any_readers(edit rng, 1 + 4 * lane)
        cells[(2 * page + 1) * width + lane] |= cell.cell_of(readers) else panic("it fits")
        filled[page] |= u64(1) << lane
        expected[lane].on(if is_market { :market } else { :ordinary }).add(readers)
      }
    }

    expect tally.add(Pages { cells, count, stride: 2 * width }, width) == filled
  }

  for lane in 0..width { expect history_in(tally, lane) == expected[lane] }
}

test "the largest sales don't wrap a sum" {
  largest = cell.cell_of(:exactly(cell.max_sold)) else panic("it fits")
  cells = List.filled(width, largest)
  var tally = Tally()
  _ = tally.add(Pages { cells, count: most_pages_at_once, stride: 0 }, 0)
  sales = history_in(tally, 0).ordinary
  expect sales.exact_total == most_pages_at_once * cell.max_sold
  expect sales.exact_squares == most_pages_at_once * cell.max_sold * cell.max_sold
}

test "an agent can fill many shelves" {
  var tally = Tally(), expected = History()
  for day in 0..200 {
    readers: Readers = :at_least(1 + day % 97)
    cells = List.filled(width, cell.cell_of(readers) else panic("it fits"))
    _ = tally.add(Pages { cells, count: 1, stride: width }, 0)
    expected.ordinary.add(readers)
  }

  expect history_in(tally, each(0, 63)) == expected
}
