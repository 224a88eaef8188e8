test "a cell keeps what its day says, on either kind of day" {
  sold = each(1, 2, 120, max_sold)
  readers: Readers = each(:exactly(0), :exactly(sold), :at_least(sold), :unknown)
  cell = cell_of(readers) else panic("it fits")
  expect cell >= first_filled and readers_of(cell | each(0, market_bit)) == readers
}

test "a larger sale has no cell" {
  expect cell_of(:exactly(max_sold + 1)) is none and cell_of(:at_least(max_sold + 1)) is none
}
