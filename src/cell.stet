// One agent's day in 16 bits, so that a vector can hold many days.
//
// From the top, a cell has the copies sold, a bit that's set if there were returns, and a bit
// that's set on a market day. Nobody sells out of 0 copies, so that stands for a day with no row.
import ./history { DayKind, Figure, Readers }

pub const market_bit = 1
pub const exact_bit = 2
pub const sold_shift = 2

pub const max_sold = 9999

// The least cell that has a row.
pub const first_filled = exact_bit

// A row that says nothing about the readers. It's above every sellout.
pub const unknown = (max_sold + 1) << sold_shift

// Returns the cell for an ordinary day, or none if there's no cell for so many copies.
pub fn cell_of(readers: Readers) -> u16? {
  claim if result is some(cell) { is_row(cell) and readers_of(cell) == readers }

  match readers {
    :exactly(sold) if sold <= max_sold => u16((sold << sold_shift) + exact_bit)
    :at_least(sold) if 0 < sold <= max_sold => u16(sold << sold_shift)
    :unknown => u16(unknown)
    else => none
  }
}

// The cell for a sellout of this many copies, on this kind of day.
pub spec fn for_sellout(copies: Int, kind: DayKind) -> u16 {
  require 0 < copies <= max_sold

  u16(4 * copies + Int(kind))
}

pub inline fn is_sellout(cell: u16) -> Bool {
  (cell & exact_bit == 0) & (cell >= first_filled) & (cell < unknown)
}

// A cell that has a row, and isn't yet marked as a market day's.
pub spec fn is_row(cell: u16) -> Bool { cell >= first_filled and cell & market_bit == 0 }

pub fn readers_of(cell: u16) -> Readers {
  claim if cell < first_filled or cell | market_bit == unknown | market_bit { result is :unknown }

  sold = Int(cell >> sold_shift)
  if cell & exact_bit != 0 { return :exactly(sold) }
  if is_sellout(cell) { :at_least(sold) } else { :unknown }
}

pub fn kind_of(cell: u16) -> DayKind {
  if cell & market_bit != 0 { :market } else { :ordinary }
}

// What the cell's day adds to a history.
pub spec fn figure_of(cell: u16, kind: DayKind, figure: Figure) -> Int {
  if kind_of(cell) == kind { figure.of_day(readers_of(cell)) } else { 0 }
}
