// The rows that one core has read, and not yet added to the tallies.
import time { Date }
import ./cell
import ./history { Readers }
import ./lines
import ./network { Network }
import ./pieces { GaveUp }
import ./tally { Pages }

// The agents whose tallies share a lock.
pub const stripe_size = 512

// A row that isn't on a page.
pub data Stray { agent: Int, date: Date, readers: Readers, is_market: Bool }

// There's a page for each of `dates`, with a cell for each agent. Books in date order fill them.
// Other rows are strays, and have a list for each stripe.
pub type Batch {
  pub readonly dates: List<Date> = [],
  pub readonly strays: List<List<Stray>>,
  cells: List<u16>,
  stride: Size,
  rows: Int = 0,
}

pub fn stripes_for(network: Network) -> Int { network.agents.size.ceil_div(stripe_size) }

pub fn Batch.new(network: Network) -> Batch {
  stride = (network.agents.size + lines.lanes).round_up(tally.width)

  // Room that's never used costs nothing, and the allocator gives a block of 2 MB back to the
  // system when it's dropped. It would keep a smaller one, which the later steps can't use.
  var cells = List<u16>()
  cells.reserve_exact(max(tally.most_pages_at_once * stride, 1 << 20))
  Batch { strays: List.filled(stripes_for(network), List<Stray>()), cells, stride }
}

pub fn Batch.pages(self) -> Pages { Pages { cells: @cells, count: @dates.size, stride: @stride } }

pub fn Batch.clear(edit self) {
  @dates.clear()
  for edit strays in @strays { strays.clear() }
  @rows = 0
}

// Tallying takes as long for an empty page as for a full one. So if the dates are mixed, a batch
// goes on until it has enough rows to pay for that.
pub fn Batch.is_worth_adding(self) -> Bool { @rows >= @stride }

// Returns the date's page, which may be a new one, or none if they're all taken.
pub fn Batch.page_for(edit self, date: Date, network: Network) -> Int? {
  if @dates.find_last(date) is some(page) { return page }
  page = @dates.size
  if page == tally.most_pages_at_once { return none }
  @dates.push(date)
  @cells.grow_to(@dates.size * @stride, 0)
  network.mark_market_days(date, edit @cells.chunk(page, @stride)[..network.agents.size])
  page
}

pub inline fn Batch.add_cell(edit self, page: Int, agent: Int, filled: u16) {
  @rows += 1
  edit place = @cells[page * @stride + agent]
  if place >= cell.first_filled { fail GaveUp {} }
  place |= filled
}

pub fn Batch.add_stray(edit self, agent: Int, date: Date, readers: Readers, network: Network) {
  @rows += 1
  is_market = network.kind_of_day(agent, date) is :market
  @strays[agent / stripe_size].push(Stray { agent, date, readers, is_market })
}

// Lets `fill` put rows on a page, and returns the number that it gives for them.
pub inline fn Batch.fill_page(edit self, page: Int, fill: fn(edit [u16]) -> Int) -> Int {
  rows = fill(edit @cells.chunk(page, @stride))
  @rows += rows
  rows
}
