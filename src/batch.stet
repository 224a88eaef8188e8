// The rows that one core has read, and not yet added to the tallies.
// The top of quick.stet says where this fits in.
part proofs/batch

import time { Date }
import ./cell
import ./history { Readers }
import ./lines { DateWords, Keys, Lines }
import ./network { Network }
import ./pieces { GaveUp }
import ./row { Question, Row }
import ./tally { Pages }

// The agents whose tallies share a lock.
pub const stripe_size = 512

// There's a page for each of `dates`, with a cell for each agent. Books in date order fill them.
// Other rows are strays, and have a list for each stripe.
pub type Batch {
  pub readonly dates: List<Date> = [],
  pub readonly strays: List<List<Row>>,
  cells: List<u16>,
  stride: Size,
  row_count: Int = 0,
  pub readonly network: ProofOnly<Network>,
}
  claim @dates.size <= tally.most_pages_at_once and @dates.size * @stride <= @cells.size
  claim @network.agents.size + lines.lanes <= @stride
  claim every number, strays in @strays {
    every stray in strays { stray.agent >= 0 and stray.agent / stripe_size == number }
  }
  // A page knows whose market day it is.
  claim every page, date in @dates {
    every agent in 0..@network.agents.size {
      cell.kind_of(cell_at(@cells, @stride, page, agent)) == @network.day_kind(agent, date)
    }
  }

spec fn cell_at(cells: [u16], stride: Int, page: Int, agent: Int) -> u16 {
  cells.get(page * stride + agent) else 0
}

pub spec fn Batch.cell(self, page: Int, agent: Int) -> u16 { cell_at(@cells, @stride, page, agent) }

// What a cell on a page for this date adds to its agent's answer.
pub spec fn cell_answer(one: u16, date: Date, question: Question) -> Int {
  match question {
    :figure(kind, figure) => cell.figure_of(one, kind, figure)
    :rows_on(day) => Int(one >= cell.first_filled and day == date.day_number())
  }
}

// What the pages before `end` add to an agent's answer.
pub spec fn Batch.paged_answer(self, end: Int, agent: Int, question: Question) -> Int {
  if end <= 0 or end > @dates.size { return 0 }
  @paged_answer(end - 1, agent, question)
    + cell_answer(@cell(end - 1, agent), @dates[end - 1], question)
}

pub spec fn Batch.stray_answer(self, agent: Int, question: Question) -> Int {
  strays = @strays.get(agent / stripe_size) else return 0
  strays.sum(stray => stray.answer(agent, question))
}

pub spec fn Batch.answer(self, agent: Int, question: Question) -> Int {
  @paged_answer(@dates.size, agent, question) + @stray_answer(agent, question)
}

pub spec fn Batch.is_empty(self) -> Bool {
  every agent in 0..@network.agents.size {
    every question: Question { @answer(agent, question) == 0 }
  }
}

// Whether this is the batch that there was, and these rows.
pub spec fn Batch.has_gained(self, was: Batch, rows: [Row]) -> Bool {
  identical(@network, was.network) and every agent in 0..@network.agents.size {
    every question: Question {
      @answer(agent, question)
        == was.answer(agent, question) + rows.sum(row => row.answer(agent, question))
    }
  }
}

// The row that a filled cell stands for on this page.
pub spec fn Batch.row_of(self, page: Int, agent: Int, filled: u16) -> Row {
  require 0 <= page < @dates.size

  date = @dates[page]
  Row { agent, date, kind: @network.day_kind(agent, date), readers: cell.readers_of(filled) }
}

pub fn stripes_for(network: Network) -> Int { network.agents.size.ceil_div(stripe_size) }

pub fn Batch.new(network: Network) -> Batch {
  claim identical(result.network, network) and result.is_empty()

  stride = (network.agents.size + lines.lanes).round_up(tally.width)

  // Room that's never used costs nothing, and the allocator gives a block of 2 MB back to the
  // system when it's dropped. It would keep a smaller one, which the later steps can't use.
  var cells = List<u16>()
  cells.reserve_exact(max(tally.most_pages_at_once * stride, 1 << 20))
  Batch {
    strays: List.filled(stripes_for(network), List<Row>()),
    cells,
    stride,
    network: proof_only(network),
  }
}

pub fn Batch.pages(self) -> Pages {
  claim result.count == @dates.size
  claim every page in 0..@dates.size {
    every agent: Int { result.cell(page, agent) == @cell(page, agent) }
  }

  Pages { cells: @cells, count: @dates.size, stride: @stride }
}

pub fn Batch.clear(edit self) {
  claim identical(@network, old @network) and @is_empty()

  @dates.clear()
  for edit strays in @strays { strays.clear() }
  @row_count = 0
}

// Tallying takes as long for an empty page as for a full one. So if the dates are mixed, a batch
// goes on until it has enough rows to pay for that.
pub fn Batch.is_worth_adding(self) -> Bool { @row_count >= @stride }

// Returns the date's page, which may be a new one, or none if they're all taken.
pub fn Batch.page_for(edit self, date: Date, network: Network) -> Int? {
  proved require identical(network, @network)
  claim @has_gained(old self, []) and (old @dates).is_prefix_of(@dates)
  claim if result is some(page) { @dates.get(page) == date }

  if @dates.find_last(date) is some(page) { return page }
  page = @dates.size
  if page == tally.most_pages_at_once { return none }
  @dates.push(date)
  @cells.grow_to(@dates.size * @stride, 0)
  network.mark_market_days(date, edit @cells.chunk(page, @stride)[..network.agents.size])

  prove every agent in 0..network.agents.size {
    every question: Question {
      @answer(agent, question) == (old self).answer(agent, question)
    }
  } by {
    same_cells(old self, self, page, agent, question)
  }

  page
}

// Gives up if the agent already has a row on the page.
pub inline fn Batch.add_cell(edit self, page: Int, agent: Int, filled: u16) {
  proved require 0 <= page < @dates.size, 0 <= agent < @network.agents.size, cell.is_row(filled)
  claim if succeeds {
    @has_gained(old self, [(old self).row_of(page, agent, filled)])
  }

  claim @dates == old @dates and identical(@network, old @network)

  @row_count += 1
  edit place = @cells[page * @stride + agent]
  if place >= cell.first_filled { fail GaveUp {} }
  proof fills_cell(place, filled)
  place |= filled

  prove every other in 0..@network.agents.size {
    every question: Question {
      @answer(other, question)
        == (old self).answer(other, question)
          + (old self).row_of(page, agent, filled).answer(other, question)
    }
  } by {
    one_page_changed(old self, self, @dates.size, page, other, question)
  }
}

pub fn Batch.add_stray(edit self, agent: Int, date: Date, readers: Readers, network: Network) {
  proved require identical(network, @network), 0 <= agent
  claim @has_gained(old self, [Row { agent, date, kind: network.day_kind(agent, date), readers }])
  claim @dates == old @dates

  @row_count += 1
  kind = network.kind_of_day(agent, date)
  @strays[agent / stripe_size].push(Row { agent, date, kind, readers })
}

// The rows that `count` lines from `line` stand for, if they're for one agent after another.
pub spec fn Batch.run_of(
  self,
  page: Int,
  agent: Int,
  decoded: Lines,
  line: Int,
  count: Int,
) -> [Row] {
  require count >= 0
  require 0 <= page < @dates.size,
    0 <= line,
    line + count <= decoded.cells.size,
    0 <= agent,
    agent + count <= 1 << 56

  range_list(0, count).map(n => @row_of(page, agent + n, decoded.cells[line + n]))
}

// Puts lines on the page as `Lines.place` does, and returns how many.
pub inline fn Batch.add_run(
  edit self,
  page: Int,
  agent: Size,
  decoded: Lines,
  line: Size,
  date: DateWords,
  keys: Keys,
) -> Int {
  proved require 0 <= page < @dates.size, line <= decoded.count
  proved require every n in 0..decoded.count {
    decoded.cells[n] == 0 or cell.is_row(decoded.cells[n])
  }

  claim 0 <= result <= decoded.count - line and agent + result <= 1 << 56
  claim every n in 0..result { decoded.fits(line + n, date, keys, agent + n) }
  claim @has_gained(old self, (old self).run_of(page, agent, decoded, line, result))
  claim @dates == old @dates

  count = decoded.place(line, date, keys, agent, edit @cells.chunk(page, @stride))
  @row_count += count
  prove count == 0 or decoded.fits(line + count - 1, date, keys, agent + count - 1)
  prove every other in agent..min(agent + count, @network.agents.size) {
    (old self).cell(page, other) < cell.first_filled
      and cell.is_row(decoded.cells[line + other - agent])
      and cell_at(@cells, @stride, page, other)
        == (old self).cell(page, other) | decoded.cells[line + other - agent]
      and cell.kind_of(cell_at(@cells, @stride, page, other))
        == cell.kind_of((old self).cell(page, other))
  } by {
    prove decoded.fits(line + (other - agent), date, keys, agent + (other - agent))
    fills_cell((old self).cell(page, other), decoded.cells[line + other - agent])
  }

  prove every other_page in 0..@dates.size {
    every other in 0..@network.agents.size {
      (other_page == page and agent <= other < agent + count)
        or cell_at(@cells, @stride, other_page, other) == (old self).cell(other_page, other)
    }
  } by {
    pages_are_apart(@stride, other_page, other, page, 0)
  }

  spec run = (old self).run_of(page, agent, decoded, line, count)
  prove every other in 0..@network.agents.size {
    every question: Question {
      @answer(other, question)
        == (old self).answer(other, question) + run.sum(row => row.answer(other, question))
    }
  } by {
    one_page_changed(old self, self, @dates.size, page, other, question)
    one_row_each(run, agent, other, question)
    if agent <= other < agent + count {
      fills_cell((old self).cell(page, other), decoded.cells[line + other - agent])
    }
  }

  count
}
