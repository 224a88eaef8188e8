// Why a change to one cell changes one agent's answers, by one row.
part of batch

proof fn pages_are_apart(stride: Int, page: Int, agent: Int, other_page: Int, other: Int) {
  require 0 <= agent < stride, 0 <= other < stride
  claim if page < other_page { page * stride + agent < other_page * stride }
  claim if other_page < page { other_page * stride + stride <= page * stride }
}

proof fn fills_cell(place: u16, filled: u16) {
  require place < cell.first_filled, cell.is_row(filled)
  claim cell.kind_of(place | filled) == cell.kind_of(place) and place | filled >= cell.first_filled
  claim cell.readers_of(place | filled) == cell.readers_of(filled)
}

proof fn same_cells(was: Batch, now: Batch, end: Int, agent: Int, question: Question) {
  require end <= was.dates.size, was.dates.is_prefix_of(now.dates)
  require every page in 0..end { now.cell(page, agent) == was.cell(page, agent) }
  claim now.paged_answer(end, agent, question) == was.paged_answer(end, agent, question)

  if end > 0 { same_cells(was, now, end - 1, agent, question) }
}

proof fn one_page_changed(
  was: Batch,
  now: Batch,
  end: Int,
  page: Int,
  agent: Int,
  question: Question,
) {
  require 0 <= page < end <= was.dates.size, now.dates == was.dates
  require every other in 0..end {
    other == page or now.cell(other, agent) == was.cell(other, agent)
  }

  claim now.paged_answer(end, agent, question)
    == was.paged_answer(end, agent, question)
      + cell_answer(now.cell(page, agent), was.dates[page], question)
      - cell_answer(was.cell(page, agent), was.dates[page], question)

  if page < end - 1 { one_page_changed(was, now, end - 1, page, agent, question) }
}

proof fn one_row_each(run: [Row], first: Int, agent: Int, question: Question) {
  require every n, row in run { row.agent == first + n }
  claim run.sum(row => row.answer(agent, question))
    == if run.get(agent - first) is some(own) { own.answer(agent, question) } else { 0 }

  if run.size > 0 { one_row_each(run[..run.size - 1], first, agent, question) }
}
