// Small facts that a stripe's claims rest on.
part of stripe

proof fn joins_bits(a: u64, b: u64, bit: Int) {
  require a & b == 0, 0 <= bit < 64
  claim Int(has_bit(a | b, bit)) == Int(has_bit(a, bit)) + Int(has_bit(b, bit))
}

proof fn figures_of_pages(
  rows: Batch,
  pages: Pages,
  end: Int,
  agent: Int,
  kind: DayKind,
  figure: Figure,
) {
  require end <= rows.dates.size,
    every page in 0..end { pages.cell(page, agent) == rows.cell(page, agent) }
  claim pages.figure_before(end, agent, kind, figure)
    == rows.paged_answer(end, agent, :figure(kind, figure))

  if end > 0 { figures_of_pages(rows, pages, end - 1, agent, kind, figure) }
}
