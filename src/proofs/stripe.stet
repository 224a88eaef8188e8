// Small facts that a stripe's claims rest on.
part of stripe

proof fn figures_of_pages(
  batch: Batch,
  pages: Pages,
  end: Int,
  agent: Int,
  kind: DayKind,
  figure: Figure,
) {
  require end <= batch.dates.size,
    every page in 0..end { pages.cell(page, agent) == batch.cell(page, agent) }
  claim pages.figure_before(end, agent, kind, figure)
    == batch.paged_answer(end, agent, :figure(kind, figure))

  if end > 0 { figures_of_pages(batch, pages, end - 1, agent, kind, figure) }
}
