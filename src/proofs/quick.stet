// Why a core takes each line of its pieces once.
part of quick

// The steps from the first stripe to this one, going round.
spec fn steps_to(stripe: Int, first: Int, count: Int) -> Int {
  opaque

  claim count <= 0 or 0 <= result < count

  if count <= 0 { 0 } else { (stripe - first).floor_mod(count) }
}

proof fn goes_round(first: Int, step: Int, count: Int) {
  require first >= 0, 0 <= step < count
  claim every stripe in 0..count {
    (steps_to(stripe, first, count) == step) == (stripe == (first + step) % count)
  }
}

// Whether all that's noted of the line is true.
spec fn is_noted(line: [u8], decoded: Lines, number: Int) -> Bool {
  require 0 <= number < decoded.count

  date = lines.date_bytes(decoded.date_words(number))
  usual.is_line(line)
    and (line.size < id_start or (date[1..11] == line[..10] and date[11] == line[10]))
    and (decoded.cells[number] == 0
      or lines.is_cell_for(line, decoded.cells[number], decoded.id_sizes[number]))
}

// The text of the lines in this range.
spec fn span(text: [u8], decoded: Lines, from: Int, to: Int) -> [u8] {
  if from >= to { return [] }
  (start, end) = (Int(decoded.ends.get(from) else 0), Int(decoded.ends.get(to) else 0))
  if start <= end < text.size { text[start + 1..end + 1] } else { [] }
}

proof fn line_is_noted(text: [u8], decoded: Lines, number: Int) {
  require decoded.are_from(text), 0 <= number < decoded.count

  spec line = span(text, decoded, number, number + 1)
  claim decoded.is_from(text, number)
    and line == decoded.text_of(text, number)
    and is_noted(line, decoded, number)
}

proof fn spans_join(text: [u8], decoded: Lines, from: Int, middle: Int, to: Int) {
  require decoded.are_from(text), 0 <= from <= middle <= to <= decoded.count
  claim decoded.ends[from] <= decoded.ends[to]
  claim span(text, decoded, from, middle) + span(text, decoded, middle, to)
    == span(text, decoded, from, to)
}

proof fn fitting_line_says(
  batch: Batch,
  today: Today,
  text: [u8],
  decoded: Lines,
  number: Int,
  keys: Keys,
  agent: Int,
) {
  require is_for(today.words, batch.dates, today.page), identical(keys.network, batch.network)
  require decoded.are_from(text), decoded.fits(number, today.words, keys, agent)

  spec line = span(text, decoded, number, number + 1)
  spec row = batch.row_of(today.page, agent, decoded.cells[number])
  claim usual.line_says(line, batch.network, row)

  decoded.key_is_id(text, number, today.words, keys, agent)
}

// The lines from `first`, with these rows.
spec fn lines_for(text: [u8], decoded: Lines, first: Int, rows: [Row]) -> [Taken] {
  row = rows.last() else return []
  end = first + rows.size
  lines_for(text, decoded, first, rows[..rows.size - 1])
    + [Taken { line: span(text, decoded, end - 1, end), row }]
}

proof fn run_has_lines(network: Network, text: [u8], decoded: Lines, first: Int, rows: [Row]) {
  require decoded.are_from(text), 0 <= first, first + rows.size <= decoded.count
  require every n, row in rows {
    usual.line_says(span(text, decoded, first + n, first + n + 1), network, row)
  }

  spec taken = lines_for(text, decoded, first, rows)
  claim text_of(taken) == span(text, decoded, first, first + rows.size)
  claim are_true(taken, network) and rows_of(taken) == rows and left_over(taken).is_empty()

  if rows.size > 0 {
    run_has_lines(network, text, decoded, first, rows[..rows.size - 1])
    line_is_noted(text, decoded, first + rows.size - 1)
    spans_join(text, decoded, first, first + rows.size - 1, first + rows.size)
  }
}

proof fn run_is_taken(
  was: Reader,
  now: Reader,
  text: [u8],
  decoded: Lines,
  first: Int,
  rows: [Row],
) {
  require decoded.are_from(text), 0 <= first, first + rows.size <= decoded.count
  require every n, row in rows {
    usual.line_says(span(text, decoded, first + n, first + n + 1), now.network, row)
  }

  require now.has_gained(was, rows), now.odd_lines == was.odd_lines

  spec whole = span(text, decoded, first, first + rows.size)
  claim now.has_taken(was, whole, lines_for(text, decoded, first, rows))

  run_has_lines(now.network, text, decoded, first, rows)
}

proof fn nothing_is_taken(reader: Reader) { claim reader.has_taken(reader, [], []) }

proof fn takes_more(
  first: Reader,
  then: Reader,
  now: Reader,
  text: [u8],
  taken: [Taken],
  more_text: [u8],
  more: [Taken],
) {
  require then.has_taken(first, text, taken), now.has_taken(then, more_text, more)
  claim now.has_taken(first, text + more_text, taken + more)
    and identical(now.network, first.network)

  unfold then.has_taken(first, text, taken)
}
