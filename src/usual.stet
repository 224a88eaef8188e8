// What a line of the usual form, `date,agent,delivered,returned,arrived`, says. This is only for
// claims, and shares no code with either reader.
import time
import ./history { DayKind, Figure, Readers }
import ./network { Network }
import ./row { Row }

pub spec fn is_digits(cell: [u8]) -> Bool {
  every byte in cell { '0' <= byte <= '9' }
}

// The two rules about a day, in terms of its cells.
pub spec fn cells_say(delivered: [u8], returned: [u8], arrived: [u8], readers: Readers) -> Bool {
  // A day when the van never arrived says nothing, whatever its numbers are.
  if arrived == "no" { return readers is :unknown }
  if not (arrived == "" or arrived == "yes") or delivered.is_empty() { return false }

  (sent, unsold) = (value_of_digits(delivered, 10), value_of_digits(returned, 10))
  if unsold > sent { return false }
  if sent == 0 or returned.is_empty() { return readers is :unknown }

  // A sellout is a lower bound.
  if unsold == 0 { return readers is :at_least(sold) and sold == sent }
  readers is :exactly(sold) and sold == sent - unsold
}

// Whether this is a line's last three cells, with commas at `first` and `second`.
pub spec fn is_cut_at(end: [u8], first: Int, second: Int, readers: Readers) -> Bool {
  0 <= first < second < end.size
    and end[first] == ','
    and end[second] == ','
    and is_digits(end[..first])
    and is_digits(end[first + 1..second])
    and cells_say(end[..first], end[first + 1..second], end[second + 1..], readers)
}

pub spec fn end_says(end: [u8], readers: Readers) -> Bool {
  opaque

  any first in 0..end.size {
    any second in 0..end.size { is_cut_at(end, first, second, readers) }
  }
}

// The same, before a line's LF or CR LF.
pub spec fn rest_says(rest: [u8], readers: Readers) -> Bool {
  opaque

  (rest.ends_with("\n") and end_says(rest[..rest.size - 1], readers))
    or (rest.ends_with("\r\n") and end_says(rest[..rest.size - 2], readers))
}

pub spec fn is_line(line: [u8]) -> Bool {
  line.last() == '\n' and every at in 0..line.size - 1 { line[at] != '\n' }
}

// Whether the line, with its ending, has this row's date and its agent's id, and then says that.
pub spec fn line_says(line: [u8], network: Network, row: Row) -> Bool {
  opaque

  id = network.ids.labels.label(row.agent)
  id_end = 11 + id.size
  0 <= row.agent < network.agents.size
    and id_end < line.size
    and time.parsed_date(line[..10]) == row.date
    and line[10] == ','
    and line[11..id_end] == id
    and line[id_end] == ','
    and rest_says(line[id_end + 1..], row.readers)
    and row.kind == network.day_kind(row.agent, row.date)
}

// A day when the van never arrived adds nothing to any figure of any agent.
pub proof fn a_missed_van_does_not_count(
  line: [u8],
  network: Network,
  row: Row,
  agent: Int,
  kind: DayKind,
  figure: Figure,
) {
  require line_says(line, network, row), line.ends_with(",no\n") or line.ends_with(",no\r\n")
  claim row.answer(agent, :figure(kind, figure)) == 0

  rest = line[12 + network.ids.labels.label(row.agent).size..]
  if end_says(rest[..rest.size - 1], row.readers) { last_bytes(rest[..rest.size - 1], row.readers) }
}

// A day with no returns is never taken for one on which just that many readers came.
pub proof fn a_sellout_is_not_exact(line: [u8], network: Network, row: Row) {
  require line_says(line, network, row)
  require line.ends_with(",0,\n")
    or line.ends_with(",0,\r\n")
    or line.ends_with(",0,yes\n")
    or line.ends_with(",0,yes\r\n")
  claim row.readers is not :exactly(_)

  unfold line_says(line, network, row)
  rest = line[12 + network.ids.labels.label(row.agent).size..]
  if end_says(rest[..rest.size - 1], row.readers) { last_bytes(rest[..rest.size - 1], row.readers) }
}

// What the last bytes of a line's cells show, by themselves.
proof fn last_bytes(end: [u8], readers: Readers) {
  require end_says(end, readers)

  spec n = end.size
  claim n >= 3 and end[n - 1] != '\r'
  claim if end[n - 1] == 'o' { readers is :unknown }
  claim if readers is :exactly(_) {
    n >= 4 and not (end[n - 3] == ',' and end[n - 2] == '0' and end[n - 1] == ',')
  }

  claim if readers is :exactly(_) and end[n - 1] == 's' {
    n >= 7 and not (end[n - 6] == ',' and end[n - 5] == '0')
  }
}
