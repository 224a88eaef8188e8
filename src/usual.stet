// What a line of the usual form, `date,agent,delivered,returned,arrived`, says. This is only for
// claims, and shares no code with either reader.
import ./history { Readers }

pub spec fn is_digits(cell: [u8]) -> Bool {
  every byte in cell { '0' <= byte <= '9' }
}

// The two rules about a day, in terms of its cells.
pub spec fn cells_say(delivered: [u8], returned: [u8], arrived: [u8], readers: Readers) -> Bool {
  // A day when the van never arrived says nothing, whatever its numbers are.
  if arrived == "no" { return readers is :unknown }
  if not (arrived == "" or arrived == "yes") or delivered.is_empty() { return false }

  (sent, unsold) = (value_of_digits(delivered, 10), value_of_digits(returned, 10))
  if unsold > sent { return false }
  if sent == 0 or returned.is_empty() { return readers is :unknown }

  // A sellout is a lower bound.
  if unsold == 0 { return readers is :at_least(sold) and sold == sent }
  readers is :exactly(sold) and sold == sent - unsold
}

// Whether this is a line's last three cells, with commas at `first` and `second`.
pub spec fn is_cut_at(end: [u8], first: Int, second: Int, readers: Readers) -> Bool {
  0 <= first < second < end.size
    and end[first] == ','
    and end[second] == ','
    and is_digits(end[..first])
    and is_digits(end[first + 1..second])
    and cells_say(end[..first], end[first + 1..second], end[second + 1..], readers)
}

pub spec fn end_says(end: [u8], readers: Readers) -> Bool {
  opaque

  any first in 0..end.size {
    any second in 0..end.size { is_cut_at(end, first, second, readers) }
  }
}

// The same, before a line's LF or CR LF.
pub spec fn rest_says(rest: [u8], readers: Readers) -> Bool {
  opaque

  (rest.ends_with("\n") and end_says(rest[..rest.size - 1], readers))
    or (rest.ends_with("\r\n") and end_says(rest[..rest.size - 2], readers))
}

pub spec fn is_line(line: [u8]) -> Bool {
  line.last() == '\n' and every at in 0..line.size - 1 { line[at] != '\n' }
}
