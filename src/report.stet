// What the commands print.
import csv
import parallel
import printf
import time { Date }
import unicode
import ./allocation { PrintRun }
import ./demand { Demand, Record }
import ./network { Network }
import ./packing { Load, Stop }

// Passes on the texts in order. They're made on all cores, but only a few are held at a time.
fn add_each<E>(count: Size, text_of: pure fn(Int) -> Text, add: fn([u8]) fails E) {
  at_once = 64
  for first in 0..count by at_once {
    for text in parallel.filled_by(min(at_once, count - first), at => text_of(first + at)) {
      add(text)
    }
  }
}

fn write_demand(edit out: csv.Writer, id: Str, demand: Demand) {
  Record { days, sellouts, sold } = demand.record
  out.write_row([
    printf.replace_control_chars(id),
    "{days}",
    "{sellouts}",
    if days == 0 { "" } else { (F64(sold) / F64(days)).to_fixed(1) },
    demand.ordinary.mean.to_fixed(1),
    demand.market.mean.to_fixed(1),
    demand.basis.warning,
  ])
}

// A CSV row for each agent, with what it sold beside what it could have.
pub fn demand_table<E>(network: Network, demands: [Demand], add: fn([u8]) fails E) {
  add("agent,days,sellouts,average_sold,ordinary_demand,market_demand,warning\n")
  rows_in_text = 64
  add_each(demands.size.ceil_div(rows_in_text), number => {
    var out = csv.Writer.for_people(',', line_ending: :lf)
    for at in number * rows_in_text..min((number + 1) * rows_in_text, demands.size) {
      write_demand(edit out, network.id(at), demands[at])
    }

    out.take_text()
  }, add)
}

// What the packing lists are made from.
pub data Night { network: read Network, demands: [Demand], date: Date, run: PrintRun }

// What a packing list says of a stop.
type Line { agent: Int, bundles: Int, copies: Int, demand: Text, is_market: Bool }

fn Night.line(self, stop: Stop) -> Line {
  kind = @network.kind_of_day(stop.agent, @date)
  Line {
    agent: stop.agent,
    bundles: stop.bundles,
    copies: stop.bundles * @run.bundle_size,
    demand: @demands[stop.agent].on(kind).mean.to_fixed(0),
    is_market: kind is :market,
  }
}

fn Night.add_label(self, edit out: Text, line: Line) {
  (name, basis) = (@network.name(line.agent), @demands[line.agent].basis)
  if not name.is_empty() { out.add("{name}, ") }
  out.add(@network.districts[@network.agents[line.agent].district].name)
  if line.is_market { out.add(" (market day)") }
  if basis is not :fitted { out.add(" ({basis.warning})") }
}

// Names come last on a line, because terminals disagree about how wide Devanagari is.
fn Night.table(self, lines: [Line]) -> Text {
  var rows: List<List<Text>> = [["bundles", "copies", "demand", "agent", "name"]]
  for line in lines {
    var label = ""
    @add_label(edit label, line)
    rows.push(["{line.bundles}", "{line.copies}", line.demand, @network.id(line.agent), label])
  }

  unicode.format_table(rows, [:right, :right, :right])
}

// Whether the text is all printable ASCII, or from U+0800 to U+0FFF, where the Indian scripts are.
// A table shows those as they are.
simd fn is_safe(text: [u8]) -> Bool {
  var unsafe_bytes = u8(0)
  for byte in text {
    is_allowed = ((byte >= ' ') & (byte < 0xc0) & (byte != 0x7f)) | (byte == 0xe0)
    unsafe_bytes |= if is_allowed { 0 } else { 1 }
  }

  unsafe_bytes == 0
}

fn digits_in(number: Int) -> Int {
  if number == 0 { 1 } else { u64(number).ilog10() + 1 }
}

inline fn add_spaces(edit out: Text, count: Int) {
  for _ in 0..count { out.push(' ') }
}

// Gives what `table` does, unless an id's width has to be worked out or a name made safe.
fn Night.quick_table(self, lines: [Line]) -> Text? {
  var bundles = "bundles".size, copies = "copies".size, demand = "demand".size, id = "agent".size
  for line in lines {
    if not @network.id(line.agent).is_ascii() { return none }
    bundles = max(bundles, digits_in(line.bundles))
    copies = max(copies, digits_in(line.copies))
    demand = max(demand, line.demand.size)
    id = max(id, @network.id(line.agent).size)
  }

  var out = ""
  out.reserve(128 * (lines.size + 1))
  out.add("{"bundles".pad_start(bundles)}  {"copies".pad_start(copies)}  ")
  out.add("{"demand".pad_start(demand)}  {"agent".pad_end(id)}  name\n")
  for line in lines {
    start = out.size
    add_spaces(edit out, bundles - digits_in(line.bundles))
    out.add_int(line.bundles)
    add_spaces(edit out, 2 + copies - digits_in(line.copies))
    out.add_int(line.copies)
    add_spaces(edit out, 2 + demand - line.demand.size)
    out.add("{line.demand}  {@network.id(line.agent)}")
    add_spaces(edit out, 2 + id - @network.id(line.agent).size)
    @add_label(edit out, line)
    if not is_safe(out.bytes[start..]) { return none }
    out.push('\n')
  }

  out
}

fn Night.packing_list(self, van: Int, load: Load) -> Text {
  (name, bundles) = (printf.replace_control_chars(@network.vans[van]), load.bundles())
  noun = if bundles == 1 { "bundle" } else { "bundles" }

  // A van's agents are scattered, so their memory is asked for all at once.
  for stop in load.stops {
    @demands.prefetch(stop.agent)
    @network.agents.prefetch(stop.agent)
    @network.id(stop.agent).bytes.prefetch(0)
    @network.name(stop.agent).bytes.prefetch(0)
  }

  lines = load.stops.map(stop => @line(stop))
  table = @quick_table(lines) else @table(lines)
  "Van {name}, {@date}: {bundles} {noun} of {@run.bundle_size}\n{table}\n"
}

// A packing list for each van, and then the totals.
pub fn Night.packing_lists<E>(self, loads: [Load], add: fn([u8]) fails E) {
  add_each(loads.size, van => @packing_list(van, loads[van]), add)
  allocated = loads.sum(load => load.bundles()) * @run.bundle_size
  add("Allocated {allocated} + reserve {@run.reserve} = print run {@run.copies}\n")
}
