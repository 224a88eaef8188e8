// What the commands print.
import csv
import parallel
import printf
import time { Date }
import unicode
import ./bounds { Reached }
import ./demand { Demand, Record }
import ./limits { Limits }
import ./network { Network }
import ./packing { Load, Stop }
import ./print_run { PrintRun }
import ./usual

// The lists go out through this, so that claims can say what's printed.
inline fn pass_on<E>(text: Str, add: fn([u8]) fails E) { add(text) }

// Passes on the texts in order. They're made on all cores, but only a few are held at a time.
fn add_each<E>(count: Size, text_of: pure fn(Int) -> Text, add: fn([u8]) fails E) {
  at_once = 64
  for first in 0..count by at_once {
    invariant pass_on.calls.size == first

    for at, text in parallel.filled_by(min(at_once, count - first), at => text_of(first + at)) {
      invariant pass_on.calls.size == first + at

      pass_on(text, add)
    }
  }
}

fn write_demand(edit out: csv.Writer, id: Str, demand: Demand) {
  Record { days, sellouts, sold } = demand.record
  out.write_row([
    printf.replace_control_chars(id),
    "{days}",
    "{sellouts}",
    if days == 0 { "" } else { (F64(sold) / F64(days)).to_fixed(1) },
    demand.ordinary.mean.to_fixed(1),
    demand.market.mean.to_fixed(1),
    demand.basis.warning,
  ])
}

// A CSV row for each agent, with what it sold beside what it could have.
pub fn demand_table<E>(network: Network, demands: [Demand], add: fn([u8]) fails E) {
  add("agent,days,sellouts,average_sold,ordinary_demand,market_demand,warning\n")
  rows_in_text = 64
  add_each(demands.size.ceil_div(rows_in_text), number => {
    var out = csv.Writer.for_people(',', line_ending: :lf)
    for at in number * rows_in_text..min((number + 1) * rows_in_text, demands.size) {
      write_demand(edit out, network.id(at), demands[at])
    }

    out.take_text()
  }, add)
}

// What the packing lists are made from.
pub data Night {
  network: read Network,
  demands: [Demand],
  limits: read Limits,
  date: Date,
  run: PrintRun,
}

// What a packing list says of a stop.
type Line {
  agent: Int,
  bundles: Int,
  copies: Int,
  demand: Text,
  is_market: Bool,
  reached: Reached?,
}

// Whether the line has the stop's bundles, and the copies that are in them.
spec fn Night.is_line_for(self, line: Line, stop: Stop) -> Bool {
  line.agent == stop.agent
    and line.bundles == stop.bundles
    and line.copies == stop.bundles * @run.bundle_size
}

fn Night.line(self, stop: Stop) -> Line {
  claim @is_line_for(result, stop)
  claim result.demand
    == @demands[stop.agent].on(@network.day_kind(stop.agent, @date)).mean.to_fixed(0)

  kind = @network.kind_of_day(stop.agent, @date)
  Line {
    agent: stop.agent,
    bundles: stop.bundles,
    copies: stop.bundles * @run.bundle_size,
    demand: @demands[stop.agent].on(kind).mean.to_fixed(0),
    is_market: kind is :market,
    reached: bounds.reached(@limits.agents[stop.agent], stop.bundles, @run.bundle_size),
  }
}

fn Night.add_label(self, edit out: Text, line: Line) {
  claim (old out).bytes.is_prefix_of(out.bytes)

  (name, basis) = (@network.name(line.agent), @demands[line.agent].basis)
  if not name.is_empty() { out.add("{name}, ") }
  out.add(@network.districts[@network.agents[line.agent].district].name)
  if line.is_market { out.add(" (market day)") }
  if basis is not :fitted { out.add(" ({basis.warning})") }
  if line.reached is some(limit) { out.add(" ({limit.name})") }
}

spec fn Night.has_cells_for(self, row: [Text], line: Line) -> Bool {
  row.size == 5
    and row[0].bytes == signed_decimal(line.bundles)
    and row[1].bytes == signed_decimal(line.copies)
    and row[2] == line.demand
    and row[3].bytes == @network.ids.labels.label(line.agent)
}

// Names come last on a line, because terminals disagree about how wide Devanagari is.
fn Night.table(self, lines: [Line]) -> Text {
  claim last unicode.format_table returned result
  claim before unicode.format_table(rows, _) {
    rows.size == lines.size + 1 and every at, line in lines { @has_cells_for(rows[at + 1], line) }
  }

  var rows: List<List<Text>> = [["bundles", "copies", "demand", "agent", "name"]]
  for done, line in lines {
    invariant rows.size == done + 1
      and every at in 0..done { @has_cells_for(rows[at + 1], lines[at]) }

    var label = ""
    @add_label(edit label, line)
    rows.push(["{line.bundles}", "{line.copies}", line.demand, @network.id(line.agent), label])
  }

  unicode.format_table(rows, [:right, :right, :right])
}

// Whether the text is all printable ASCII, or from U+0800 to U+0FFF, where the Indian scripts are.
// A table shows those as they are.
simd fn is_safe(text: [u8]) -> Bool {
  claim if result {
    every byte in text { byte != '\n' }
  }

  var unsafe_bytes = u8(0)
  for byte in text {
    is_allowed = ((byte >= ' ') & (byte < 0xc0) & (byte != 0x7f)) | (byte == 0xe0)
    unsafe_bytes |= if is_allowed { 0 } else { 1 }
  }

  unsafe_bytes == 0
}

fn digits_in(number: Int) -> Int {
  if number == 0 { 1 } else { u64(number).ilog10() + 1 }
}

spec fn spaces(count: Int) -> [u8] {
  if count <= 0 { [] } else { spaces(count - 1) + [' '] }
}

inline fn add_spaces(edit out: Text, count: Int) {
  claim out.bytes == (old out).bytes + spaces(count)

  for done in 0..count {
    invariant out.bytes == (old out).bytes + spaces(done)

    out.push(' ')
  }
}

type Widths { bundles: Int, copies: Int, demand: Int, id: Int }

// The spaces before a row's bundles, copies and demand, and after its id.
type Gaps { bundles: Int, copies: Int, demand: Int, id: Int }

spec fn Night.row_start(self, line: Line, gaps: Gaps) -> [u8] {
  spaces(gaps.bundles)
    + signed_decimal(line.bundles)
    + spaces(gaps.copies)
    + signed_decimal(line.copies)
    + spaces(gaps.demand)
    + line.demand.bytes
    + "  ".bytes
    + @network.ids.labels.label(line.agent)
    + spaces(gaps.id)
}

// Whether this is one line of text, which begins with these numbers and the agent's id, all apart.
spec fn Night.is_row(self, row: [u8], line: Line) -> Bool {
  opaque

  usual.is_line(row) and any gaps: Gaps {
    gaps.copies >= 2
      and gaps.demand >= 2
      and gaps.id >= 2
      and @row_start(line, gaps).is_prefix_of(row)
  }
}

// Whether the text is these headings, and then a row for each line.
spec fn Night.lists(self, text: [u8], headings: [u8], lines: [Line]) -> Bool {
  line = lines.last() else return text == headings
  any start in 0..text.size {
    @lists(text[..start], headings, lines[..lines.size - 1]) and @is_row(text[start..], line)
  }
}

fn Widths.headings(self) -> Text {
  "{"bundles".pad_start(@bundles)}  {"copies".pad_start(@copies)}  "
    + "{"demand".pad_start(@demand)}  {"agent".pad_end(@id)}  name\n"
}

// Returns false if a name has to be made safe.
inline fn Night.add_row(self, edit out: Text, line: Line, widths: Widths) -> Bool {
  claim if result {
    (old out).bytes.is_prefix_of(out.bytes)
      and old out.size < out.size
      and @is_row(out.bytes[old out.size..], line)
  }

  (start, id) = (out.size, @network.id(line.agent))
  gaps = Gaps {
    bundles: widths.bundles - digits_in(line.bundles),
    copies: 2 + Size(widths.copies - digits_in(line.copies)),
    demand: 2 + Size(widths.demand - line.demand.size),
    id: 2 + Size(widths.id - id.size),
  }

  add_spaces(edit out, gaps.bundles)
  out.add_int(line.bundles)
  add_spaces(edit out, gaps.copies)
  out.add_int(line.copies)
  add_spaces(edit out, gaps.demand)
  out.add("{line.demand}  {id}")
  add_spaces(edit out, gaps.id)
  @add_label(edit out, line)
  if not is_safe(out.bytes[start..]) { return false }
  out.push('\n')
  true
}

// Returns none if an id's width has to be worked out.
fn Night.widths(self, lines: [Line]) -> Widths? {
  var widths = Widths {
    bundles: "bundles".size,
    copies: "copies".size,
    demand: "demand".size,
    id: "agent".size,
  }

  for line in lines {
    if not @network.id(line.agent).is_ascii() { return none }
    widths.bundles = max(widths.bundles, digits_in(line.bundles))
    widths.copies = max(widths.copies, digits_in(line.copies))
    widths.demand = max(widths.demand, line.demand.size)
    widths.id = max(widths.id, @network.id(line.agent).size)
  }

  widths
}

// Gives what `table` does, unless an id's width has to be worked out or a name made safe.
fn Night.quick_table(self, lines: [Line]) -> Text? {
  claim if result is some(table) {
    @widths(lines) is some(widths) and @lists(table, widths.headings(), lines)
  }

  widths = try @widths(lines)
  var out = widths.headings()
  out.reserve(128 * lines.size)
  for line in lines {
    if not @add_row(edit out, line, widths) { return none }
  }

  out
}

fn Night.lines(self, load: Load) -> List<Line> {
  claim result.size == load.stops.size
    and every at, line in result { @is_line_for(line, load.stops[at]) }

  // So the printed columns add up to the load.
  claim result.sum(line => line.bundles) == load.stops.sum(stop => stop.bundles)
  claim result.sum(line => line.copies) == load.stops.sum(stop => stop.bundles) * @run.bundle_size

  // A van's agents are scattered, so their memory is asked for all at once.
  for stop in load.stops {
    @demands.prefetch(stop.agent)
    @limits.agents.prefetch(stop.agent)
    @network.agents.prefetch(stop.agent)
    @network.id(stop.agent).bytes.prefetch(0)
    @network.name(stop.agent).bytes.prefetch(0)
  }

  lines = load.stops.map(stop => @line(stop))
  proof columns_add_up(self, lines, load.stops)
  lines
}

proof fn columns_add_up(night: Night, lines: [Line], stops: [Stop]) {
  require lines.size == stops.size, every at, line in lines { night.is_line_for(line, stops[at]) }
  claim lines.sum(line => line.bundles) == stops.sum(stop => stop.bundles)
  claim lines.sum(line => line.copies) == stops.sum(stop => stop.bundles) * night.run.bundle_size

  if lines.size > 0 {
    columns_add_up(night, lines[..lines.size - 1], stops[..stops.size - 1])
  }
}

// Whether a van that has this many bundles has no room for another.
fn Night.is_full(self, van: Int, bundles: Int) -> Bool {
  @limits.capacities[van] is some(copies) and bundles >= copies / @run.bundle_size
}

fn Night.packing_list(self, van: Int, load: Load) -> Text {
  // The van's name and its bundles, and then a table of its own stops.
  spec total = load.bundles()
  claim result
    == "Van {printf.replace_control_chars(@network.vans[van])}, {@date}: "
      + "{total} {if total == 1 { "bundle" } else { "bundles" }} of {@run.bundle_size}"
      + "{if @is_full(van, total) { " (full)" } else { "" }}\n"
      + "{@quick_table(@lines(load)) else @table(@lines(load))}\n"

  (name, bundles) = (printf.replace_control_chars(@network.vans[van]), load.bundles())
  noun = if bundles == 1 { "bundle" } else { "bundles" }
  mark = if @is_full(van, bundles) { " (full)" } else { "" }
  lines = @lines(load)
  table = @quick_table(lines) else @table(lines)
  "Van {name}, {@date}: {bundles} {noun} of {@run.bundle_size}{mark}\n{table}\n"
}

// A packing list for each van, and then the totals.
pub fn Night.packing_lists<E>(self, loads: [Load], add: fn([u8]) fails E) {
  // Each van's list is printed once and in order, and then what they add up to.
  claim before pass_on(text, _) {
    van = pass_on.calls.size
    if van < loads.size {
      text == @packing_list(van, loads[van])
    } else {
      copies = loads.sum(load => load.stops.sum(stop => stop.bundles)) * @run.bundle_size
      text.bytes
        == "Allocated ".bytes
          + signed_decimal(copies)
          + " + reserve {@run.reserve} = print run {@run.copies}\n".bytes
    }
  }

  claim if succeeds { pass_on.calls.size == loads.size + 1 }

  add_each(loads.size, van => @packing_list(van, loads[van]), add)
  var allocated = 0
  for done, load in loads {
    invariant allocated
      == loads[..done].sum(one => one.stops.sum(stop => stop.bundles)) * @run.bundle_size

    allocated += load.bundles() * @run.bundle_size
  }

  pass_on("Allocated {allocated} + reserve {@run.reserve} = print run {@run.copies}\n", add)
}
