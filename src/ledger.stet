// Reads deliveries.csv, which has a row for each agent on each day.
import time { Date }
import ./history { Delivery, History }
import ./network { Network }
import ./sheet { Mistake, Sheet }

type Columns { date: Int, agent: Int, delivered: Int, returned: Int, arrived: Int }

// `arrived` is required even though it's mostly blank. If it were optional, a misspelled heading
// would count every missed van against its agents.
fn columns_of(sheet: Sheet) -> Columns {
  Columns {
    date: sheet.column("date"),
    agent: sheet.column("agent"),
    delivered: sheet.column("delivered"),
    returned: sheet.column("returned"),
    arrived: sheet.column("arrived"),
  }
}

// Whether the header has just the five columns, in the order that README.md gives.
pub fn has_usual_columns(header: Str) -> Bool {
  sheet = Sheet(header)
  columns_of(sheet) == Columns { date: 0, agent: 1, delivered: 2, returned: 3, arrived: 4 }
    and sheet.width() == 5
}

fn read_has_arrived(sheet: Sheet, column: Int) -> Bool {
  cell = sheet.cell(column)
  if cell.is_empty() or cell.equals_no_case_ascii("yes") { return true }
  if cell.equals_no_case_ascii("no") { return false }
  fail sheet.mistake("arrived is \"{cell}\", and has to be yes, no or blank")
}

fn read_delivery(sheet: Sheet, columns: Columns) -> Delivery {
  claim if succeeds {
    result.has_arrived != sheet.cell(columns.arrived).equals_no_case_ascii("no")
  }

  claim if succeeds and result.has_arrived {
    sheet.cell(columns.delivered).parse_digits(10) == result.delivered
      and sheet.cell(columns.returned).parse_digits(10) == result.returned
  }

  has_arrived = read_has_arrived(sheet, columns.arrived)
  if not has_arrived {
    return Delivery { delivered: 0, returned: none, has_arrived }
  }

  delivered = sheet.copies(columns.delivered)
  if sheet.cell(columns.returned).is_empty() { return Delivery { delivered, returned: none } }
  returned = sheet.copies(columns.returned)
  if returned > delivered {
    fail sheet.mistake("{returned} copies were returned, but only {delivered} were delivered")
  }

  Delivery { delivered, returned }
}

pub data Entry { agent: Int, date: Date, delivery: Delivery }

fn read_entry(sheet: Sheet, columns: Columns, network: Network) -> Entry {
  claim if succeeds {
    last read_delivery(row, chosen) returned delivery
      and identical(row, sheet)
      and chosen == columns
      and result.delivery == delivery
  }

  (agent, date) = (network.agent_in(sheet, columns.agent), sheet.date(columns.date))
  Entry { agent, date, delivery: read_delivery(sheet, columns) }
}

pub fn for_each_entry<E>(text: Str, network: Network, add: fn(Entry) fails E) {
  var sheet = Sheet(text)
  columns = columns_of(sheet)
  while sheet.next() { add(read_entry(sheet, columns, network)) }
}

fn refuse_repeats(id: Str, edit dates: [Date]) {
  if not dates.is_sorted() { dates.sort() }
  for at in 1..dates.size {
    if dates[at] == dates[at - 1] {
      fail Mistake { line: none, message: "agent \"{id}\" has two rows for {dates[at]}" }
    }
  }
}

// Returns a history for each of the network's agents. The rows may be in any order.
pub fn read_histories(text: Str, network: Network) -> List<History> {
  // Each row is added once, as it was read.
  claim before History.add(_, kind, delivery) {
    last read_entry returned entry
      and delivery == entry.delivery
      and kind == network.day_kind(entry.agent, entry.date)
  }

  claim if succeeds { History.add.calls.size == read_entry.calls.size }

  var histories = List.filled(network.agents.size, History())
  var dates = List.filled(network.agents.size, List<Date>())
  for_each_entry(text, network, entry => {
    histories[entry.agent].add(network.kind_of_day(entry.agent, entry.date), entry.delivery)
    dates[entry.agent].push(entry.date)
  })

  for agent, edit own in dates { refuse_repeats(network.id(agent), edit own) }
  histories
}
