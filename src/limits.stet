// What's been promised to each agent, from limits.csv, and what each van can carry, from vans.csv.
part proofs/limits

import time { Date }
import ./groups { GroupColumn }
import ./history { Copies }
import ./network { Network }
import ./sheet { Sheet }

// An agent's limits on one date, in copies.
pub data Limit { minimum: Copies = 0, maximum: Copies? = none }

pub spec fn Limit.allows(self, copies: Int) -> Bool {
  @minimum <= copies and if @maximum is some(most) { copies <= most }
}

// All the limits on one date. `van_of` has each agent's van, as a position in `capacities`.
pub data Limits { agents: List<Limit>, van_of: List<Int>, capacities: List<Copies?> }
  where van_of.size == agents.size, every van in van_of { 0 <= van < capacities.size }

// The total for one van, of some amounts that are listed by agent.
pub spec fn on_van(van_of: [Int], amounts: [Int], van: Int) -> Int {
  last = amounts.last() else return 0
  before = on_van(van_of, amounts[..amounts.size - 1], van)
  if van_of.get(amounts.size - 1) == van { before + last } else { before }
}

// Whether giving each agent this many bundles of this size meets every limit.
pub spec fn Limits.allow(self, held: [Int], size: Int) -> Bool {
  held.size == @agents.size
    and (every agent in 0..held.size { @agents[agent].allows(held[agent] * size) })
    and every van in 0..@capacities.size {
      if @capacities[van] is some(capacity) { on_van(@van_of, held, van) * size <= capacity }
    }
}

fn optional_date(sheet: Sheet, column: Int) -> Date? {
  if sheet.cell(column).is_empty() { none } else { sheet.date(column) }
}

fn optional_copies(sheet: Sheet, column: Int) -> Copies? {
  if sheet.cell(column).is_empty() { none } else { sheet.copies(column) }
}

// Returns each of the network's agents' limits on that date. Rows for other dates are checked too.
pub fn read_limits(text: Str, network: Network, date: Date) -> List<Limit> {
  var sheet = Sheet(text), limits = List.filled(network.agents.size, Limit {})
  agent_column = sheet.column("agent")
  (from_column, to_column) = (sheet.column("from"), sheet.column("to"))
  (minimum_column, maximum_column) = (sheet.column("minimum"), sheet.column("maximum"))
  while sheet.next() {
    agent = network.agent_in(sheet, agent_column)
    (from, to) = (optional_date(sheet, from_column), optional_date(sheet, to_column))
    if from is some(first) and to is some(last) and first > last {
      fail sheet.mistake("from is {first}, which is after to, {last}")
    }

    minimum = optional_copies(sheet, minimum_column) else 0
    maximum = optional_copies(sheet, maximum_column)
    if maximum is some(most) and minimum > most {
      fail sheet.mistake("the minimum of {minimum} is above the maximum of {most}")
    }

    if (from else date) <= date <= (to else date) { limits[agent] = Limit { minimum, maximum } }
  }

  limits
}

// Returns the copies that each of the network's vans can carry, or none for one that isn't listed.
pub fn read_capacities(text: Str, network: Network) -> List<Copies?> {
  var sheet = Sheet(text), capacities = List<Copies?>.filled(network.vans.size, none)
  (van_column, capacity_column) = (GroupColumn(edit sheet, "van"), sheet.column("capacity"))
  while sheet.next() {
    van = network.van_in(sheet, van_column)
    if capacities[van] is not none {
      fail sheet.mistake("van \"{network.vans[van]}\" is listed twice")
    }

    capacities[van] =
      optional_copies(sheet, capacity_column) else fail sheet.mistake("the capacity is blank")
  }

  capacities
}
