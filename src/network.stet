// The agents, the vans that serve them, and their districts' market days.
import time { Date }
import unicode
import ./history { DayKind }
import ./sheet { Mistake, Sheet }

// `district` and `van` are positions in the network's lists.
pub data Agent { id: Text, name: Text, district: Int, van: Int }

pub data District { name: Text, weekly_markets: [Bool; 7] = [false; 7], fairs: Set<Date> = Set() }

// Every list is in the order of agents.csv.
pub type Network {
  pub readonly agents: List<Agent>,
  pub readonly districts: List<District>,
  pub readonly vans: List<Text>,
  agent_by_id: Map<Text, Int>,
}

table Weekday | hindi: Str {
  monday      | "सोमवार"
  tuesday     | "मंगलवार"
  wednesday   | "बुधवार"
  thursday    | "गुरुवार"
  friday      | "शुक्रवार"
  saturday    | "शनिवार"
  sunday      | "रविवार"
}

fn parse_weekday(word: Str) -> Weekday? {
  Weekday.all.first_where(day => day.hindi == word or day.name.equals_no_case_ascii(word))
}

// A letter with a nukta, such as ज़, can be typed as one character or as two. Both are one name.
fn required_name(rows: Sheet, column: Int, what: Str) -> Text {
  name = unicode.nfc(unicode.trim(rows.cell(column)))
  if name.is_empty() { fail rows.mistake("the {what} is blank") }
  name
}

fn position_of(edit positions: Map<Text, Int>, name: Str) -> Int {
  next = positions.size
  positions.get_or_insert(name, next)
}

// The network has no market days until `read_markets` adds them.
pub fn read_agents(text: Str) -> Network {
  var rows = Sheet(text)
  (id_column, name_column) = (rows.column("agent"), rows.column("name"))
  (district_column, van_column) = (rows.column("district"), rows.column("van"))

  var agents = List<Agent>(), agent_by_id = Map<Text, Int>()
  var districts = Map<Text, Int>(), vans = Map<Text, Int>()
  while rows.next() {
    id = rows.cell(id_column)
    if id.is_empty() { fail rows.mistake("the agent is blank") }
    if agent_by_id.has(id) { fail rows.mistake("agent \"{id}\" is listed twice") }
    agent_by_id[id] = agents.size
    agents.push(Agent {
      id,
      name: rows.cell(name_column),
      district: position_of(edit districts, required_name(rows, district_column, "district")),
      van: position_of(edit vans, required_name(rows, van_column, "van")),
    })
  }

  if agents.is_empty() { fail Mistake { line: none, message: "there are no agents" } }
  Network {
    agents,
    districts: districts.map((name, _) => District { name }),
    vans: vans.keys(),
    agent_by_id,
  }
}

// Each row gives a district a weekly market, or a fair on one date.
pub fn Network.read_markets(edit self, text: Str) {
  var rows = Sheet(text)
  (district_column, day_column) = (rows.column("district"), rows.column("day"))
  while rows.next() {
    name = required_name(rows, district_column, "district")
    at = @districts.find_where(district => district.name == name)
      else fail rows.mistake("no agent is in district \"{name}\"")

    day = rows.cell(day_column)
    if parse_weekday(day) is some(weekday) {
      @districts[at].weekly_markets[Int(weekday)] = true
    } else if Date.parse(day) is some(date) {
      @districts[at].fairs.add(date)
    } else {
      fail rows.mistake("\"{day}\" isn't a weekday or a date such as 2027-01-31")
    }
  }
}

pub fn Network.find_agent(self, id: Str) -> Int? { @agent_by_id.get(id) }

fn District.has_market(self, date: Date) -> Bool {
  @weekly_markets[date.weekday() - 1] or @fairs.has(date)
}

pub fn Network.kind_of_day(self, agent: Int, date: Date) -> DayKind {
  if @districts[@agents[agent].district].has_market(date) { :market } else { :ordinary }
}

// Sets each agent's mark to 1 if it has a market on that date, and otherwise to 0.
pub fn Network.mark_market_days(self, date: Date, edit marks: [u16]) {
  require marks.size == @agents.size

  by_district = @districts.map(district => u16(Int(district.has_market(date))))
  for at, agent in @agents { marks[at] = by_district[agent.district] }
}
