// The agents, the vans that serve them, and their districts' market days.
import time { Date }
import unicode
import ./groups { GroupColumn, Groups, key_of }
import ./history { DayKind }
import ./labels { Index, Labels }
import ./sheet { Mistake, Sheet }

// `district` and `van` are positions in the network's lists.
pub data Agent { district: u32, van: u32 }

// `weekly_markets` has a bit for each day of the week, from Monday.
pub data District { name: Text, weekly_markets: u8 = 0, fairs: Set<Date> = Set() }

// Every list is in the order of agents.csv. `market_weekdays` repeats the `weekly_markets` of each
// agent's district. `names` is in several lists, if several cores read them.
pub type Network {
  pub readonly agents: List<Agent>,
  pub readonly districts: List<District>,
  pub readonly vans: List<Text>,
  pub readonly ids: Index,
  names: List<Labels>,
  district_keys: Index,
  van_keys: Index,
  market_weekdays: List<u8>,
}
  claim @market_weekdays.size == @agents.size and @ids.labels.count() == @agents.size
  claim every at, agent in @agents {
    @market_weekdays.get(at) == (@districts.get(agent.district)?.weekly_markets else 0)
  }

// `hindi` has a day's usual names and spellings, with spaces between them.
table Weekday | hindi: Str {
  monday      | "सोमवार"
  tuesday     | "मंगलवार"
  wednesday   | "बुधवार"
  thursday    | "गुरुवार गुरूवार बृहस्पतिवार वीरवार"
  friday      | "शुक्रवार"
  saturday    | "शनिवार"
  sunday      | "रविवार इतवार"
}

fn parse_weekday(word: Str) -> Weekday? {
  Weekday.all.first_where(day => day.hindi.words().has(word) or day.name.equals_no_case_ascii(word))
}

// The agents in some consecutive rows of agents.csv.
pub type Roster {
  agents: List<Agent> = [],
  ids: Labels = Labels(),
  names: Labels = Labels(),
  districts: Groups = Groups(),
  vans: Groups = Groups(),
}

// `bytes` is about the size of the rows that it will be given.
pub fn Roster.new(bytes: Size) -> Roster {
  var roster = Roster {}
  roster.names.reserve(bytes)
  roster
}

// `text` begins with the header. A repeated id is refused here, with its line, if `is_new` says so.
pub fn Roster.add_rows(edit self, text: Str, is_new: fn(Str) -> Bool) {
  var sheet = Sheet(text)
  (id_column, name_column) = (sheet.column("agent"), sheet.column("name"))
  district_column = GroupColumn(edit sheet, "district")
  van_column = GroupColumn(edit sheet, "van")
  while sheet.next() {
    // A letter with a nukta, such as ज़, can be typed as one character or as two. Both are one id.
    id = unicode.nfc(sheet.cell(id_column))
    if id.is_empty() { fail sheet.mistake("the agent is blank") }
    if not is_new(id) { fail sheet.mistake("agent \"{id}\" is listed twice") }
    @ids.push(id)
    @names.push(sheet.cell(name_column))
    @agents.push(Agent {
      district: @districts.add_from(sheet, district_column),
      van: @vans.add_from(sheet, van_column),
    })
  }
}

// Joins the rosters, in order. The network has no market days until `read_markets` adds them.
pub fn Network.new(take rosters: List<Roster>) -> Network {
  count = rosters.sum(roster => roster.agents.size)
  if count == 0 { fail Mistake { line: none, message: "there are no agents" } }

  var agents = List<Agent>(), ids = Index(), names = List<Labels>()
  var districts = Groups(), vans = Groups()
  agents.reserve_exact(count)
  ids.reserve(count)
  for roster in take rosters {
    invariant ids.labels.count() == agents.size

    (district_of, van_of) = (districts.join(roster.districts), vans.join(roster.vans))
    for at, agent in roster.agents {
      id = roster.ids.at(at)
      if ids.add(id) < agents.size {
        fail Mistake { line: none, message: "agent \"{id}\" is listed twice" }
      }

      agents.push(Agent { district: district_of[agent.district], van: van_of[agent.van] })
    }

    names.push(take roster.names)
  }

  market_weekdays = List.filled(agents.size, u8(0))
  Network {
    agents,
    districts: districts.names.map(name => District { name }),
    vans: vans.names,
    ids,
    names,
    district_keys: districts.keys,
    van_keys: vans.keys,
    market_weekdays,
  }
}

pub fn read_agents(text: Str) -> Network {
  var roster = Roster(text.size), seen = Set<Text>()
  roster.add_rows(text, id => seen.add(id))
  Network([roster])
}

// Each row gives a district a weekly market, or a fair on one date.
pub fn Network.read_markets(edit self, text: Str) {
  var sheet = Sheet(text), districts = copy @districts
  (district_column, day_column) = (GroupColumn(edit sheet, "district"), sheet.column("day"))
  while sheet.next() {
    name = district_column.name_in(sheet)
    at = @district_keys.find(key_of(name))
      else fail sheet.mistake("no agent is in district \"{name}\"")

    day = sheet.cell(day_column)
    if parse_weekday(day) is some(weekday) {
      districts[at].weekly_markets |= u8(1) << Int(weekday)
    } else if Date.parse(day) is some(date) {
      districts[at].fairs.add(date)
    } else {
      fail sheet.mistake("\"{day}\" isn't a weekday or a date such as 2027-01-31")
    }
  }

  @market_weekdays = @agents.map(agent => districts[agent.district].weekly_markets)
  @districts = districts
}

pub inline fn Network.id(self, agent: Int) -> Str { @ids.labels.at(agent) }

pub fn Network.name(self, agent: Int) -> Str {
  var list = 0, at = agent
  while at >= @names[list].count() {
    at -= @names[list].count()
    list += 1
  }

  @names[list].at(at)
}

// The ids are kept in NFC, and this only finds that spelling.
pub fn Network.find_agent(self, id: [u8]) -> Int? { @ids.find(id) }

// The agent that a cell names.
pub fn Network.agent_in(self, sheet: Sheet, column: Int) -> Int {
  id = sheet.cell(column)
  (@find_agent(id) else @find_agent(unicode.nfc(id)))
    else fail sheet.mistake("agent \"{id}\" isn't in agents.csv")
}

// The van that a cell names.
pub fn Network.van_in(self, sheet: Sheet, column: GroupColumn) -> Int {
  name = column.name_in(sheet)
  @van_keys.find(key_of(name)) else fail sheet.mistake("van \"{name}\" isn't in agents.csv")
}

fn weekday_bit(date: Date) -> u8 { u8(1) << (date.weekday() - 1) }

fn District.has_market(self, date: Date) -> Bool {
  @weekly_markets & weekday_bit(date) != 0 or @fairs.has(date)
}

// `kind_of_day`, for claims. It has an answer for any number.
pub spec fn Network.day_kind(self, agent: Int, date: Date) -> DayKind {
  opaque

  if @agents.get(agent) is some(one)
      and @districts.get(one.district) is some(district)
      and district.has_market(date) {
    :market
  } else {
    :ordinary
  }
}

pub fn Network.kind_of_day(self, agent: Int, date: Date) -> DayKind {
  claim result == @day_kind(agent, date)

  if @districts[@agents[agent].district].has_market(date) { :market } else { :ordinary }
}

// Sets each agent's mark to 1 if it has a market on that date, and otherwise to 0.
pub simd fn Network.mark_market_days(self, date: Date, edit marks: [u16]) {
  require marks.size == @agents.size
  claim every agent in 0..@agents.size { marks[agent] == Int(@day_kind(agent, date)) }

  if @districts.any(district => district.fairs.has(date)) {
    by_district = @districts.map(district => u16(Int(district.has_market(date))))
    for at, agent in @agents { marks[at] = by_district[agent.district] }
  } else {
    (today, weekdays) = (weekday_bit(date), @market_weekdays[..marks.size])
    for at in 0..marks.size {
      marks[at] = if weekdays[at] & today != 0 { 1 } else { 0 }
    }
  }
}
