import random
import ./fixtures { agents_header, date_of }
import ./limits

const three = agents_header + "A,गुप्ता,Sitapur,V2\nB,\"Ram, Sons\",Hardoi,V1\nC,,Sitapur,V2\n"

fn refusal(agents: Str, markets: Str = "district,day\n") -> (Int?, Text) {
  {
    var network = read_agents(agents)
    network.read_markets(markets)
  } catch e {
    return (e.line, e.message)
  }

  panic("it should be refused")
}

test "agents, districts and vans keep the file's order" {
  network = read_agents(three)
  expect network.vans == ["V2", "V1"]
  expect network.districts.map(district => district.name) == ["Sitapur", "Hardoi"]
  expect network.agents[1] == Agent { district: 1, van: 1 }
  expect network.id(1) == "B" and network.name(1) == "Ram, Sons"
  expect network.find_agent("C") == 2 and network.find_agent("D") is none
}

test "a spreadsheet's export is read" {
  network = read_agents("\u{feff}Van, Agent ,Phone,District,Name\r\nV1, A ,1,Sitapur,x\r\n,,,,\r\n")
  expect network.agents == [Agent { district: 0, van: 0 }]
  expect network.id(0) == "A" and network.name(0) == "x"
}

test "columns that aren't read may share a heading" {
  network = read_agents("agent,name,phone,Phone,district,van\nA,x,1,2,Sitapur,V\n")
  expect network.name(0) == "x" and network.vans == ["V"]
}

test "both spellings of a nukta name one district" {
  network =
    read_agents(agents_header + "A,,\u{095e}\u{0948}ज़ाबाद,V\nB,,\u{092b}\u{093c}\u{0948}ज़ाबाद,V\n")
  expect network.districts.size == 1
}

test "an agent can't be listed twice by typing its id another way" {
  again = each("\u{095e}1", "\u{092b}\u{093c}1\u{a0}")
  expect refusal(agents_header + "\u{092b}\u{093c}1,,D,V\n{again},,D,V\n")
    == (3, "agent \"\u{092b}\u{093c}1\" is listed twice")
  expect refusal(agents_header + "\u{a0},,D,V\n") == (2, "the agent is blank")
}

const unseen: List<Char> =
  "\u{ad}\u{200b}\u{200c}\u{200d}\u{200e}\u{200f}\u{2060}\u{feff}".char_list()

// The name with invisible characters anywhere, even among the spaces around it.
fn with_any_unseen(edit rng: random.Rng, name: Str) -> Text {
  var typed = ""
  for c in " {name}\u{a0} ".chars {
    while rng.chance(0.3) { typed.push_char(unseen[rng.below(unseen.size)]) }
    typed.push_char(c)
  }

  typed
}

test "in every book, a district or a van is read as it looks, and keeps its first spelling" (
  seed: u32,
) {
  // These all differ. NFC joins the last two's letters, unless something is between them.
  names = ["V1", "V 1", "V-1", "V\u{2010}1", "V\u{2061}1", "सीतापुर", "\u{0928}\u{093c}", "E\u{301}"]
  var rng = random.new(seed), listed = copy agents_header, firsts = Map<Int, Text>()
  chosen = List.filled_by(rng.between(1, 20), _ => rng.below(names.size))
  for agent, name in chosen {
    typed = with_any_unseen(edit rng, names[name])
    _ = firsts.get_or_insert(name, unicode.nfc(unicode.trim(typed)))
    listed.add("A{agent},,{typed},{typed}\n")
  }

  var network = read_agents(listed)
  expect network.vans == firsts.values()
  expect network.districts.map(district => district.name) == firsts.values()

  one = chosen[rng.below(chosen.size)]
  network.read_markets("district,day\n{with_any_unseen(edit rng, names[one])},friday\n")
  vans = "van,capacity\n{with_any_unseen(edit rng, names[one])},50\n"
  capacities = limits.read_capacities(vans, network)
  for agent, name in chosen {
    expect (network.kind_of_day(agent, date_of("2027-01-08")) is :market) == (name == one)
    expect (capacities[network.agents[agent].van] == 50) == (name == one)
  }
}

test "a district or a van that can't be seen is blank" (seed: u32) {
  var rng = random.new(seed), network = read_agents(three)
  blank = with_any_unseen(edit rng, "")
  expect refusal(agents_header + "A,x,{blank},V\n") == (2, "the district is blank")
  expect refusal(agents_header + "A,x,D,{blank}\n") == (2, "the van is blank")
  expect refusal(three, "district,day\n{blank},friday\n") == (2, "the district is blank")
  expect limits.read_capacities("van,capacity\n{blank},50\n", network) fails Mistake {
    line: 2,
    message: "the van is blank",
  }

  // A row that has nothing else is an empty one.
  mark = unseen[rng.below(unseen.size)]
  expect read_agents(three + ",,{mark}, {mark}\n").agents == network.agents
  network.read_markets("district,day\n{mark},\n")
  expect limits.read_capacities("van,capacity\n{mark},\n", network) == [none, none]
}

test "an invisible character does matter in an id" {
  id = "A{unseen[each(0..8)]}"
  expect read_agents(three).find_agent(id) is none
  expect read_agents(three + "{id},,D,V\n").find_agent(id) == 3
}

test "a market day is weekly or on a date, and belongs to one district" {
  var network = read_agents(three)
  network.read_markets("district,day\nSitapur,Friday\nSitapur,रविवार\nHardoi,2027-01-14\n")
  days = date_of("2027-01-07").through(date_of("2027-01-15"))
  expect days.filter(day => network.kind_of_day(2, day) is :market).map(day => day.day)
    == [8, 10, 15]
  expect days.filter(day => network.kind_of_day(1, day) is :market).map(day => day.day) == [14]

  var marks = [u16(7); 3]
  for day in days {
    network.mark_market_days(day, edit marks)
    for agent, mark in marks {
      expect mark == Int(network.kind_of_day(agent, day) is :market)
    }
  }
}

test "Thursday may be बृहस्पतिवार" {
  var network = read_agents(three)
  network.read_markets("district,day\nSitapur,बृहस्पतिवार\n")
  expect network.kind_of_day(0, date_of("2027-01-07")) is :market
}

test "each name of a weekday gives a market on just that day" {
  from_monday = [
    "Monday सोमवार",
    "Tuesday मंगलवार",
    "Wednesday बुधवार",
    "Thursday गुरुवार गुरूवार बृहस्पतिवार वीरवार",
    "Friday शुक्रवार",
    "Saturday शनिवार",
    "Sunday रविवार इतवार",
  ]

  week = date_of("2027-01-04").through(date_of("2027-01-10"))
  for at, names in from_monday {
    for name in names.words() {
      var network = read_agents(three)
      network.read_markets("district,day\nSitapur,{name}\n")
      markets = week.filter(day => network.kind_of_day(0, day) is :market)
      expect markets.map(day => Int(day.day)) == [4 + at]
    }
  }
}

test "mistakes are refused, with their line" {
  expect refusal("") == (none, "there's no column named \"agent\"")
  expect refusal(agents_header) == (none, "there are no agents")
  expect refusal(three + "A,x,Hardoi,V1\n") == (5, "agent \"A\" is listed twice")
  expect refusal(agents_header + ",x,Hardoi,V1\n") == (2, "the agent is blank")
  expect refusal(agents_header + "A,x,Hardoi, \n") == (2, "the van is blank")
  expect refusal(agents_header + "A,x,Hardoi\n").0 == 2
  expect refusal(three, "district,day\nSitapore,friday\n")
    == (2, "no agent is in district \"Sitapore\"")
  expect refusal(three, "district,day\nSitapur,2027-02-30\n")
    == (2, "\"2027-02-30\" isn't a weekday or a date such as 2027-01-31")
}
