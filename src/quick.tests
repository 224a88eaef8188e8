import random
import ./fake_file { read_from }
import ./fixtures { agents_header, date_of, deliveries_header }
import ./history { History }

// Ids have from 1 to 12 bytes. There's a weekly market in D0, and a fair in D1.
fn id_of(agent: Int) -> Text {
  match agent % 50 {
    47 => "एज{agent}"
    48 => "LUCKNOW-{agent}"
    49 => "{agent}"
    else => "A{agent}"
  }
}

fn network_of(agents: Int) -> Network {
  var listed = copy agents_header
  for agent in 0..agents { listed.add("{id_of(agent)},,D{agent % 3},V\n") }
  var stands = network.read_agents(listed)
  stands.read_markets("district,day\nD0,friday\n{if agents > 1 { "D1,2027-01-03" } else { "" }}")
  stands
}

type Cuts { workers: Int, piece_size: Size }

fn read_quickly(bytes: [u8], stands: Network, cuts: Cuts) -> List<History>? {
  split = Split { file_size: bytes.size, piece_size: cuts.piece_size, workers: cuts.workers }
  found = read_histories(
    (at, edit buffer) => read_from(bytes, at, edit buffer),
    stands,
    split,
  ) catch _ {
    return none
  }

  var past = History()
  List.filled_by(found.count(), agent => {
    found.load_booked(agent, edit past)
    copy past
  })
}

fn read_plainly(bytes: [u8], stands: Network) -> List<History>? {
  ledger.read_histories(try bytes.utf8(), stands) catch _ { none }
}

fn any_cuts(edit rng: random.Rng) -> Cuts {
  Cuts { workers: rng.between(1, 5), piece_size: if rng.chance(0.5) { 100 } else { 20_000 } }
}

// A row's last three cells.
fn any_delivery(edit rng: random.Rng) -> Text {
  delivered = match rng.below(20) {
    0 => rng.between(9990, 10_010)
    1 => rng.below(1_000_000_001)
    2 => rng.below(10_000)
    else => 10 * rng.below(15)
  }

  returned = if rng.chance(0.4) { 0 } else { rng.between(0, delivered) }
  match rng.below(30) {
    0 => "{delivered},{returned},no"
    1 => "{delivered},,no"
    2 => ",,no"
    3 => "{delivered},,"
    4 => "{delivered},{returned},yes"
    5 => "{delivered.zero_pad(4)},{returned.zero_pad(3)},"
    6 => "\"{delivered}\", {returned} ,Yes"
    7 => "lost,{delivered + 1},NO"
    else => "{delivered},{returned},"
  }
}

// Rows that have no mistake, by date, by agent or shuffled.
fn any_rows(edit rng: random.Rng, agents: Int, days: Int) -> List<Text> {
  gaps = if rng.chance(0.5) { 0.0 } else { 0.1 }
  var rows = List<Text>()
  for day in 0..days {
    date = date_of("2026-12-30", days_later: day)
    for agent in 0..agents {
      if not rng.chance(gaps) { rows.push("{date},{id_of(agent)},{any_delivery(edit rng)}") }
    }
  }

  match rng.below(5) {
    0 => rng.shuffle(edit rows)
    1 => rows.sort_by(row => row[11..])
    else => {}
  }

  rows
}

fn any_file(edit rng: random.Rng, rows: [Text]) -> List<u8> {
  ending = if rng.chance(0.3) { "\r\n" } else { "\n" }
  has_notes = rng.chance(0.2)
  var text = if rng.chance(0.2) { "\u{feff}" } else { "" }
  text.add(deliveries_header.trim() + if has_notes { ",notes" } else { "" })
  for row in rows {
    if rng.chance(0.01) { text.add(ending) }
    text.add("{ending}{row}{if has_notes { ",ठीक" } else { "" }}")
  }

  if rows.is_empty() or rng.chance(0.7) { text.add(ending) }
  text.into_bytes()
}

test "sound books give the plain reader's histories" (seed: u32) {
  var rng = random.new(seed)
  (agents, days) = match rng.below(4) {
    0 => (rng.between(500, 600), rng.below(4))
    1 => (rng.between(1, 5), rng.below(200))
    else => (rng.between(1, 70), rng.below(40))
  }

  stands = network_of(agents)
  bytes = any_file(edit rng, any_rows(edit rng, agents, days))
  found = read_quickly(bytes, stands, any_cuts(edit rng))
  expect found is not none and found == read_plainly(bytes, stands)
}

test "damaged books are never read in another way" (seed: u32) {
  var rng = random.new(seed)
  stands = network_of(20)
  sound = any_file(edit rng, any_rows(edit rng, 20, 2))
  for _ in 0..20 {
    var bytes = copy sound
    at = rng.below(bytes.size)
    byte = rng.choice(concat(["0159,-/: \"\r\nAnoy\0", [0x8a, 0xff]])) else 0
    match rng.below(3) {
      0 => bytes[at] = byte
      1 => bytes.insert(at, byte)
      else => { bytes.remove(at) }
    }

    found = read_quickly(bytes, stands, any_cuts(edit rng))
    expect found is none or found == read_plainly(bytes, stands)
  }
}

test "a repeated day is noticed wherever it is" (seed: u32) {
  var rng = random.new(seed)
  agents = rng.between(1, 20)
  var rows = any_rows(edit rng, agents, rng.between(1, 80))
  row = copy (rng.choice(rows) else return)
  repeat = "{row[..11]}{row[11..].cut(',').0},{any_delivery(edit rng)}"
  rows.insert(rng.between(0, rows.size), repeat)
  expect read_quickly(any_file(edit rng, rows), network_of(agents), any_cuts(edit rng)) is none
}

test "a line inside a quoted cell isn't taken for a row" {
  opening = each("\"", "\"lost")
  text =
    "{deliveries_header}2027-01-01,A0,{opening}\n2027-01-02,A0,50,0,\n\",,no\n2027-01-03,A0,50,5,\n"
  stands = network_of(1)
  found = read_quickly(text, stands, Cuts { workers: each(1..6), piece_size: each(30, 50, 200) })
  expect found is none or found == read_plainly(text, stands)
}

test "an id with a comma or a quote is only found if it's quoted" {
  (quoted, bare) = each((`"A,1"`, "A,1"), (`"A""1"""`, `A"1"`))
  stands = network.read_agents("agent,name,district,van\n{quoted},,D,V\n")
  cuts = Cuts { workers: 1, piece_size: 100 }
  sound = "{deliveries_header}2027-01-01,{quoted},50,5,\n"
  found = read_quickly(sound, stands, cuts)
  expect found is not none and found == read_plainly(sound, stands)
  expect read_quickly("{deliveries_header}2027-01-01,{bare},50,5,\n", stands, cuts) is none
}

test "a file that's cut off inside a CR LF is refused by both readers" {
  (text, stands) = ("{deliveries_header}2027-01-01,A0,50,5,\r", network_of(1))
  expect read_plainly(text, stands) is none
  expect read_quickly(text, stands, Cuts { workers: 1, piece_size: 100 }) is none
}

test "cores can add their batches in any order" {
  var rng = random.new(3)
  stands = network_of(3)
  bytes = any_file(edit rng, any_rows(edit rng, 3, 110))
  expected = read_plainly(bytes, stands)
  simulate(() => {
    expect read_quickly(bytes, stands, Cuts { workers: 3, piece_size: 500 }) == expected
  })
}

// Everything that a network says of each agent.
fn listing(stands: Network) -> List<Text> {
  List.filled_by(stands.agents.size, at => {
    (id, agent) = (stands.id(at), stands.agents[at])
    places = "{agent} {stands.districts[agent.district].name} {stands.vans[agent.van]}"
    "{id} {stands.find_agent(id) else -1} {stands.name(at)} {places}"
  })
}

test "agents are read as the plain reader does, unless a row is odd" (seed: u32) {
  var rng = random.new(seed), rows = ["agent,name,district,van"].map(row => "{row}")
  districts = ["D1", " D1", "\u{095e}", "\u{092b}\u{093c}", "\"D,2\""]
  for agent in 0..rng.between(1, 60) {
    rows.push("{id_of(agent)},स्टॉल {agent},{districts[rng.below(5)]},V{rng.below(9)}")
  }

  is_odd = rng.chance(0.5)
  odd_rows = ["A0,,D,V", "B,\"x\nC,,D,V\n\",D,V", "B,,,V", "B,,D", "", "\u{feff}A0,,D,V"]
  if is_odd {
    rows.insert(rng.between(0, rows.size), odd_rows[rng.below(6)])
  }

  text = rows.join("\n")
  Cuts { workers, piece_size } = any_cuts(edit rng)
  split = Split { file_size: text.size, piece_size, workers }
  found = read_agents((at, edit buffer) => read_from(text, at, edit buffer), split) catch _ {
    expect is_odd
    return
  }

  expect listing(found) == listing(network.read_agents(text))
}

fn any_spelling(edit rng: random.Rng, name: Str) -> Text {
  var typed = ""
  for part in name.words() {
    typed.add(if rng.chance(0.5) { part.upper_ascii() } else { part })
    if rng.chance(0.2) { typed.add("\u{200b}") }
  }

  typed
}

test "in either reader, a district or a van is its first spelling, however it's typed" (seed: u32) {
  // Each word is typed in capitals or not, and may end invisibly. Only A to Z have a case, so these
  // all differ.
  names = ["s i t a pur", "s i t a", "a z - 1", "a z पुर", "é a", "É a", "@ a", "` a"]
  var rng = random.new(seed), typed = copy agents_header, even = copy typed
  var districts = Map<Int, Text>(), vans = Map<Int, Text>()
  for agent in 0..rng.between(1, 60) {
    (d, v) = (rng.below(names.size), rng.below(names.size))
    (district, van) = (any_spelling(edit rng, names[d]), any_spelling(edit rng, names[v]))
    typed.add("A{agent},,{district},{van}\n")
    even.add("A{agent},,{districts.get_or_insert(d, district)},{vans.get_or_insert(v, van)}\n")
  }

  expected = network.read_agents(even)
  expect expected.districts.size == districts.size and expected.vans.size == vans.size
  Cuts { workers, piece_size } = any_cuts(edit rng)
  split = Split { file_size: typed.size, piece_size, workers }
  var found = read_agents((at, edit buffer) => read_from(typed, at, edit buffer), split)
  expect listing(found) == listing(expected)
  expect listing(network.read_agents(typed)) == listing(expected)

  // A market goes to that district alone, in any spelling.
  drawn = districts.keys()
  chosen = rng.below(drawn.size)
  found.read_markets("district,day\n{any_spelling(edit rng, names[drawn[chosen]])},friday\n")
  for at, district in found.districts { expect (district.weekly_markets != 0) == (at == chosen) }
}

// These agents fill two stripes and begin a third.
test "a repeated day is noticed in any stripe, whichever cores read its rows" {
  stands = network_of(1030)
  var rows = List<Text>()
  for day in 1..=2 {
    for agent in 0..1030 { rows.push("2027-01-0{day},{id_of(agent)},50,{agent % 3},\n") }
  }

  cuts = Cuts { workers: 3, piece_size: 4000 }
  expected = read_plainly(deliveries_header + rows.join(""), stands)
  expect expected is not none
    and read_quickly(deliveries_header + rows.join(""), stands, cuts) == expected

  // The second row goes on a page, through the CSV reader, or among the strays.
  (agent, cells) = (each(0, 511, 512, 1029), each("50,,no", "\"50\",0,", "20000,0,"))
  rows.push("2027-01-01,{id_of(agent)},{cells}\n")
  expect read_quickly(deliveries_header + rows.join(""), stands, cuts) is none
}

test "cores that race for the stripes count each row once" {
  stands = network_of(520)
  var rows = List<Text>()
  for day in 1..=28 {
    for agent in [0, 511, 512, 519] {
      rows.push("2027-01-{day.zero_pad(2)},{id_of(agent)},50,{day % 3},\n")
    }
  }

  (sound, cuts) = (deliveries_header + rows.join(""), Cuts { workers: 3, piece_size: 300 })
  expected = read_plainly(sound, stands)
  simulate(() => {
    expect expected is not none and read_quickly(sound, stands, cuts) == expected
    expect read_quickly(sound + rows[2], stands, cuts) is none
  })
}
