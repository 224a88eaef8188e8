// These tests run the real main on a simulated machine.
import csv
import random
import server/scenarios { CommandResult, read_file_bytes, run_command, start_command, write_file }
import ./fixtures { agents_header, date_of, deliveries_header, limits_header }
import ./limits { Limits }
import ./plain { Day }

// One of the files in the folder that a command is given.
data Book { name: Text, bytes: List<u8> }

// Runs the scene on a machine whose folder `books` has just these files.
fn with_books(books: [Book], scene: fn()) {
  paths = books.map(book => "books/{book.name}")
  files = List.filled_by(books.size, at => (paths[at][..], books[at].bytes[..]))
  scenarios.run(main, autostart: false, files: files, scene)
}

const sample = embed "../sample/"

fn sample_books() -> List<Book> { sample.map(((name, bytes)) => Book { name, bytes }) }

// Each word of `stands` is an id, a district and a van, and each of `market_days` is a row of
// markets.csv. `rows` are those of deliveries.csv. Without `names`, agent A is called "Stand A".
fn books_of(stands: Str, market_days: Str, rows: [Text], names: [Str] = []) -> List<Book> {
  var listed = "agent,district,van,name\n"
  for at, stand in stands.words().list() {
    listed.add("{stand},{names.get(at) else "Stand {stand.cut(',').0}"}\n")
  }

  [
    Book { name: "agents.csv", bytes: listed.into_bytes() },
    Book { name: "markets.csv", bytes: concat(["district,day\n", as_rows(market_days)]) },
    Book { name: "deliveries.csv", bytes: concat([deliveries_header, rows.join("")]) },
  ]
}

fn as_rows(words: Str) -> Text { words.replace(" ", "\n") }

// An agent's rows of deliveries.csv, for one day after another. Each word of `days` has a row's
// last three cells.
fn daily_rows(agent: Str, days: Str, from: Str = "2026-12-01") -> Text {
  var rows = ""
  for at, cells in days.words().list() {
    rows.add("{date_of(from, days_later: at)},{agent},{cells}\n")
  }

  rows
}

// Days for `daily_rows`.
fn sold_out(days: Size, copies: Int) -> Text { "{copies},0, ".repeat(days) }

// Adds a file to the folder, or replaces one.
fn write_book(name: Str, bytes: [u8]) { write_file("books/{name}", bytes) }

// Adds to the end of one of the folder's files.
fn extend_book(name: Str, more: [u8]) {
  bytes = read_file_bytes("books/{name}") else panic("the folder has that file")
  write_book(name, concat([bytes, more]))
}

// Each word is a row.
fn write_limits(rows: Str) { write_book("limits.csv", limits_header + as_rows(rows)) }

fn write_vans(rows: Str) { write_book("vans.csv", "van,capacity\n" + as_rows(rows)) }

// Writes both of those files, for agents A0, A1, … and vans V0, V1, ….
fn write_limits_and_vans(limits: Limits) {
  var rows = "", vans = ""
  for agent, limit in limits.agents {
    rows.add("A{agent},,,{limit.minimum},{limit.maximum.map(copies => "{copies}") else ""} ")
  }

  for van, capacity in limits.capacities {
    if capacity is some(copies) { vans.add("v{van},{copies} ") }
  }

  write_limits(rows)
  write_vans(vans)
}

// Plans for this day of January 2027, in bundles of 25.
fn plan_for(day: Int, print_run: Int, reserve: Int = 0, serves_all: Bool = false) -> CommandResult {
  date = "2027-01-{day.zero_pad(2)}"
  run_command(
    "plan books --date {date} --print-run {print_run} --bundle 25 --reserve {reserve}"
      + if serves_all { " --serve-all" } else { "" }
  )
}

fn demand_table(rows: [Str]) -> CommandResult {
  headings = "agent,days,sellouts,average_sold,ordinary_demand,market_demand,warning"
  CommandResult { stdout: "{headings}\n{rows.join("\n")}\n" }
}

fn refused(exit_code: u8, message: Str) -> CommandResult {
  CommandResult { exit_code, stderr: "copies: {message}\n" }
}

test "the sample's demand" with scenarios {
  expected = """
    agent,days,sellouts,average_sold,ordinary_demand,market_demand,warning
    S1,14,1,123.4,119.1,154.5,
    S2,14,12,99.4,108.5,125.2,always sold out on market days
    S3,14,0,34.7,33.7,41.0,
    H1,13,2,82.3,79.1,125.2,always sold out on market days
    H2,13,13,50.0,64.2,64.2,always sold out
    H3,0,0,,79.1,125.2,no history

    """
  with_books(sample_books(), () => {
    expect run_command("demand books") == CommandResult { stdout: expected }
  })
}

test "an id can't add a cell to the demand's CSV, or run as a formula" with scenarios {
  with_books(sample_books(), () => {
    extend_book("agents.csv", "\"H,4\",,हरदोई,V\n=1+1,,हरदोई,V\n")
    rows = csv.rows(run_command("demand books").stdout, ',')
    expect rows.all(row => row.size == 7) and rows[7..].map(row => row[0]) == ["H,4", "'=1+1"]
  })
}

test "bad books are refused, and nothing is printed" with scenarios {
  with_books(sample_books(), () => {
    write_book("deliveries.csv", deliveries_header + "2027-01-02,S1,50,51,\n")
    expect run_command("demand books")
      == refused(1, "deliveries.csv, line 2: 51 copies were returned, but only 50 were delivered")

    write_book("deliveries.csv", deliveries_header)
    expect run_command("demand books")
      == refused(1, "deliveries.csv: no delivery has both arrived and had its returns counted")

    write_book("markets.csv", "district\n")
    expect run_command("demand books") == refused(1, "markets.csv: there's no column named \"day\"")
    expect run_command("demand x") == refused(2, "\"x/agents.csv\": no such file or folder")
  })
}

test "a byte that isn't UTF-8 is a mistake in the books, with its line" with scenarios {
  with_books(sample_books(), () => {
    extend_book("deliveries.csv", concat(["2027-01-08,S1,50,5,", [0xa0], "\n"]))
    expect run_command("demand books") == refused(1, "deliveries.csv, line 72: it isn't UTF-8 text")
  })
}

test "a reader that goes away ends the tool with 141" with scenarios {
  with_books(sample_books(), () => {
    process = start_command("demand books")
    process.close_output()
    expect process.wait_for_exit(1m) == 141
  })
}

test "the sample's packing lists" with scenarios {
  expected = """
    Van UP34-1021, 2027-01-08: 13 bundles of 25
    bundles  copies  demand  agent  name
          6     150     155  S1     गुप्ता न्यूज़ एजेंसी, सीतापुर (market day)
          5     125     125  S2     रेलवे बुक स्टॉल, सीतापुर (market day) (always sold out on market days)
          2      50      41  S3     वर्मा पान भंडार, सीतापुर (market day)

    Van UP30-0457, 2027-01-08: 9 bundles of 25
    bundles  copies  demand  agent  name
          3      75      79  H1     अंसारी पेपर सेंटर, हरदोई (always sold out on market days)
          3      75      64  H2     बस अड्डा स्टॉल, हरदोई (always sold out)
          3      75      79  H3     मिश्रा जनरल स्टोर, हरदोई (no history)

    Allocated 550 + reserve 10 = print run 560

    """

  with_books(sample_books(), () => {
    expect run_command("plan books --date 2027-01-08 --print-run 560 --bundle 25 --reserve 10")
      == CommandResult { stdout: expected }
  })
}

test "a run that isn't whole bundles is refused, with reserves that would do" with scenarios {
  plan = "plan books --date 2027-01-08 --print-run 560 --bundle 25"
  uneven = "the print run less the reserve isn't whole bundles of 25"
  with_books(sample_books(), () => {
    expect run_command(plan) == refused(2, "{uneven}; try --reserve 10")
    expect run_command("{plan} --reserve 50") == refused(2, "{uneven}; try --reserve 35 or 60")
    expect run_command("{plan} --reserve 585")
      == refused(2, "the reserve is more than the print run")
    expect run_command("{plan} --reserve 560").stdout
      .ends_with("Allocated 0 + reserve 560 = print run 560\n")
  })
}

test "days when the van never arrived don't change the lists" with scenarios {
  plan = "plan books --date 2027-01-08 --print-run 500 --bundle 5"
  missed = "2026-12-01,S1,150,150,no\n2026-12-04,S1,0,0,\n2026-12-01,H3,50,50,no\n"
  with_books(sample_books(), () => {
    before = run_command(plan)
    extend_book("deliveries.csv", missed)
    expect before.exit_code == 0 and run_command(plan) == before
  })
}

// Every id, district and van has a nukta, typed as two characters.
const small_books: List<(Text, Text)> = [
  ("agents.csv", "agent,name,district,van\n{fa}1,x,{fa}D,{fa}V\n{fa}2,y,{fa}D,{fa}V"),
  ("markets.csv", "district,day\n{fa}D,शुक्रवार\n{fa}D,2027-01-02"),
  ("deliveries.csv", "{deliveries_header}2027-01-01,{fa}1,50,5,yes\n2027-01-02,{fa}2,20,0,"),
  ("limits.csv", "agent,from,to,minimum,maximum\n{fa}1,,,,40\n{fa}2,,,30,"),
  ("vans.csv", "van,capacity\n{fa}V,70"),
]

const fa = "\u{092b}\u{093c}"

const small_plan = "plan books --date 2027-01-08 --print-run 70 --bundle 5"

// The small books, once `retype` has changed each line. It gets the file's name and the line's
// number too.
fn retyped(retype: fn(Str, Int, Str) -> List<u8>) -> List<Book> {
  small_books.map(((name, text)) => {
    var bytes = List<u8>()
    for at, line in text.lines() { bytes.extend(concat([retype(name, at + 1, line), "\n"])) }
    Book { name, bytes }
  })
}

test "the spaces around a cell, and how a nukta is typed, change nothing" (seed: u32)
    with scenarios {
  var rng = random.new(seed)
  spaces = ["", "", "", "", " ", "\t", "\u{a0}", "\u{2009}"]
  untidy = retyped((_, _, line) => {
    cells = line.split(',').map(cell => {
      typed = cell.replace(fa, if rng.chance(0.5) { "\u{095e}" } else { fa })
      "{spaces[rng.below(8)]}{typed}{spaces[rng.below(8)]}"
    })

    cells.join(",").into_bytes()
  })

  with_books(retyped((_, _, line) => copy line.bytes), () => {
    expected = run_command(small_plan)
    for book in untidy { write_book(book.name, book.bytes) }
    expect expected.exit_code == 0 and run_command(small_plan) == expected
  })
}

test "damage to any line is refused, with its file and its number" with scenarios {
  (file, number) = (small_books[each(0..3)].0, each(2..=3))
  damage: u8 = each(0x80, 0xe0, 0xff, '"', ',', '\r')
  is_at_start = each(true, false)
  books = retyped((name, at, line) => {
    if name != file or at != number { return copy line.bytes }
    if is_at_start { concat([[damage], line]) } else { concat([line, [damage], " "]) }
  })

  with_books(books, () => {
    found = run_command(small_plan)
    expect found.exit_code == 1 and found.stdout == ""
    expect found.stderr.starts_with("copies: {file}, line {number}: ")
  })
}

test "ditto marks are refused in every book, even in its header" with scenarios {
  (file, first) = (small_books[each(0..5)].0, each(1..=2))
  is_at_start = each(true, false)
  books = retyped((name, at, line) => {
    note = if name == file and at >= first { "\"" } else { "note" }
    concat(if is_at_start { [note, ",", line] } else { [line, ",", note] })
  })

  with_books(books, () => {
    found = run_command(small_plan)
    expect found.exit_code == 1 and found.stdout == ""
    expect found.stderr.starts_with("copies: {file}, line {first}: ")
  })
}

// Adds an agent's rows for January, and returns the days that say something. Both kinds of day
// begin with returns, so that no gap has to be filled.
fn add_any_month(edit rng: random.Rng, edit rows: Text, agent: Int) -> List<Day> {
  usual = rng.between(5, 120)
  var days = List<Day>()
  for day in 1..=rng.between(2, 20) {
    is_market = day % 7 == 1  // a Friday
    readers = usual + rng.below(15) + if is_market { 20 } else { 0 }
    delivered = if day <= 2 { readers + 3 } else { usual + 10 * rng.below(3) }
    sold = min(readers, delivered)
    rows.add("2027-01-{day.zero_pad(2)},A{agent},{delivered},")
    if day > 2 and rng.chance(0.1) {
      rows.add("{delivered},no\n")
    } else {
      rows.add("{delivered - sold},\n")
      days.push(Day { is_market, sold, is_sellout: sold == delivered })
    }
  }

  days
}

test "the printed lists match the plain version" (seed: u32, is_market: Bool) with scenarios {
  expect_plain_lists(seed, is_market, has_limits: false)
}

test "so do those with limits, or else both refuse" (seed: u32, is_market: Bool) with scenarios {
  expect_plain_lists(seed, is_market, has_limits: true)
}

test "so do those that serve all" (seed: u32, has_limits: Bool) with scenarios {
  expect_plain_lists(seed, is_market: false, has_limits: has_limits, serves_all: true)
}

fn expect_plain_lists(seed: u32, is_market: Bool, has_limits: Bool, serves_all: Bool = false) {
  var rng = random.new(seed), stands = "", rows = ""
  (count, size, reserve) = (rng.between(1, 20), rng.between(5, 30), rng.below(40))
  is_short = serves_all and rng.chance(0.7)
  bundles = rng.below(if is_short { 3 * count } else { 150 * count / size })
  curves = List.filled_by(count, agent => {
    stands.add("A{agent},D,V{agent % 3} ")
    fitted = plain.fit_one(add_any_month(edit rng, edit rows, agent))
    (if is_market { fitted.market } else { fitted.ordinary }) else panic("it has both kinds")
  })

  vans = min(count, 3)
  promised = if has_limits {
    plain.any_limits(edit rng, count, vans, 200)
  } else {
    plain.no_limits(count)
  }

  with_books(books_of(stands, "D,friday", [rows], names: List<Str>.filled(count, "")), () => {
    if has_limits { write_limits_and_vans(promised) }
    date = if is_market { "2027-01-22" } else { "2027-01-23" }
    total = bundles * size + reserve
    found = run_command(
      "plan books --date {date} --print-run {total} --bundle {size} --reserve {reserve}"
        + if serves_all { " --serve-all" } else { "" }
    )

    held = plain.hand_out(curves, promised, bundles, size, serves_all) else {
      expect has_limits and found.exit_code == 2 and found.stdout == ""
      return
    }

    var expected = List<Text>()
    for van in 0..vans {
      stops = List.filled_by(count, agent => agent).filter(agent => agent % 3 == van)
      expected.push("V{van}, {stops.sum(agent => held[agent])}")
      for agent in stops { expected.push("A{agent} {held[agent]} {held[agent] * size}") }
    }

    printed = found.stdout
    expect printed.ends_with("Allocated {bundles * size} + reserve {reserve} = print run {total}\n")
    expect printed.lines().filter_map(line => load_on(line)) == expected
  })
}

// What a line of a packing list gives to a van or an agent.
fn load_on(line: Str) -> Text? {
  match line.words().list() {
    ["Van", van, _, bundles, ..] => "{van} {bundles}"
    [bundles, copies, _, agent, "D", ..] => "{agent} {bundles} {copies}"
    else => none
  }
}

test "a fair is a floor for six ordinary sellouts, and not for seven" with scenarios {
  stands = "A,Sitapur,V1 B,Sitapur,V1 C,Sitapur,V1 D,Hardoi,V1"
  fairs = "Sitapur,2026-12-21 " + List.filled_by(7, at => "Hardoi,2026-12-0{at + 1}").join(" ")
  rows = [
    daily_rows("A", sold_out(7, 50)) + daily_rows("A", "350,50,", from: "2026-12-21"),
    daily_rows("B", sold_out(6, 50)) + daily_rows("B", "350,50,", from: "2026-12-21"),
    daily_rows("C", sold_out(6, 50) + "50,0,no") + daily_rows("C", "350,50,", from: "2026-12-21"),
    daily_rows("D", sold_out(7, 10)) + daily_rows("D", "110,10,", from: "2026-12-21"),
  ]

  with_books(books_of(stands, fairs, rows), () => {
    expect run_command("demand books") == demand_table([
      "A,8,7,81.3,63.9,300.0,always sold out on ordinary days",
      "B,7,6,85.7,300.0,300.0,always sold out on ordinary days",
      "C,7,6,85.7,300.0,300.0,always sold out on ordinary days",
      "D,8,7,21.3,100.0,100.0,always sold out on market days",
    ])
  })
}

test "one fair doesn't take a larger stand's bundles on an ordinary day" with scenarios {
  rows = [
    daily_rows("A", sold_out(14, 50)) + daily_rows("A", "350,50,", from: "2026-12-21"),
    daily_rows("B", "250,50, 250,42, 250,55, 250,47, 250,58, 250,45, 250,53,"),
  ]

  expected = """
    Van V1, 2027-01-08: 11 bundles of 25
    bundles  copies  demand  agent  name
          3      75      65  A      Stand A, Sitapur (always sold out on ordinary days)
          8     200     200  B      Stand B, Hardoi

    Allocated 275 + reserve 10 = print run 285

    """

  with_books(books_of("A,Sitapur,V1 B,Hardoi,V1", "Sitapur,2026-12-21", rows), () => {
    expect plan_for(8, 285, 10) == CommandResult { stdout: expected }
  })
}

test "a day when the shop was shut counts as a missed van does" with scenarios {
  stands = "A,Sitapur,V1 B,Sitapur,V1 C,Sitapur,V1 D,Sitapur,V1"
  rows = [
    daily_rows("A", sold_out(29, 50) + "50,50,"),
    daily_rows("B", sold_out(29, 50) + "50,50,no"),
    daily_rows("C", "125,25, 125,125, 125,15, 125,35, 125,125,"),
    daily_rows("D", "50,50, 50,50, 50,50,"),
  ]

  with_books(books_of(stands, "", rows), () => {
    expect run_command("demand books") == demand_table([
      "A,29,29,50.0,66.0,66.0,always sold out",
      "B,29,29,50.0,66.0,66.0,always sold out",
      "C,3,0,100.0,100.0,100.0,",
      "D,3,0,0.0,0.0,0.0,",
    ])
  })
}

test "a shut day needs more other days of its kind, which average 20" with scenarios {
  stands = "A,Sitapur,V1 B,Sitapur,V1 C,Sitapur,V1 D,Sitapur,V1 E,Sitapur,V1"
  rows = [
    daily_rows("A", "25,6, 25,4, 25,25,"),
    daily_rows("B", "25,6, 25,5, 25,25,"),
    daily_rows("C", "50,20, 50,50, 50,20, 50,50,"),
    daily_rows("D", "125,25, 125,25, 125,25,") + daily_rows("D", "125,125,", from: "2026-12-21"),
    daily_rows("E", sold_out(7, 50) + "50,50,") + daily_rows("E", "350,50,", from: "2026-12-21"),
  ]

  with_books(books_of(stands, "Sitapur,2026-12-21", rows), () => {
    expect run_command("demand books") == demand_table([
      "A,2,0,20.0,20.0,20.0,",
      "B,3,0,13.0,13.0,13.0,",
      "C,4,0,15.0,15.0,15.0,",
      "D,4,0,75.0,100.0,0.0,",
      "E,8,7,81.3,63.9,300.0,always sold out on ordinary days",
    ])
  })
}

// A stand's December, in which Fridays are market days. Many average about 20 copies, and on up to
// half of their days nothing is sold.
fn any_december(edit rng: random.Rng) -> List<Day> {
  usual = [3, 19, 20, 21, 100, 20_000][rng.below(6)]
  (unsold_share, sellout_share) = (rng.float() * 0.6, [0.0, 0.5, 1.0][rng.below(3)])
  List.filled_by(rng.between(1, 31), at => {
    is_market = at % 7 == 3
    if rng.chance(unsold_share) { return Day { is_market, sold: 0 } }
    Day { is_market, sold: usual + rng.between(-1, 1), is_sellout: rng.chance(sellout_share) }
  })
}

test "shut days are as if marked no, and any other day of no sales counts" (seed: u32)
    with scenarios {
  var rng = random.new(seed), rows = List<Text>(), marked = List<Text>(), counted = List<Text>()
  for agent in ["A", "B", "C", "D"] {
    days = any_december(edit rng)
    rows.push(daily_rows(agent, days.map(day => day.cells()).join(" ")))
    marks = days.map(day => day.cells() + if plain.is_shut(day, days) { "no" } else { "" })
    marked.push(daily_rows(agent, marks.join(" ")))
    counted.push("{days.count(day => not plain.is_shut(day, days))}")
  }

  plan = "plan books --date 2027-01-0{rng.between(7, 8)} --print-run 300 --bundle 5"
  with_books(books_of("A,D,V B,D,V C,D,V D,D,V New,D,V", "D,friday", rows), () => {
    (demands, lists) = (run_command("demand books"), run_command(plan))
    expect csv.rows(demands.stdout, ',')[1..5].map(row => row[1]) == counted
    write_book("deliveries.csv", deliveries_header + marked.join(""))
    expect run_command("demand books") == demands
    expect lists.exit_code == 0 and run_command(plan) == lists
  })
}

test "sales that vary by more than a third are flagged, and still count" with scenarios {
  stands = "A,Sitapur,V1 B,Sitapur,V1 C,Sitapur,V1 D,Sitapur,V1 E,Sitapur,V1 F,Sitapur,V1"
  rows = [
    daily_rows("A", "100,4, 100,0, 100,9, 1000,6, 100,0, 100,3, 100,11, 100,0,"),
    daily_rows("B", "100,60, 100,20,"),
    daily_rows("C", "100,61, 100,19,"),
    daily_rows("D", "50,40, 50,21,"),
    daily_rows("E", "50,40, 50,20,"),
    daily_rows("F", "125,25, 125,25, 125,25,") + daily_rows("F", "350,50,", from: "2026-12-21"),
    daily_rows("G", "100,0, 100,0, 1000,0,"),
  ]

  with_books(books_of("{stands} G,Hardoi,V1 H,Hardoi,V1", "Sitapur,2026-12-21", rows), () => {
    found = run_command("demand books")
    expect found == demand_table([
      "A,8,3,208.4,273.4,273.4,uneven sales",
      "B,2,0,60.0,60.0,60.0,",
      "C,2,0,60.0,60.0,60.0,uneven sales",
      "D,2,0,19.5,19.5,19.5,",
      "E,2,0,20.0,20.0,20.0,uneven sales",
      "F,4,0,150.0,100.0,300.0,",
      "G,3,3,400.0,1250.0,1250.0,uneven sales",
      "H,0,0,,1250.0,1250.0,no history",
    ])
  })
}

test "a list warns of uneven sales, but not of a shut day" with scenarios {
  rows = [
    daily_rows("A", "100,20, 100,24, 100,16, 150,110,")
      + daily_rows("A", "150,30,", from: "2026-12-11"),
    daily_rows("B", "100,20, 100,100, 100,16, 150,30, 100,24,"),
  ]

  expected = """
    Van V1, 2027-01-08: 8 bundles of 25
    bundles  copies  demand  agent  name
          3      75      80  A      Stand A, Sitapur (market day) (uneven sales)
          5     125     120  B      Stand B, Sitapur (market day)

    Allocated 200 + reserve 0 = print run 200

    """

  with_books(books_of("A,Sitapur,V1 B,Sitapur,V1", "Sitapur,friday", rows), () => {
    expect plan_for(8, 200) == CommandResult { stdout: expected }
  })
}

const ten_stands = "A,D,V B,D,V C,D,V D,D,V E,D,V F,D,V G,D,V H,D,V I,D,V J,D,V"

// A has these days, and each of the nine other stands has those.
fn one_against_nine(own: Str, others: Str) -> List<Text> {
  "A B C D E F G H I J".words()
    .map(agent => daily_rows(agent, if agent == "A" { own } else { others }))
}

test "a rush doesn't cost a stand its papers on a short night" with scenarios {
  month = "125,20, 125,25, 125,30, 125,35, 125,15, ".repeat(6)
  expected = """
    Van V, 2027-01-08: 36 bundles of 25
    bundles  copies  demand  agent  name
          4     100     128  A      Stand A, D (uneven sales)
          4     100     100  B      Stand B, D
          4     100     100  C      Stand C, D
          4     100     100  D      Stand D, D
          4     100     100  E      Stand E, D
          4     100     100  F      Stand F, D
          3      75     100  G      Stand G, D
          3      75     100  H      Stand H, D
          3      75     100  I      Stand I, D
          3      75     100  J      Stand J, D

    Allocated 900 + reserve 0 = print run 900

    """

  with_books(books_of(ten_stands, "", one_against_nine(month + "1000,25,", month)), () => {
    expect plan_for(8, 900) == CommandResult { stdout: expected }
  })
}

test "uneven ordinary days don't cost a stand its market-day papers" with scenarios {
  uneven = "125,25, 125,75, {"125,123, ".repeat(4)}125,75, ".repeat(4)
  steady = "125,35, {"125,107, ".repeat(6)}125,15, {"125,107, ".repeat(6)}".repeat(2)
  expected = """
    Van V, 2027-01-12: 36 bundles of 25
    bundles  copies  demand  agent  name
          3      75     100  A      Stand A, D (market day)
          4     100     100  B      Stand B, D (market day)
          4     100     100  C      Stand C, D (market day)
          4     100     100  D      Stand D, D (market day)
          4     100     100  E      Stand E, D (market day)
          4     100     100  F      Stand F, D (market day)
          4     100     100  G      Stand G, D (market day)
          3      75     100  H      Stand H, D (market day)
          3      75     100  I      Stand I, D (market day)
          3      75     100  J      Stand J, D (market day)

    Allocated 900 + reserve 0 = print run 900

    """

  with_books(books_of(ten_stands, "D,tuesday", one_against_nine(uneven, steady)), () => {
    expect plan_for(12, 900) == CommandResult { stdout: expected }
  })
}

test "a bad day doesn't send a demand far up" with scenarios {
  rows = [
    daily_rows("A", sold_out(60, 50)),
    daily_rows("B", sold_out(59, 50) + "50,45,"),
    daily_rows("C", sold_out(29, 15) + "15,15,"),
    daily_rows("D", sold_out(18, 100) + "100,99, 100,99,"),
    daily_rows("E", sold_out(18, 100) + "100,1, 100,1,"),
  ]

  with_books(books_of("A,D,V B,D,V C,D,V D,D,V E,D,V", "", rows), () => {
    expect run_command("demand books") == demand_table([
      "A,60,60,50.0,66.8,66.8,always sold out",
      "B,60,59,49.3,71.4,71.4,",
      "C,30,29,14.5,22.2,22.2,",
      "D,20,18,90.1,110.0,110.0,",
      "E,20,18,99.9,111.7,111.7,",
    ])
  })
}

test "each kind of day has its own limit on its spread, and a stand-in follows" with scenarios {
  fairs = "D,2026-12-21 D,2026-12-22 D,2026-12-23"
  rows = [
    daily_rows("A", sold_out(14, 50)) + daily_rows("A", "350,290, 350,50,", from: "2026-12-21"),
    daily_rows("B", "25,15, 25,15, " + sold_out(4, 25))
      + daily_rows("B", "400,10, 400,20, 400,0,", from: "2026-12-21"),
  ]

  with_books(books_of("A,D,V B,D,V C,D,V", fairs, rows), () => {
    expect run_command("demand books") == demand_table([
      "A,16,14,66.3,74.0,180.0,uneven sales",
      "B,9,5,143.3,22.1,398.7,uneven sales",
      "C,0,0,,74.0,180.0,no history",
    ])
  })
}

test "a capital letter doesn't split a van or a district, but does an id" with scenarios {
  plan = "plan books --date 2027-01-08 --print-run 425 --bundle 10 --reserve 5"
  stands = "A,Sitapur,UP34-1021 B,Hardoi,UP30-0457 a,sitapur,up34-1021 N,SITAPUR,Up34-1021"
  rows = [
    daily_rows("A", "100,20, 100,24, 100,16, 150,20,"),
    daily_rows("B", "50,10, 50,12, 50,8,"),
    daily_rows("a", "100,30, 100,34, 100,26, 150,30,"),
  ]

  expected = """
    Van UP34-1021, 2027-01-08: 38 bundles of 10
    bundles  copies  demand  agent  name
         13     130     130  A      Stand A, Sitapur (market day)
         12     120     120  a      Stand a, Sitapur (market day)
         13     130     130  N      Stand N, Sitapur (market day) (no history)

    Van UP30-0457, 2027-01-08: 4 bundles of 10
    bundles  copies  demand  agent  name
          4      40      40  B      Stand B, Hardoi

    Allocated 420 + reserve 5 = print run 425

    """

  with_books(books_of(stands, "SitaPur,friday", rows), () => {
    expect run_command(plan) == CommandResult { stdout: expected }
  })
}

// Four stands on two vans. Their ordinary demands are 290, 33, 150 and 80.
fn four_stands() -> List<Book> {
  stands = "S1,Sitapur,UP34-1021 S2,Sitapur,UP34-1021 H1,Hardoi,UP30-0457 H2,Hardoi,UP30-0457"
  names = ["Station stall", "Paan shop", "Bus stand", "General store"]
  rows = [
    daily_rows("S1", "400,10, 300,4, 300,16, 300,8, 300,12,", from: "2027-01-01"),
    daily_rows("S2", "25,0, 25,0, 25,0, 25,0, 25,0,", from: "2027-01-01"),
    daily_rows("H1", "175,27, 175,19, 175,34, 175,23, 175,22,", from: "2027-01-01"),
    daily_rows("H2", "100,22, 100,15, 100,26, 100,18, 100,19,", from: "2027-01-01"),
  ]

  books_of(stands, "Sitapur,friday", rows, names)
}

test "limits that can't be met are refused, with what to change" with scenarios {
  with_books(four_stands(), () => {
    write_limits("S1,,,160, S2,,,30, H1,,,26,")
    expect plan_for(7, 270, 20)
      == refused(2, "the minimums need 275 copies, but the print run less the reserve is 250")
    expect plan_for(7, 295, 20).exit_code == 0

    write_limits("H2,,,30,40 H1,,,1,24 S1,,,900,")
    expect plan_for(7, 500) == refused(
      2,
      "agent \"H1\" can't get whole bundles of 25 between its minimum and its maximum",
    )

    write_limits("S1,,,,0 S2,,,,0 H1,,,,0 H2,,,,74")
    expect plan_for(7, 507, 7) == too_large(457)
    expect plan_for(7, 507, 457).stdout.ends_with("Allocated 50 + reserve 457 = print run 507\n")
  })
}

fn too_large(reserve: Int) -> CommandResult {
  refused(
    2,
    "the agents and vans can't take the print run less the reserve; try --reserve {reserve}",
  )
}

test "a mistake in the limits stops a plan on any date, but never the demand" with scenarios {
  with_books(four_stands(), () => {
    demands = run_command("demand books")
    write_limits("S2,,,30, H1,2026-03-01,2026-03-31,100,50")
    expect plan_for(7, 500)
      == refused(1, "limits.csv, line 3: the minimum of 100 is above the maximum of 50")
    expect demands.exit_code == 0 and run_command("demand books") == demands
  })
}

test "a small stand gets its standing order in a short run" with scenarios {
  expected = """
    Van UP34-1021, 2027-01-07: 11 bundles of 25
    bundles  copies  demand  agent  name
          9     225     290  S1     Station stall, Sitapur
          2      50      33  S2     Paan shop, Sitapur (always sold out) (minimum)

    Van UP30-0457, 2027-01-07: 5 bundles of 25
    bundles  copies  demand  agent  name
          4     100     150  H1     Bus stand, Hardoi
          1      25      80  H2     General store, Hardoi

    Allocated 400 + reserve 10 = print run 410

    """

  with_books(four_stands(), () => {
    write_limits("S2,,,30, H1,,,50,")
    expect plan_for(7, 410, 10) == CommandResult { stdout: expected }
  })
}

test "a holiday closes a stand, and its standing order comes back after it" with scenarios {
  on_holiday = """
    Van UP34-1021, 2027-01-11: 13 bundles of 25
    bundles  copies  demand  agent  name
         11     275     290  S1     Station stall, Sitapur (maximum)
          2      50      33  S2     Paan shop, Sitapur (always sold out)

    Van UP30-0457, 2027-01-11: 8 bundles of 25
    bundles  copies  demand  agent  name
          8     200     150  H1     Bus stand, Hardoi
          0       0      80  H2     General store, Hardoi (closed)

    Allocated 525 + reserve 0 = print run 525

    """

  after_it = """
    Van UP34-1021, 2027-01-12: 13 bundles of 25
    bundles  copies  demand  agent  name
         12     300     290  S1     Station stall, Sitapur
          1      25      33  S2     Paan shop, Sitapur (always sold out)

    Van UP30-0457, 2027-01-12: 11 bundles of 25
    bundles  copies  demand  agent  name
          8     200     150  H1     Bus stand, Hardoi (minimum)
          3      75      80  H2     General store, Hardoi (minimum)

    Allocated 600 + reserve 0 = print run 600

    """

  rows = "H2,,,60, S1,,2027-01-31,,290 H2,2027-01-09,2027-01-11,,0 H1,2027-01-12,,180,200"
  with_books(four_stands(), () => {
    write_limits(rows)
    expect plan_for(11, 525) == CommandResult { stdout: on_holiday }
    write_limits("{rows} S1,2027-01-12,2027-01-12,,")
    expect plan_for(12, 600) == CommandResult { stdout: after_it }
  })
}

test "vans that can't carry the minimums or the run are refused" with scenarios {
  with_books(four_stands(), () => {
    write_limits("H1,,,,160 H2,,,,0")
    write_vans("UP34-1021,390")
    expect plan_for(8, 707, 7) == too_large(182)
    expect plan_for(8, 707, 182).exit_code == 0

    write_limits("S1,,,160, S2,,,30,")
    write_vans("UP34-1021,200")
    expect plan_for(7, 500) == refused(
      2,
      "the minimums on van \"UP34-1021\" need 225 copies, which is more than it can carry",
    )
  })
}

test "a mistake in vans.csv comes before limits that can't be met" with scenarios {
  with_books(four_stands(), () => {
    write_limits("S1,,,30,40")
    write_vans("UP34-1021,200 up34-1021,200")
    expect plan_for(7, 500) == refused(1, "vans.csv, line 3: van \"UP34-1021\" is listed twice")
    expect run_command("demand books").exit_code == 0
  })
}

test "on a market day, what a full van can't take goes on another" with scenarios {
  expected = """
    Van UP34-1021, 2027-01-08: 15 bundles of 25 (full)
    bundles  copies  demand  agent  name
         13     325     390  S1     Station stall, Sitapur (market day)
          2      50      33  S2     Paan shop, Sitapur (market day) (always sold out) (minimum)

    Van UP30-0457, 2027-01-08: 11 bundles of 25
    bundles  copies  demand  agent  name
          7     175     150  H1     Bus stand, Hardoi
          4     100      80  H2     General store, Hardoi

    Allocated 650 + reserve 0 = print run 650

    """

  with_books(four_stands(), () => {
    write_limits("S2,,,50,50")
    write_vans("up34-1021,390 UP30-0457,500")
    expect plan_for(8, 650) == CommandResult { stdout: expected }
  })
}

test "a van is full just when another bundle wouldn't fit" with scenarios {
  (capacity, heading) = each(
    (0, "0 bundles of 25 (full)"),
    (24, "0 bundles of 25 (full)"),
    (25, "1 bundle of 25 (full)"),
    (74, "2 bundles of 25 (full)"),
    (75, "2 bundles of 25"),
  )

  with_books(four_stands(), () => {
    write_limits("S1,,,,50 S2,,,,0")
    write_vans("UP34-1021,{capacity}")
    expect plan_for(7, 500).stdout.starts_with("Van UP34-1021, 2027-01-07: {heading}\n")
  })
}

test "README.md's example of limits" with scenarios {
  expected = """
    Van UP34-1021, 2027-01-08: 13 bundles of 25 (full)
    bundles  copies  demand  agent  name
          6     150     155  S1     गुप्ता न्यूज़ एजेंसी, सीतापुर (market day)
          4     100     125  S2     रेलवे बुक स्टॉल, सीतापुर (market day) (always sold out on market days)
          3      75      41  S3     वर्मा पान भंडार, सीतापुर (market day) (minimum)

    Van UP30-0457, 2027-01-08: 9 bundles of 25
    bundles  copies  demand  agent  name
          0       0      79  H1     अंसारी पेपर सेंटर, हरदोई (always sold out on market days) (closed)
          4     100      64  H2     बस अड्डा स्टॉल, हरदोई (always sold out) (maximum)
          5     125      79  H3     मिश्रा जनरल स्टोर, हरदोई (no history)

    Allocated 550 + reserve 10 = print run 560

    """

  with_books(sample_books(), () => {
    write_limits("S3,,,60, H1,,,30, H1,2027-01-08,2027-01-10,,0 H2,,2027-03-31,,110")
    write_vans("UP34-1021,340")
    expect plan_for(8, 560, 10) == CommandResult { stdout: expected }
  })
}

// The first few of five stands, which have these demands. One that has none has no history.
fn stands_with_demands(demands: [Int?]) -> List<Book> {
  stands = ["A,Sitapur,V1", "B,Sitapur,V1", "C,Hardoi,V2", "D,Hardoi,V2", "E,Hardoi,V2"]
  names = ["Station Stall", "Gupta News", "Village Shop", "Tea Stall", "Bus Stop"]
  var rows = List<Text>()
  for at, readers in demands {
    usual = readers else continue
    returns = if usual == 0 { [10, 10, 10] } else { [11, 10, 9] }
    days = returns.map(returned => "{usual + 10},{returned},").join(" ")
    rows.push(daily_rows(stands[at].cut(',').0, days, from: "2027-01-04"))
  }

  books_of(stands[..demands.size].join(" "), "", rows, names)
}

test "a small stand gets a bundle of a short run only with --serve-all" with scenarios {
  selling_best = """
    Van V1, 2027-01-08: 10 bundles of 25
    bundles  copies  demand  agent  name
          8     200     200  A      Station Stall, Sitapur
          2      50      60  B      Gupta News, Sitapur

    Van V2, 2027-01-08: 0 bundles of 25
    bundles  copies  demand  agent  name
          0       0       8  C      Village Shop, Hardoi

    Allocated 250 + reserve 10 = print run 260

    """

  serving_all = """
    Van V1, 2027-01-08: 9 bundles of 25
    bundles  copies  demand  agent  name
          7     175     200  A      Station Stall, Sitapur
          2      50      60  B      Gupta News, Sitapur

    Van V2, 2027-01-08: 1 bundle of 25
    bundles  copies  demand  agent  name
          1      25       8  C      Village Shop, Hardoi

    Allocated 250 + reserve 10 = print run 260

    """

  with_books(stands_with_demands([200, 60, 8]), () => {
    expect plan_for(8, 260, 10) == CommandResult { stdout: selling_best }
    expect plan_for(8, 260, 10, serves_all: true) == CommandResult { stdout: serving_all }
  })
}

test "once all are served, the other bundles go where they'd sell best" with scenarios {
  expected = """
    Van V1, 2027-01-08: 12 bundles of 25
    bundles  copies  demand  agent  name
          9     225     200  A      Station Stall, Sitapur
          3      75      60  B      Gupta News, Sitapur

    Van V2, 2027-01-08: 1 bundle of 25
    bundles  copies  demand  agent  name
          1      25       8  C      Village Shop, Hardoi

    Allocated 325 + reserve 0 = print run 325

    """

  with_books(stands_with_demands([200, 60, 8]), () => {
    expect plan_for(8, 325, serves_all: true) == CommandResult { stdout: expected }
  })
}

test "if first bundles run out, the other stands are listed with 0" with scenarios {
  expected = """
    Van V1, 2027-01-08: 1 bundle of 25
    bundles  copies  demand  agent  name
          1      25     200  A      Station Stall, Sitapur
          0       0       5  B      Gupta News, Sitapur

    Van V2, 2027-01-08: 2 bundles of 25
    bundles  copies  demand  agent  name
          1      25      12  C      Village Shop, Hardoi
          0       0      12  D      Tea Stall, Hardoi
          1      25      60  E      Bus Stop, Hardoi

    Allocated 75 + reserve 5 = print run 80

    """

  with_books(stands_with_demands([200, 5, 12, 12, 60]), () => {
    expect plan_for(8, 80, 5, serves_all: true) == CommandResult { stdout: expected }
  })
}

test "a standing order earns (minimum), and a first bundle doesn't" with scenarios {
  expected = """
    Van V1, 2027-01-08: 7 bundles of 25
    bundles  copies  demand  agent  name
          5     125     200  A      Station Stall, Sitapur
          2      50      20  B      Gupta News, Sitapur (minimum)

    Van V2, 2027-01-08: 3 bundles of 25
    bundles  copies  demand  agent  name
          1      25       8  C      Village Shop, Hardoi
          1      25      12  D      Tea Stall, Hardoi (minimum)
          1      25      60  E      Bus Stop, Hardoi

    Allocated 250 + reserve 0 = print run 250

    """

  with_books(stands_with_demands([200, 20, 8, 12, 60]), () => {
    write_limits("B,,,30, D,,,10,")
    expect plan_for(8, 250, serves_all: true) == CommandResult { stdout: expected }
  })
}

test "a standing order comes before another stand's first bundle" with scenarios {
  expected = """
    Van V1, 2027-01-08: 1 bundle of 25
    bundles  copies  demand  agent  name
          1      25     200  A      Station Stall, Sitapur
          0       0      60  B      Gupta News, Sitapur

    Van V2, 2027-01-08: 3 bundles of 25
    bundles  copies  demand  agent  name
          3      75       8  C      Village Shop, Hardoi (minimum)

    Allocated 100 + reserve 0 = print run 100

    """

  with_books(stands_with_demands([200, 60, 8]), () => {
    write_limits("C,,,60,")
    expect plan_for(8, 100, serves_all: true) == CommandResult { stdout: expected }
  })
}

test "a stand with no demand is served, as is one with no history" with scenarios {
  expected = """
    Van V1, 2027-01-08: 4 bundles of 25
    bundles  copies  demand  agent  name
          3      75     200  A      Station Stall, Sitapur
          1      25       0  B      Gupta News, Sitapur

    Van V2, 2027-01-08: 2 bundles of 25
    bundles  copies  demand  agent  name
          1      25       8  C      Village Shop, Hardoi
          1      25       8  D      Tea Stall, Hardoi (no history)

    Allocated 150 + reserve 0 = print run 150

    """

  with_books(stands_with_demands([200, 0, 8, none]), () => {
    expect plan_for(8, 150, serves_all: true) == CommandResult { stdout: expected }
  })
}

test "--serve-all doesn't open a closed stand or overload a van" with scenarios {
  expected = """
    Van V1, 2027-01-08: 9 bundles of 25
    bundles  copies  demand  agent  name
          9     225     200  A      Station Stall, Sitapur
          0       0      60  B      Gupta News, Sitapur (closed)

    Van V2, 2027-01-08: 1 bundle of 25 (full)
    bundles  copies  demand  agent  name
          0       0       8  C      Village Shop, Hardoi
          1      25      12  D      Tea Stall, Hardoi
          0       0      60  E      Bus Stop, Hardoi (maximum)

    Allocated 250 + reserve 0 = print run 250

    """

  with_books(stands_with_demands([200, 60, 8, 12, 60]), () => {
    write_limits("B,,,,0 E,,,,24")
    write_vans("V2,49")
    expect plan_for(8, 250, serves_all: true) == CommandResult { stdout: expected }
  })
}

test "only a plan takes --serve-all, and with no value" with scenarios {
  plan = "plan books --date 2027-01-08 --print-run 550 --bundle 25"
  with_books(sample_books(), () => {
    expect run_command("demand books --serve-all")
      == refused(2, "unknown option --serve-all (see --help)")
    expect run_command("{plan} --serve-all=true")
      == refused(2, "--serve-all doesn't take a value (see --help)")
  })
}

test "README.md's example of --serve-all" with scenarios {
  with_books(sample_books(), () => {
    (before, after) = (plan_for(8, 200).stdout, plan_for(8, 200, serves_all: true).stdout)
    expect before.contains(" 3      75     155  S1") and before.contains(" 0       0      41  S3")
    expect after.contains(" 2      50     155  S1") and after.contains(" 1      25      41  S3")
  })
}

const ditto_mistake = "a quote, such as a ditto mark, opens a cell that runs onto the next line"

test "two ditto marks don't lose a closure" with scenarios {
  rows = "A,,,,50,road works\nB,,,,50,\"\nC,,,,0,\"\n"
  with_books(stands_with_demands([100, 100, 100]), () => {
    write_book("limits.csv", "agent,from,to,minimum,maximum,note\n" + rows)
    expect plan_for(8, 100) == refused(1, "limits.csv, line 3: {ditto_mistake}")
  })
}

test "nor do they give one agent another's sales" with scenarios {
  rows = """
    date,agent,note,delivered,returned,arrived
    2027-01-06,A,"rain,
    all day",100,10,
    2027-01-06,B,",100,20,
    2027-01-06,C,",100,90,

    """

  with_books(stands_with_demands([100, 100, 100]), () => {
    write_book("deliveries.csv", rows)
    expect run_command("demand books") == refused(1, "deliveries.csv, line 4: {ditto_mistake}")
  })
}

test "an invisible character doesn't split a van or a district" with scenarios {
  stands = "A,सीतापुर,V1 B,सीतापुर\u{200c},V1\u{200b} C,Hardoi,V2"
  fortnight = "250,50, {"250,150, ".repeat(6)}".repeat(2)
  rows = [
    daily_rows("A", fortnight, from: "2026-12-25"),
    daily_rows("B", fortnight, from: "2026-12-25"),
    daily_rows("C", "125,25, 125,25, 125,25,"),
  ]

  expected = """
    Van V1, 2027-01-08: 12 bundles of 25 (full)
    bundles  copies  demand  agent  name
          6     150     200  A      Stand A, सीतापुर (market day)
          6     150     200  B      Stand B, सीतापुर (market day)

    Van V2, 2027-01-08: 4 bundles of 25
    bundles  copies  demand  agent  name
          4     100     100  C      Stand C, Hardoi

    Allocated 400 + reserve 0 = print run 400

    """

  with_books(books_of(stands, "सीता\u{200d}पुर,friday", rows), () => {
    write_book("vans.csv", "van,capacity,note\n\u{200e}V1,300,\"Weak axle,\nso load lightly\"\n")
    expect plan_for(8, 400) == CommandResult { stdout: expected }
  })
}

fn miscased(name: Str) -> CommandResult {
  refused(2, "\"{name}\" wouldn't be read, since the name has to be {name.lower_ascii()}")
}

test "Limits.csv isn't ignored" with scenarios {
  with_books(stands_with_demands([100, 100, 100]), () => {
    write_book("Limits.csv", limits_header + "A,,,,0\n")
    expect plan_for(8, 100) == miscased("Limits.csv")
  })
}

test "a plan obeys a file of limits or names it, whatever its capitals" (seed: u32) with scenarios {
  var rng = random.new(seed), name = ""
  (right, text) = if rng.chance(0.5) {
    ("limits.csv", limits_header + "C,,,,0\n")
  } else {
    ("vans.csv", "van,capacity\nV2,0\n")
  }

  for at in 0..right.size {
    letter = right[at..at + 1]
    name.add(if rng.chance(0.2) { letter.upper_ascii() } else { letter })
  }

  is_beside_right = rng.chance(0.5)
  with_books(stands_with_demands([100, 100, 100]), () => {
    (demands, unlimited) = (run_command("demand books"), plan_for(8, 300))
    for other in ["old {name}", "{name}.bak"] { write_book(other, text) }
    expect unlimited.exit_code == 0 and plan_for(8, 300) == unlimited

    write_book(name, text)
    if is_beside_right { write_book(right, text) }
    if name == right {
      expect plan_for(8, 300).stdout.contains("Van V2, 2027-01-08: 0 bundles")
    } else {
      expect plan_for(8, 300) == miscased(name)
    }

    expect demands.exit_code == 0 and run_command("demand books") == demands
  })
}
