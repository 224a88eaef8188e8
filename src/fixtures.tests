// The values and books that several tests share, and what they write their own books with.
import time { Date }
import ./fit { Curve }

pub const agents_header = "agent,name,district,van\n"
pub const deliveries_header = "date,agent,delivered,returned,arrived\n"
pub const limits_header = "agent,from,to,minimum,maximum\n"

// A date such as "2027-01-31", or the one that's some days after it.
pub fn date_of(text: Str, days_later: Int = 0) -> Date {
  Date.parse(text)?.plus_days(days_later) else panic("it's a date")
}

pub fn curve(mean: F64, spread: F64) -> Curve { Curve { mean, spread } }

// One of the files in the folder that a command is given.
pub data Book { name: Text, bytes: List<u8> }

const sample = embed "../sample/"

pub fn sample_books() -> List<Book> { sample.map(((name, bytes)) => Book { name, bytes }) }

// Each word of `stands` is an id, a district and a van, and each of `market_days` is a row of
// markets.csv. `rows` are those of deliveries.csv. Without `names`, agent A is called "Stand A".
pub fn books_of(stands: Str, market_days: Str, rows: [Text], names: [Str] = []) -> List<Book> {
  var listed = "agent,district,van,name\n"
  for at, stand in stands.words().list() {
    listed.add("{stand},{names.get(at) else "Stand {stand.cut(',').0}"}\n")
  }

  [
    Book { name: "agents.csv", bytes: listed.into_bytes() },
    Book { name: "markets.csv", bytes: concat(["district,day\n", as_rows(market_days)]) },
    Book { name: "deliveries.csv", bytes: concat([deliveries_header, rows.join("")]) },
  ]
}

pub fn as_rows(words: Str) -> Text { words.replace(" ", "\n") }

// An agent's rows of deliveries.csv, for one day after another. Each word of `days` has a row's
// last three cells.
pub fn daily_rows(agent: Str, days: Str, from: Str = "2026-12-01") -> Text {
  var rows = ""
  for at, cells in days.words().list() {
    rows.add("{date_of(from, days_later: at)},{agent},{cells}\n")
  }

  rows
}

// Three days with returns, on which the agent sold about this many copies.
pub fn steady_rows(agent: Str, demand: Int, from: Str = "2026-12-01") -> Text {
  returns = if demand == 0 { [10, 10, 10] } else { [11, 10, 9] }
  daily_rows(agent, returns.map(returned => "{demand + 10},{returned},").join(" "), from)
}

// Days for `daily_rows`.
pub fn sold_out(days: Size, copies: Int) -> Text { "{copies},0, ".repeat(days) }

// The first few of five stands, which have these demands. One that has none has no history.
pub fn stands_with_demands(demands: [Int?]) -> List<Book> {
  stands = ["A,Sitapur,V1", "B,Sitapur,V1", "C,Hardoi,V2", "D,Hardoi,V2", "E,Hardoi,V2"]
  names = ["Station Stall", "Gupta News", "Village Shop", "Tea Stall", "Bus Stop"]
  var rows = List<Text>()
  for at, readers in demands {
    usual = readers else continue
    rows.push(steady_rows(stands[at].cut(',').0, usual, from: "2027-01-04"))
  }

  books_of(stands[..demands.size].join(" "), "", rows, names)
}

// Every id, district and van has a nukta, typed as two characters.
pub const small_books: List<(Text, Text)> = [
  ("agents.csv", "agent,name,district,van\n{fa}1,x,{fa}D,{fa}V\n{fa}2,y,{fa}D,{fa}V"),
  ("markets.csv", "district,day\n{fa}D,शुक्रवार\n{fa}D,2027-01-02"),
  ("deliveries.csv", "{deliveries_header}2027-01-01,{fa}1,50,5,yes\n2027-01-02,{fa}2,20,0,"),
  ("limits.csv", "agent,from,to,minimum,maximum\n{fa}1,,,,40\n{fa}2,,,30,"),
  ("vans.csv", "van,capacity\n{fa}V,70"),
]

pub const fa = "\u{092b}\u{093c}"

pub const small_plan = "plan books --date 2027-01-08 --print-run 70 --bundle 5"

// The small books, once `retype` has changed each line. It gets the file's name and the line's
// number too.
pub fn retyped(retype: fn(Str, Int, Str) -> List<u8>) -> List<Book> {
  small_books.map(((name, text)) => {
    var bytes = List<u8>()
    for at, line in text.lines() { bytes.extend(concat([retype(name, at + 1, line), "\n"])) }
    Book { name, bytes }
  })
}
