import ./fixtures { date_of, limits_header }
import ./sheet { Mistake }

fn two_agents() -> Network {
  network.read_agents("agent,name,district,van\nA,,D,Up-1\n\u{092b}\u{093c},,D,\u{092b}\u{093c}\n")
}

fn limits_on(day: Int, text: Str) -> List<Limit> {
  read_limits(text, two_agents(), date_of("2027-01-{day.zero_pad(2)}"))
}

test "a row covers both of its dates, and a holiday interrupts a standing order" {
  text = limits_header + "A,,,60,\nA,2027-01-09,2027-01-11,,0\n"
  (open, closed) = (Limit { minimum: 60 }, Limit { maximum: 0 })
  expect [8, 9, 11, 12].map(day => limits_on(day, text)[0]) == [open, closed, closed, open]
  expect limits_on(9, text)[1] == Limit {}
}

test "a row of blanks lifts the limits above it" {
  expect limits_on(9, limits_header + "A,,,60,90\nA,,,,\n")[0] == Limit {}
}

type Day = Int where 1 <= it <= 5
type Row { is_for_a: Bool, from: Day?, to: Day?, minimum: u8?, extra: u8? }

test "the last row that covers the date holds, whole" (rows: List<Row>, today: Day) {
  var text = copy limits_header, covering = List<Limit>()
  for row in rows {
    (first, last) = (row.from else 1, row.to else 5)
    minimum = Int(row.minimum else 0)
    maximum = row.extra.map(extra => minimum + extra)
    cells = [
      if row.is_for_a { "A" } else { "\u{095e}" },
      row.from.map(day => "2027-01-0{day}") else "",
      row.to.map(day => "2027-01-0{day}") else "",
      row.minimum.map(copies => "{copies}") else "",
      maximum.map(copies => "{copies}") else "",
    ]

    line = "{cells.join(",")}\n"
    if first > last {
      expect limits_on(today, text + line) fails Mistake { .. }
      continue
    }

    text.add(line)
    if row.is_for_a and today >= first and today <= last {
      covering.push(Limit { minimum, maximum: maximum.map(copies => Copies(copies)) })
    }
  }

  expect limits_on(today, text)[0] == (covering.last() else Limit {})
}

test "a spreadsheet's export of the limits is read" {
  text = "\u{feff}Maximum,Note,Minimum, Agent ,To,From\r\n 90 ,x,\u{a0},\u{095e},,\r\n,,,,,\r\n"
  expect limits_on(1, text) == [Limit {}, Limit { maximum: 90 }]
}

test "a mistake in the limits is refused with its line, whatever dates it covers" {
  (row, message) = each(
    ("a,,2020-01-01,,", "agent \"a\" isn't in agents.csv"),
    (",,,5,", "agent \"\" isn't in agents.csv"),
    ("A,2027-02-30,,,", "\"2027-02-30\" isn't a date such as 2027-01-31"),
    ("A,2030-01-01,soon,,", "\"soon\" isn't a date such as 2027-01-31"),
    ("A,2030-01-02,2030-01-01,,", "from is 2030-01-02, which is after to, 2030-01-01"),
    ("A,,2020-01-01,-1,", "\"-1\" isn't a number of copies from 0 to 1000000000"),
    ("A,,2020-01-01,,1000000001", "\"1000000001\" isn't a number of copies from 0 to 1000000000"),
    ("A,,2020-01-01,1,0", "the minimum of 1 is above the maximum of 0"),
  )

  expect limits_on(1, "{limits_header}A,,,5,5\n{row}\n") fails Mistake { line: 3, message }
}

fn capacities(rows: Str) -> List<Copies?> { read_capacities("Capacity,van\n{rows}", two_agents()) }

test "a van is found however agents.csv would let it be typed, and need not be listed" {
  expect capacities("") == [none, none]
  expect capacities("390, uP-1\u{a0}\n") == [390, none]
  expect capacities("0,\u{095e}\n7,Up-1\n") == [7, 0]
}

test "a mistake in the capacities is refused with its line" {
  (row, message) = each(
    ("5,Up-2", "van \"Up-2\" isn't in agents.csv"),
    ("5,", "the van is blank"),
    ("0,UP-1", "van \"Up-1\" is listed twice"),
    (" ,\u{095e}", "the capacity is blank"),
    ("2.5,\u{095e}", "\"2.5\" isn't a number of copies from 0 to 1000000000"),
  )

  expect capacities("0,Up-1\n{row}\n") fails Mistake { line: 3, message }
}
