// Fairs, slips of the pen, rushes and bad days, which count but mustn't skew a stand.
import server/scenarios { CommandResult, run_command }
import ../fixtures { books_of, daily_rows, sold_out, steady_rows }
import ../main { demand_table, plan_for, with_books }

test "a fair is a floor for six ordinary sellouts, and not for seven" with scenarios {
  stands = "A,Sitapur,V1 B,Sitapur,V1 C,Sitapur,V1 D,Hardoi,V1"
  fairs = "Sitapur,2026-12-21 " + List.filled_by(7, at => "Hardoi,2026-12-0{at + 1}").join(" ")
  rows = [
    daily_rows("A", sold_out(7, 50)) + daily_rows("A", "350,50,", from: "2026-12-21"),
    daily_rows("B", sold_out(6, 50)) + daily_rows("B", "350,50,", from: "2026-12-21"),
    daily_rows("C", sold_out(6, 50) + "50,0,no") + daily_rows("C", "350,50,", from: "2026-12-21"),
    daily_rows("D", sold_out(7, 10)) + daily_rows("D", "110,10,", from: "2026-12-21"),
  ]

  with_books(books_of(stands, fairs, rows), () => {
    expect run_command("demand books") == demand_table([
      "A,8,7,81.3,63.9,300.0,always sold out on ordinary days",
      "B,7,6,85.7,300.0,300.0,always sold out on ordinary days",
      "C,7,6,85.7,300.0,300.0,always sold out on ordinary days",
      "D,8,7,21.3,100.0,100.0,always sold out on market days",
    ])
  })
}

test "one fair doesn't take a larger stand's bundles on an ordinary day" with scenarios {
  rows = [
    daily_rows("A", sold_out(14, 50)) + daily_rows("A", "350,50,", from: "2026-12-21"),
    daily_rows("B", "250,50, 250,42, 250,55, 250,47, 250,58, 250,45, 250,53,"),
  ]

  expected = """
    Van V1, 2027-01-08: 11 bundles of 25
    bundles  copies  demand  agent  name
          3      75      65  A      Stand A, Sitapur (always sold out on ordinary days)
          8     200     200  B      Stand B, Hardoi

    Allocated 275 + reserve 10 = print run 285

    """

  with_books(books_of("A,Sitapur,V1 B,Hardoi,V1", "Sitapur,2026-12-21", rows), () => {
    expect plan_for(8, 285, 10) == CommandResult { stdout: expected }
  })
}

test "a market's floor brings its wide spread to the ordinary days" with scenarios {
  rows = [
    daily_rows("A", sold_out(3, 10)) + daily_rows("A", "350,50, 350,250,", from: "2026-12-21"),
    steady_rows("B", 200),
  ]

  expected = """
    Van V1, 2027-01-08: 12 bundles of 25
    bundles  copies  demand  agent  name
          5     125     200  A      Stand A, Sitapur (uneven sales)
          7     175     200  B      Stand B, Hardoi

    Allocated 300 + reserve 0 = print run 300

    """

  fairs = "Sitapur,2026-12-21 Sitapur,2026-12-22"
  with_books(books_of("A,Sitapur,V1 B,Hardoi,V1", fairs, rows), () => {
    expect plan_for(8, 300) == CommandResult { stdout: expected }
  })
}

test "sales that vary by more than a third are flagged, and still count" with scenarios {
  stands = "A,Sitapur,V1 B,Sitapur,V1 C,Sitapur,V1 D,Sitapur,V1 E,Sitapur,V1 F,Sitapur,V1"
  rows = [
    daily_rows("A", "100,4, 100,0, 100,9, 1000,6, 100,0, 100,3, 100,11, 100,0,"),
    daily_rows("B", "100,60, 100,20,"),
    daily_rows("C", "100,61, 100,19,"),
    daily_rows("D", "50,40, 50,21,"),
    daily_rows("E", "50,40, 50,20,"),
    daily_rows("F", "125,25, 125,25, 125,25,") + daily_rows("F", "350,50,", from: "2026-12-21"),
    daily_rows("G", "100,0, 100,0, 1000,0,"),
  ]

  with_books(books_of("{stands} G,Hardoi,V1 H,Hardoi,V1", "Sitapur,2026-12-21", rows), () => {
    found = run_command("demand books")
    expect found == demand_table([
      "A,8,3,208.4,273.4,273.4,uneven sales",
      "B,2,0,60.0,60.0,60.0,",
      "C,2,0,60.0,60.0,60.0,uneven sales",
      "D,2,0,19.5,19.5,19.5,",
      "E,2,0,20.0,20.0,20.0,uneven sales",
      "F,4,0,150.0,100.0,300.0,",
      "G,3,3,400.0,1250.0,1250.0,uneven sales",
      "H,0,0,,1250.0,1250.0,no history",
    ])
  })
}

test "a list warns of uneven sales, but not of a shut day" with scenarios {
  rows = [
    daily_rows("A", "100,20, 100,24, 100,16, 150,110,")
      + daily_rows("A", "150,30,", from: "2026-12-11"),
    daily_rows("B", "100,20, 100,100, 100,16, 150,30, 100,24,"),
  ]

  expected = """
    Van V1, 2027-01-08: 8 bundles of 25
    bundles  copies  demand  agent  name
          3      75      80  A      Stand A, Sitapur (market day) (uneven sales)
          5     125     120  B      Stand B, Sitapur (market day)

    Allocated 200 + reserve 0 = print run 200

    """

  with_books(books_of("A,Sitapur,V1 B,Sitapur,V1", "Sitapur,friday", rows), () => {
    expect plan_for(8, 200) == CommandResult { stdout: expected }
  })
}

const ten_stands = "A,D,V B,D,V C,D,V D,D,V E,D,V F,D,V G,D,V H,D,V I,D,V J,D,V"

// A has these days, and each of the nine other stands has those.
fn one_against_nine(own: Str, others: Str) -> List<Text> {
  "A B C D E F G H I J".words()
    .map(agent => daily_rows(agent, if agent == "A" { own } else { others }))
}

test "a rush doesn't cost a stand its papers on a short night" with scenarios {
  month = "125,20, 125,25, 125,30, 125,35, 125,15, ".repeat(6)
  expected = """
    Van V, 2027-01-08: 36 bundles of 25
    bundles  copies  demand  agent  name
          4     100     128  A      Stand A, D (uneven sales)
          4     100     100  B      Stand B, D
          4     100     100  C      Stand C, D
          4     100     100  D      Stand D, D
          4     100     100  E      Stand E, D
          4     100     100  F      Stand F, D
          3      75     100  G      Stand G, D
          3      75     100  H      Stand H, D
          3      75     100  I      Stand I, D
          3      75     100  J      Stand J, D

    Allocated 900 + reserve 0 = print run 900

    """

  with_books(books_of(ten_stands, "", one_against_nine(month + "1000,25,", month)), () => {
    expect plan_for(8, 900) == CommandResult { stdout: expected }
  })
}

test "uneven ordinary days don't cost a stand its market-day papers" with scenarios {
  uneven = "125,25, 125,75, {"125,123, ".repeat(4)}125,75, ".repeat(4)
  steady = "125,35, {"125,107, ".repeat(6)}125,15, {"125,107, ".repeat(6)}".repeat(2)
  expected = """
    Van V, 2027-01-12: 36 bundles of 25
    bundles  copies  demand  agent  name
          3      75     100  A      Stand A, D (market day)
          4     100     100  B      Stand B, D (market day)
          4     100     100  C      Stand C, D (market day)
          4     100     100  D      Stand D, D (market day)
          4     100     100  E      Stand E, D (market day)
          4     100     100  F      Stand F, D (market day)
          4     100     100  G      Stand G, D (market day)
          3      75     100  H      Stand H, D (market day)
          3      75     100  I      Stand I, D (market day)
          3      75     100  J      Stand J, D (market day)

    Allocated 900 + reserve 0 = print run 900

    """

  with_books(books_of(ten_stands, "D,tuesday", one_against_nine(uneven, steady)), () => {
    expect plan_for(12, 900) == CommandResult { stdout: expected }
  })
}

test "a bad day doesn't send a demand far up" with scenarios {
  rows = [
    daily_rows("A", sold_out(60, 50)),
    daily_rows("B", sold_out(59, 50) + "50,45,"),
    daily_rows("C", sold_out(29, 15) + "15,15,"),
    daily_rows("D", sold_out(18, 100) + "100,99, 100,99,"),
    daily_rows("E", sold_out(18, 100) + "100,1, 100,1,"),
  ]

  with_books(books_of("A,D,V B,D,V C,D,V D,D,V E,D,V", "", rows), () => {
    expect run_command("demand books") == demand_table([
      "A,60,60,50.0,66.8,66.8,always sold out",
      "B,60,59,49.3,71.4,71.4,",
      "C,30,29,14.5,22.2,22.2,",
      "D,20,18,90.1,110.0,110.0,",
      "E,20,18,99.9,111.7,111.7,",
    ])
  })
}

test "each kind of day has its own limit on its spread, and a stand-in follows" with scenarios {
  fairs = "D,2026-12-21 D,2026-12-22 D,2026-12-23"
  rows = [
    daily_rows("A", sold_out(14, 50)) + daily_rows("A", "350,290, 350,50,", from: "2026-12-21"),
    daily_rows("B", "25,15, 25,15, " + sold_out(4, 25))
      + daily_rows("B", "400,10, 400,20, 400,0,", from: "2026-12-21"),
  ]

  with_books(books_of("A,D,V B,D,V C,D,V", fairs, rows), () => {
    expect run_command("demand books") == demand_table([
      "A,16,14,66.3,74.0,180.0,uneven sales",
      "B,9,5,143.3,22.1,398.7,uneven sales",
      "C,0,0,,74.0,180.0,no history",
    ])
  })
}
