// Ways of typing the books that change nothing.
import random
import server/scenarios { CommandResult, run_command }
import ../fixtures { Book, books_of, daily_rows, fa, retyped, small_plan }
import ../main { plan_for, with_books, write_book }

test "the spaces around a cell, and how a nukta is typed, change nothing" (seed: u32)
    with scenarios {
  var rng = random.new(seed)
  spaces = ["", "", "", "", " ", "\t", "\u{a0}", "\u{2009}"]
  untidy = retyped((_, _, line) => {
    cells = line.split(',').map(cell => {
      typed = cell.replace(fa, if rng.chance(0.5) { "\u{095e}" } else { fa })
      "{spaces[rng.below(8)]}{typed}{spaces[rng.below(8)]}"
    })

    cells.join(",").into_bytes()
  })

  with_books(retyped((_, _, line) => copy line.bytes), () => {
    expected = run_command(small_plan)
    for book in untidy { write_book(book.name, book.bytes) }
    expect expected.exit_code == 0 and run_command(small_plan) == expected
  })
}

test "a spreadsheet's export is read, with its rows and columns in any order" with scenarios {
  agents = """
    \u{feff}Van,Phone, Agent ,District,Phone,Name
    V1,1, A ,Sitapur,2,Stand A
    \u{200b},,,,,
    V1,3,B,Hardoi\u{a0},4,Stand B
    """

  markets = "Day,District\nबृहस्पतिवार,Sitapur"
  deliveries = """
    Arrived,Returned,Delivered,Agent,Date
    ,9,60,B,2026-12-03
    ,10,60,B,2026-12-02
    ,11,60,B,2026-12-01
    ,27,125,A,2026-12-04
    ,50,200,A,2026-12-03
    ,23,125,A,2026-12-02
    ,25,125,A,2026-12-01
    """

  expected = """
    Van V1, 2027-01-07: 8 bundles of 25
    bundles  copies  demand  agent  name
          6     150     150  A      Stand A, Sitapur (market day)
          2      50      50  B      Stand B, Hardoi

    Allocated 200 + reserve 7 = print run 207

    """

  books = [("agents.csv", agents), ("markets.csv", markets), ("deliveries.csv", deliveries)].map(
    ((name, text)) => Book { name, bytes: "{text}\n".replace("\n", "\r\n").into_bytes() }
  )
  with_books(books, () => {
    expect plan_for(7, 207, 7) == CommandResult { stdout: expected }
  })
}

test "a capital letter doesn't split a van or a district, but does an id" with scenarios {
  plan = "plan books --date 2027-01-08 --print-run 425 --bundle 10 --reserve 5"
  stands = "A,Sitapur,UP34-1021 B,Hardoi,UP30-0457 a,sitapur,up34-1021 N,SITAPUR,Up34-1021"
  rows = [
    daily_rows("A", "100,20, 100,24, 100,16, 150,20,"),
    daily_rows("B", "50,10, 50,12, 50,8,"),
    daily_rows("a", "100,30, 100,34, 100,26, 150,30,"),
  ]

  expected = """
    Van UP34-1021, 2027-01-08: 38 bundles of 10
    bundles  copies  demand  agent  name
         13     130     130  A      Stand A, Sitapur (market day)
         12     120     120  a      Stand a, Sitapur (market day)
         13     130     130  N      Stand N, Sitapur (market day) (no history)

    Van UP30-0457, 2027-01-08: 4 bundles of 10
    bundles  copies  demand  agent  name
          4      40      40  B      Stand B, Hardoi

    Allocated 420 + reserve 5 = print run 425

    """

  with_books(books_of(stands, "SitaPur,friday", rows), () => {
    expect run_command(plan) == CommandResult { stdout: expected }
  })
}

test "an invisible character doesn't split a van or a district" with scenarios {
  stands = "A,सीतापुर,V1 B,सीतापुर\u{200c},V1\u{200b} C,Hardoi,V2"
  fortnight = "250,50, {"250,150, ".repeat(6)}".repeat(2)
  rows = [
    daily_rows("A", fortnight, from: "2026-12-25"),
    daily_rows("B", fortnight, from: "2026-12-25"),
    daily_rows("C", "125,25, 125,25, 125,25,"),
  ]

  expected = """
    Van V1, 2027-01-08: 12 bundles of 25 (full)
    bundles  copies  demand  agent  name
          6     150     200  A      Stand A, सीतापुर (market day)
          6     150     200  B      Stand B, सीतापुर (market day)

    Van V2, 2027-01-08: 4 bundles of 25
    bundles  copies  demand  agent  name
          4     100     100  C      Stand C, Hardoi

    Allocated 400 + reserve 0 = print run 400

    """

  with_books(books_of(stands, "सीता\u{200d}पुर,friday", rows), () => {
    write_book("vans.csv", "van,capacity,note\n\u{200e}V1,300,\"Weak axle,\nso load lightly\"\n")
    expect plan_for(8, 400) == CommandResult { stdout: expected }
  })
}
