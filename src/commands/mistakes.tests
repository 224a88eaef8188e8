// Runs and books that are refused.
import server/scenarios { run_command }
import ../fixtures {
  Book, books_of, deliveries_header, retyped, sample_books, small_books, small_plan,
  stands_with_demands, steady_rows,
}
import ../main { extend_book, plan_for, refused, with_books, write_book }

fn two_stands() -> List<Book> {
  books_of("A,Sitapur,V1 B,Sitapur,V2", "", [steady_rows("A", 90), steady_rows("B", 60)])
}

test "a run that isn't whole bundles is refused, with reserves that would do" with scenarios {
  plan = "plan books --date 2027-01-08 --print-run 560 --bundle 25"
  uneven = "the print run less the reserve isn't whole bundles of 25"
  with_books(sample_books(), () => {
    expect run_command(plan) == refused(2, "{uneven}; try --reserve 10")
    expect run_command("{plan} --reserve 50") == refused(2, "{uneven}; try --reserve 35 or 60")
    expect run_command("{plan} --reserve 585")
      == refused(2, "the reserve is more than the print run")
    expect run_command("{plan} --reserve 560").stdout
      .ends_with("Allocated 0 + reserve 560 = print run 560\n")
  })
}

test "loose copies aren't added to the reserve" with scenarios {
  with_books(two_stands(), () => {
    expect plan_for(8, 210, 50) == refused(
      2,
      "the print run less the reserve isn't whole bundles of 25; try --reserve 35 or 60",
    )
  })
}

test "bad books are refused, and nothing is printed" with scenarios {
  with_books(sample_books(), () => {
    write_book("deliveries.csv", deliveries_header + "2027-01-02,S1,50,51,\n")
    expect run_command("demand books")
      == refused(1, "deliveries.csv, line 2: 51 copies were returned, but only 50 were delivered")

    write_book("deliveries.csv", deliveries_header)
    expect run_command("demand books")
      == refused(1, "deliveries.csv: no delivery has both arrived and had its returns counted")

    write_book("markets.csv", "district\n")
    expect run_command("demand books") == refused(1, "markets.csv: there's no column named \"day\"")
    expect run_command("demand x") == refused(2, "\"x/agents.csv\": no such file or folder")
  })
}

test "a second row for a day is refused, even if it says that the van never came" with scenarios {
  with_books(two_stands(), () => {
    extend_book("deliveries.csv", "2026-12-02,B,,,no\n")
    expect run_command("demand books")
      == refused(1, "deliveries.csv: agent \"B\" has two rows for 2026-12-02")
  })
}

test "a byte that isn't UTF-8 is a mistake in the books, with its line" with scenarios {
  with_books(sample_books(), () => {
    extend_book("deliveries.csv", concat(["2027-01-08,S1,50,5,", [0xa0], "\n"]))
    expect run_command("demand books") == refused(1, "deliveries.csv, line 72: it isn't UTF-8 text")
  })
}

test "damage to any line is refused, with its file and its number" with scenarios {
  (file, number) = (small_books[each(0..3)].0, each(2..=3))
  damage: u8 = each(0x80, 0xe0, 0xff, '"', ',', '\r')
  is_at_start = each(true, false)
  books = retyped((name, at, line) => {
    if name != file or at != number { return copy line.bytes }
    if is_at_start { concat([[damage], line]) } else { concat([line, [damage], " "]) }
  })

  with_books(books, () => {
    found = run_command(small_plan)
    expect found.exit_code == 1 and found.stdout == ""
    expect found.stderr.starts_with("copies: {file}, line {number}: ")
  })
}

test "ditto marks are refused in every book, even in its header" with scenarios {
  (file, first) = (small_books[each(0..5)].0, each(1..=2))
  is_at_start = each(true, false)
  books = retyped((name, at, line) => {
    note = if name == file and at >= first { "\"" } else { "note" }
    concat(if is_at_start { [note, ",", line] } else { [line, ",", note] })
  })

  with_books(books, () => {
    found = run_command(small_plan)
    expect found.exit_code == 1 and found.stdout == ""
    expect found.stderr.starts_with("copies: {file}, line {first}: ")
  })
}

const ditto_mistake = "a quote, such as a ditto mark, opens a cell that runs onto the next line"

test "a lone ditto mark is refused at its own line" with scenarios {
  with_books(two_stands(), () => {
    write_book("vans.csv", "van,capacity,note\nV1,300,\"\nV2,300,weak axle\n")
    expect plan_for(8, 150) == refused(1, "vans.csv, line 2: a quote isn't closed")
  })
}

test "two ditto marks don't lose a closure" with scenarios {
  rows = "A,,,,50,road works\nB,,,,50,\"\nC,,,,0,\"\n"
  with_books(stands_with_demands([100, 100, 100]), () => {
    write_book("limits.csv", "agent,from,to,minimum,maximum,note\n" + rows)
    expect plan_for(8, 100) == refused(1, "limits.csv, line 3: {ditto_mistake}")
  })
}

test "two ditto marks don't give one agent another's sales" with scenarios {
  rows = """
    date,agent,note,delivered,returned,arrived
    2027-01-06,A,"rain,
    all day",100,10,
    2027-01-06,B,",100,20,
    2027-01-06,C,",100,90,

    """

  with_books(stands_with_demands([100, 100, 100]), () => {
    write_book("deliveries.csv", rows)
    expect run_command("demand books") == refused(1, "deliveries.csv, line 4: {ditto_mistake}")
  })
}
