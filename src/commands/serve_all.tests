// The option --serve-all.
import server/scenarios { CommandResult, run_command }
import ../fixtures { books_of, sample_books, stands_with_demands, steady_rows }
import ../main { plan_for, refused, with_books, write_limits, write_vans }

test "a small stand gets a bundle of a short run only with --serve-all" with scenarios {
  selling_best = """
    Van V1, 2027-01-08: 10 bundles of 25
    bundles  copies  demand  agent  name
          8     200     200  A      Station Stall, Sitapur
          2      50      60  B      Gupta News, Sitapur

    Van V2, 2027-01-08: 0 bundles of 25
    bundles  copies  demand  agent  name
          0       0       8  C      Village Shop, Hardoi

    Allocated 250 + reserve 10 = print run 260

    """

  serving_all = """
    Van V1, 2027-01-08: 9 bundles of 25
    bundles  copies  demand  agent  name
          7     175     200  A      Station Stall, Sitapur
          2      50      60  B      Gupta News, Sitapur

    Van V2, 2027-01-08: 1 bundle of 25
    bundles  copies  demand  agent  name
          1      25       8  C      Village Shop, Hardoi

    Allocated 250 + reserve 10 = print run 260

    """

  with_books(stands_with_demands([200, 60, 8]), () => {
    expect plan_for(8, 260, 10) == CommandResult { stdout: selling_best }
    expect plan_for(8, 260, 10, serves_all: true) == CommandResult { stdout: serving_all }
  })
}

test "once all are served, the other bundles go where they'd sell best" with scenarios {
  expected = """
    Van V1, 2027-01-08: 12 bundles of 25
    bundles  copies  demand  agent  name
          9     225     200  A      Station Stall, Sitapur
          3      75      60  B      Gupta News, Sitapur

    Van V2, 2027-01-08: 1 bundle of 25
    bundles  copies  demand  agent  name
          1      25       8  C      Village Shop, Hardoi

    Allocated 325 + reserve 0 = print run 325

    """

  with_books(stands_with_demands([200, 60, 8]), () => {
    expect plan_for(8, 325, serves_all: true) == CommandResult { stdout: expected }
  })
}

test "if first bundles run out, the other stands are listed with 0" with scenarios {
  expected = """
    Van V1, 2027-01-08: 1 bundle of 25
    bundles  copies  demand  agent  name
          1      25     200  A      Station Stall, Sitapur
          0       0       5  B      Gupta News, Sitapur

    Van V2, 2027-01-08: 2 bundles of 25
    bundles  copies  demand  agent  name
          1      25      12  C      Village Shop, Hardoi
          0       0      12  D      Tea Stall, Hardoi
          1      25      60  E      Bus Stop, Hardoi

    Allocated 75 + reserve 5 = print run 80

    """

  with_books(stands_with_demands([200, 5, 12, 12, 60]), () => {
    expect plan_for(8, 80, 5, serves_all: true) == CommandResult { stdout: expected }
  })
}

test "a standing order earns (minimum), and a first bundle doesn't" with scenarios {
  expected = """
    Van V1, 2027-01-08: 7 bundles of 25
    bundles  copies  demand  agent  name
          5     125     200  A      Station Stall, Sitapur
          2      50      20  B      Gupta News, Sitapur (minimum)

    Van V2, 2027-01-08: 3 bundles of 25
    bundles  copies  demand  agent  name
          1      25       8  C      Village Shop, Hardoi
          1      25      12  D      Tea Stall, Hardoi (minimum)
          1      25      60  E      Bus Stop, Hardoi

    Allocated 250 + reserve 0 = print run 250

    """

  with_books(stands_with_demands([200, 20, 8, 12, 60]), () => {
    write_limits("B,,,30, D,,,10,")
    expect plan_for(8, 250, serves_all: true) == CommandResult { stdout: expected }
  })
}

test "a standing order comes before another stand's first bundle" with scenarios {
  expected = """
    Van V1, 2027-01-08: 1 bundle of 25
    bundles  copies  demand  agent  name
          1      25     200  A      Station Stall, Sitapur
          0       0      60  B      Gupta News, Sitapur

    Van V2, 2027-01-08: 3 bundles of 25
    bundles  copies  demand  agent  name
          3      75       8  C      Village Shop, Hardoi (minimum)

    Allocated 100 + reserve 0 = print run 100

    """

  with_books(stands_with_demands([200, 60, 8]), () => {
    write_limits("C,,,60,")
    expect plan_for(8, 100, serves_all: true) == CommandResult { stdout: expected }
  })
}

test "a stand with no demand is served, as is one with no history" with scenarios {
  expected = """
    Van V1, 2027-01-08: 4 bundles of 25
    bundles  copies  demand  agent  name
          3      75     200  A      Station Stall, Sitapur
          1      25       0  B      Gupta News, Sitapur

    Van V2, 2027-01-08: 2 bundles of 25
    bundles  copies  demand  agent  name
          1      25       8  C      Village Shop, Hardoi
          1      25       8  D      Tea Stall, Hardoi (no history)

    Allocated 150 + reserve 0 = print run 150

    """

  with_books(stands_with_demands([200, 0, 8, none]), () => {
    expect plan_for(8, 150, serves_all: true) == CommandResult { stdout: expected }
  })
}

test "--serve-all doesn't open a closed stand or overload a van" with scenarios {
  expected = """
    Van V1, 2027-01-08: 9 bundles of 25
    bundles  copies  demand  agent  name
          9     225     200  A      Station Stall, Sitapur
          0       0      60  B      Gupta News, Sitapur (closed)

    Van V2, 2027-01-08: 1 bundle of 25 (full)
    bundles  copies  demand  agent  name
          0       0       8  C      Village Shop, Hardoi
          1      25      12  D      Tea Stall, Hardoi
          0       0      60  E      Bus Stop, Hardoi (maximum)

    Allocated 250 + reserve 0 = print run 250

    """

  with_books(stands_with_demands([200, 60, 8, 12, 60]), () => {
    write_limits("B,,,,0 E,,,,24")
    write_vans("V2,49")
    expect plan_for(8, 250, serves_all: true) == CommandResult { stdout: expected }
  })
}

test "what a full van can't take goes to another as extra bundles" with scenarios {
  stands = "A,Sitapur,V1 B,Sitapur,V1 C,Hardoi,V2 D,Hardoi,V2 E,Hardoi,V2"
  rows = [("A", 200), ("B", 60), ("C", 8), ("D", 12), ("E", 60)].map(
    ((agent, demand)) => steady_rows(agent, demand)
  )
  expected = """
    Van V1, 2027-01-08: 7 bundles of 25
    bundles  copies  demand  agent  name
          7     175     200  A      Stand A, Sitapur
          0       0      60  B      Stand B, Sitapur (closed)

    Van V2, 2027-01-08: 1 bundle of 25 (full)
    bundles  copies  demand  agent  name
          0       0       8  C      Stand C, Hardoi
          1      25      12  D      Stand D, Hardoi
          0       0      60  E      Stand E, Hardoi (maximum)

    Allocated 200 + reserve 0 = print run 200

    """

  with_books(books_of(stands, "", rows), () => {
    write_limits("B,,,,0 E,,,,20")
    write_vans("V2,40")
    expect plan_for(8, 200, serves_all: true) == CommandResult { stdout: expected }
  })
}

test "only a plan takes --serve-all, and with no value" with scenarios {
  plan = "plan books --date 2027-01-08 --print-run 550 --bundle 25"
  with_books(sample_books(), () => {
    expect run_command("demand books --serve-all")
      == refused(2, "unknown option --serve-all (see --help)")
    expect run_command("{plan} --serve-all=true")
      == refused(2, "--serve-all doesn't take a value (see --help)")
  })
}

test "README.md's example of --serve-all" with scenarios {
  with_books(sample_books(), () => {
    (before, after) = (plan_for(8, 200).stdout, plan_for(8, 200, serves_all: true).stdout)
    expect before.contains(" 3      75     155  S1") and before.contains(" 0       0      41  S3")
    expect after.contains(" 2      50     155  S1") and after.contains(" 1      25      41  S3")
  })
}
