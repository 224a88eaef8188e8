// Standing orders, closed stands and full vans, from limits.csv and vans.csv.
import random
import server/scenarios { CommandResult, run_command }
import ../fixtures { Book, books_of, daily_rows, limits_header, sample_books, stands_with_demands }
import ../main { plan_for, refused, with_books, write_book, write_limits, write_vans }

// Four stands on two vans. Their ordinary demands are 290, 33, 150 and 80.
fn four_stands() -> List<Book> {
  stands = "S1,Sitapur,UP34-1021 S2,Sitapur,UP34-1021 H1,Hardoi,UP30-0457 H2,Hardoi,UP30-0457"
  names = ["Station stall", "Paan shop", "Bus stand", "General store"]
  rows = [
    daily_rows("S1", "400,10, 300,4, 300,16, 300,8, 300,12,", from: "2027-01-01"),
    daily_rows("S2", "25,0, 25,0, 25,0, 25,0, 25,0,", from: "2027-01-01"),
    daily_rows("H1", "175,27, 175,19, 175,34, 175,23, 175,22,", from: "2027-01-01"),
    daily_rows("H2", "100,22, 100,15, 100,26, 100,18, 100,19,", from: "2027-01-01"),
  ]

  books_of(stands, "Sitapur,friday", rows, names)
}

test "a small stand gets its standing order in a short run" with scenarios {
  expected = """
    Van UP34-1021, 2027-01-07: 11 bundles of 25
    bundles  copies  demand  agent  name
          9     225     290  S1     Station stall, Sitapur
          2      50      33  S2     Paan shop, Sitapur (always sold out) (minimum)

    Van UP30-0457, 2027-01-07: 5 bundles of 25
    bundles  copies  demand  agent  name
          4     100     150  H1     Bus stand, Hardoi
          1      25      80  H2     General store, Hardoi

    Allocated 400 + reserve 10 = print run 410

    """

  with_books(four_stands(), () => {
    write_limits("S2,,,30, H1,,,50,")
    expect plan_for(7, 410, 10) == CommandResult { stdout: expected }
  })
}

test "a holiday closes a stand, and its standing order comes back after it" with scenarios {
  on_holiday = """
    Van UP34-1021, 2027-01-11: 13 bundles of 25
    bundles  copies  demand  agent  name
         11     275     290  S1     Station stall, Sitapur (maximum)
          2      50      33  S2     Paan shop, Sitapur (always sold out)

    Van UP30-0457, 2027-01-11: 8 bundles of 25
    bundles  copies  demand  agent  name
          8     200     150  H1     Bus stand, Hardoi
          0       0      80  H2     General store, Hardoi (closed)

    Allocated 525 + reserve 0 = print run 525

    """

  after_it = """
    Van UP34-1021, 2027-01-12: 13 bundles of 25
    bundles  copies  demand  agent  name
         12     300     290  S1     Station stall, Sitapur
          1      25      33  S2     Paan shop, Sitapur (always sold out)

    Van UP30-0457, 2027-01-12: 11 bundles of 25
    bundles  copies  demand  agent  name
          8     200     150  H1     Bus stand, Hardoi (minimum)
          3      75      80  H2     General store, Hardoi (minimum)

    Allocated 600 + reserve 0 = print run 600

    """

  rows = "H2,,,60, S1,,2027-01-31,,290 H2,2027-01-09,2027-01-11,,0 H1,2027-01-12,,180,200"
  with_books(four_stands(), () => {
    write_limits(rows)
    expect plan_for(11, 525) == CommandResult { stdout: on_holiday }
    write_limits("{rows} S1,2027-01-12,2027-01-12,,")
    expect plan_for(12, 600) == CommandResult { stdout: after_it }
  })
}

test "on a market day, what a full van can't take goes on another" with scenarios {
  expected = """
    Van UP34-1021, 2027-01-08: 15 bundles of 25 (full)
    bundles  copies  demand  agent  name
         13     325     390  S1     Station stall, Sitapur (market day)
          2      50      33  S2     Paan shop, Sitapur (market day) (always sold out) (minimum)

    Van UP30-0457, 2027-01-08: 11 bundles of 25
    bundles  copies  demand  agent  name
          7     175     150  H1     Bus stand, Hardoi
          4     100      80  H2     General store, Hardoi

    Allocated 650 + reserve 0 = print run 650

    """

  with_books(four_stands(), () => {
    write_limits("S2,,,50,50")
    write_vans("up34-1021,390 UP30-0457,500")
    expect plan_for(8, 650) == CommandResult { stdout: expected }
  })
}

test "a van is full just when another bundle wouldn't fit" with scenarios {
  (capacity, heading) = each(
    (0, "0 bundles of 25 (full)"),
    (24, "0 bundles of 25 (full)"),
    (25, "1 bundle of 25 (full)"),
    (74, "2 bundles of 25 (full)"),
    (75, "2 bundles of 25"),
  )

  with_books(four_stands(), () => {
    write_limits("S1,,,,50 S2,,,,0")
    write_vans("UP34-1021,{capacity}")
    expect plan_for(7, 500).stdout.starts_with("Van UP34-1021, 2027-01-07: {heading}\n")
  })
}

test "README.md's example of limits" with scenarios {
  expected = """
    Van UP34-1021, 2027-01-08: 13 bundles of 25 (full)
    bundles  copies  demand  agent  name
          6     150     155  S1     गुप्ता न्यूज़ एजेंसी, सीतापुर (market day)
          4     100     125  S2     रेलवे बुक स्टॉल, सीतापुर (market day) (always sold out on market days)
          3      75      41  S3     वर्मा पान भंडार, सीतापुर (market day) (minimum)

    Van UP30-0457, 2027-01-08: 9 bundles of 25
    bundles  copies  demand  agent  name
          0       0      79  H1     अंसारी पेपर सेंटर, हरदोई (always sold out on market days) (closed)
          4     100      64  H2     बस अड्डा स्टॉल, हरदोई (always sold out) (maximum)
          5     125      79  H3     मिश्रा जनरल स्टोर, हरदोई (no history)

    Allocated 550 + reserve 10 = print run 560

    """

  with_books(sample_books(), () => {
    write_limits("S3,,,60, H1,,,30, H1,2027-01-08,2027-01-10,,0 H2,,2027-03-31,,110")
    write_vans("UP34-1021,340")
    expect plan_for(8, 560, 10) == CommandResult { stdout: expected }
  })
}

fn too_large(reserve: Int) -> CommandResult {
  refused(
    2,
    "the agents and vans can't take the print run less the reserve; try --reserve {reserve}",
  )
}

test "limits that can't be met are refused, with what to change" with scenarios {
  with_books(four_stands(), () => {
    write_limits("S1,,,160, S2,,,30, H1,,,26,")
    expect plan_for(7, 270, 20)
      == refused(2, "the minimums need 275 copies, but the print run less the reserve is 250")
    expect plan_for(7, 295, 20).exit_code == 0

    write_limits("H2,,,30,40 H1,,,1,24 S1,,,900,")
    expect plan_for(7, 500) == refused(
      2,
      "agent \"H1\" can't get whole bundles of 25 between its minimum and its maximum",
    )

    write_limits("S1,,,,0 S2,,,,0 H1,,,,0 H2,,,,74")
    expect plan_for(7, 507, 7) == too_large(457)
    expect plan_for(7, 507, 457).stdout.ends_with("Allocated 50 + reserve 457 = print run 507\n")
  })
}

test "vans that can't carry the minimums or the run are refused" with scenarios {
  with_books(four_stands(), () => {
    write_limits("H1,,,,160 H2,,,,0")
    write_vans("UP34-1021,390")
    expect plan_for(8, 707, 7) == too_large(182)
    expect plan_for(8, 707, 182).exit_code == 0

    write_limits("S1,,,160, S2,,,30,")
    write_vans("UP34-1021,200")
    expect plan_for(7, 500) == refused(
      2,
      "the minimums on van \"UP34-1021\" need 225 copies, which is more than it can carry",
    )
  })
}

test "a mistake in the limits stops a plan on any date, but never the demand" with scenarios {
  with_books(four_stands(), () => {
    demands = run_command("demand books")
    write_limits("S2,,,30, H1,2026-03-01,2026-03-31,100,50")
    expect plan_for(7, 500)
      == refused(1, "limits.csv, line 3: the minimum of 100 is above the maximum of 50")
    expect demands.exit_code == 0 and run_command("demand books") == demands
  })
}

test "a mistake in vans.csv comes before limits that can't be met" with scenarios {
  with_books(four_stands(), () => {
    write_limits("S1,,,30,40")
    write_vans("UP34-1021,200 up34-1021,200")
    expect plan_for(7, 500) == refused(1, "vans.csv, line 3: van \"UP34-1021\" is listed twice")
    expect run_command("demand books").exit_code == 0
  })
}

fn miscased(name: Str) -> CommandResult {
  refused(2, "\"{name}\" wouldn't be read, since the name has to be {name.lower_ascii()}")
}

test "Limits.csv isn't ignored" with scenarios {
  with_books(stands_with_demands([100, 100, 100]), () => {
    write_book("Limits.csv", limits_header + "A,,,,0\n")
    expect plan_for(8, 100) == miscased("Limits.csv")
  })
}

test "a plan obeys a file of limits or names it, whatever its capitals" (seed: u32) with scenarios {
  var rng = random.new(seed), name = ""
  (right, text) = if rng.chance(0.5) {
    ("limits.csv", limits_header + "C,,,,0\n")
  } else {
    ("vans.csv", "van,capacity\nV2,0\n")
  }

  for at in 0..right.size {
    letter = right[at..at + 1]
    name.add(if rng.chance(0.2) { letter.upper_ascii() } else { letter })
  }

  is_beside_right = rng.chance(0.5)
  with_books(stands_with_demands([100, 100, 100]), () => {
    (demands, unlimited) = (run_command("demand books"), plan_for(8, 300))
    for other in ["old {name}", "{name}.bak"] { write_book(other, text) }
    expect unlimited.exit_code == 0 and plan_for(8, 300) == unlimited

    write_book(name, text)
    if is_beside_right { write_book(right, text) }
    if name == right {
      expect plan_for(8, 300).stdout.contains("Van V2, 2027-01-08: 0 bundles")
    } else {
      expect plan_for(8, 300) == miscased(name)
    }

    expect demands.exit_code == 0 and run_command("demand books") == demands
  })
}
