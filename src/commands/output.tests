// What the commands print for the sample.
import csv
import server/scenarios { CommandResult, run_command, start_command }
import ../fixtures { sample_books }
import ../main { extend_book, with_books }

test "the sample's demand" with scenarios {
  expected = """
    agent,days,sellouts,average_sold,ordinary_demand,market_demand,warning
    S1,14,1,123.4,119.1,154.5,
    S2,14,12,99.4,108.5,125.2,always sold out on market days
    S3,14,0,34.7,33.7,41.0,
    H1,13,2,82.3,79.1,125.2,always sold out on market days
    H2,13,13,50.0,64.2,64.2,always sold out
    H3,0,0,,79.1,125.2,no history

    """
  with_books(sample_books(), () => {
    expect run_command("demand books") == CommandResult { stdout: expected }
  })
}

test "the sample's packing lists" with scenarios {
  expected = """
    Van UP34-1021, 2027-01-08: 13 bundles of 25
    bundles  copies  demand  agent  name
          6     150     155  S1     गुप्ता न्यूज़ एजेंसी, सीतापुर (market day)
          5     125     125  S2     रेलवे बुक स्टॉल, सीतापुर (market day) (always sold out on market days)
          2      50      41  S3     वर्मा पान भंडार, सीतापुर (market day)

    Van UP30-0457, 2027-01-08: 9 bundles of 25
    bundles  copies  demand  agent  name
          3      75      79  H1     अंसारी पेपर सेंटर, हरदोई (always sold out on market days)
          3      75      64  H2     बस अड्डा स्टॉल, हरदोई (always sold out)
          3      75      79  H3     मिश्रा जनरल स्टोर, हरदोई (no history)

    Allocated 550 + reserve 10 = print run 560

    """

  with_books(sample_books(), () => {
    expect run_command("plan books --date 2027-01-08 --print-run 560 --bundle 25 --reserve 10")
      == CommandResult { stdout: expected }
  })
}

test "an id can't add a cell to the demand's CSV, or run as a formula" with scenarios {
  with_books(sample_books(), () => {
    extend_book("agents.csv", "\"H,4\",,हरदोई,V\n=1+1,,हरदोई,V\n")
    rows = csv.rows(run_command("demand books").stdout, ',')
    expect rows.all(row => row.size == 7) and rows[7..].map(row => row[0]) == ["H,4", "'=1+1"]
  })
}

test "a reader that goes away ends the tool with 141" with scenarios {
  with_books(sample_books(), () => {
    process = start_command("demand books")
    process.close_output()
    expect process.wait_for_exit(1m) == 141
  })
}
