// These tests run the real main on a simulated machine.
import server/scenarios { CommandResult, run_command, start_command, write_file }

const agents: [u8] = embed "../sample/agents.csv"
const markets: [u8] = embed "../sample/markets.csv"
const deliveries: [u8] = embed "../sample/deliveries.csv"
const header = "date,agent,delivered,returned,arrived\n"

fn with_sample(scene: fn()) {
  scenarios.run(
    main,
    autostart: false,
    files: [
      ("books/agents.csv", agents),
      ("books/markets.csv", markets),
      ("books/deliveries.csv", deliveries),
    ],
    scene,
  )
}

fn refused(exit_code: u8, message: Str) -> CommandResult {
  CommandResult { exit_code, stderr: "copies: {message}\n" }
}

test "the sample's demand" with scenarios {
  expected = """
    agent,days,sellouts,average_sold,ordinary_demand,market_demand,warning
    S1,14,1,123.4,119.1,154.5,
    S2,14,12,99.4,108.5,125.2,
    S3,14,0,34.7,33.7,41.0,
    H1,13,2,82.3,79.1,125.2,
    H2,13,13,50.0,64.2,64.2,always sold out
    H3,0,0,,79.1,125.2,no history

    """
  with_sample(() => {
    expect run_command("demand books") == CommandResult { stdout: expected }
  })
}

test "bad books are refused, and nothing is printed" with scenarios {
  with_sample(() => {
    write_file("books/deliveries.csv", header + "2027-01-02,S1,50,51,\n")
    expect run_command("demand books")
      == refused(1, "deliveries.csv, line 2: 51 copies were returned, but only 50 were delivered")

    write_file("books/deliveries.csv", header)
    expect run_command("demand books")
      == refused(1, "deliveries.csv: no delivery has both arrived and had its returns counted")

    write_file("books/markets.csv", "district\n")
    expect run_command("demand books") == refused(1, "markets.csv: there's no column named \"day\"")
    expect run_command("demand x") == refused(2, "\"x/agents.csv\": no such file or folder")
  })
}

test "a reader that goes away ends the tool with 141" with scenarios {
  with_sample(() => {
    process = start_command("demand books")
    process.close_output()
    expect process.wait_for_exit(1m) == 141
  })
}
