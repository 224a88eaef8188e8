import ./fixtures { deliveries_header }
import ./history { Sellout }

// A's district has a market on Fridays, such as 2027-01-01.
fn histories_of(rows: Str) -> List<History> {
  var two = network.read_agents("agent,name,district,van\nA,,Sitapur,V\nB,,Hardoi,V\n")
  two.read_markets("district,day\nSitapur,friday\n")
  read_histories(deliveries_header + rows, two)
}

fn refusal(rows: Str) -> (Int?, Text) {
  _ = histories_of(rows) catch e { return (e.line, e.message) }
  panic("it should be refused")
}

test "each row goes to its agent and its kind of day" {
  [a, b] = histories_of("2027-01-02,A,50,8,\n2027-01-01,B,25,5,yes\n2027-01-01,A,75,0,\n")
    else panic("there are two agents")

  expect a.ordinary.exact_total == 42 and a.market.sellouts == [Sellout { copies: 75, days: 1 }]
  expect b.ordinary.exact_total == 20 and b.market.days() == 0
}

test "a missed van or an uncounted day leaves no trace" {
  row = each("50,50,no", "50,0,No", ",,no", "0,50,no", "0,0,", "50,,")
  expect histories_of("2027-01-02,A,{row}\n") == [History(), History()]
}

test "a day on which nobody bought one does count" {
  expect histories_of("2027-01-02,A,50,50,\n")[0].ordinary.exact_days == 1
}

test "mistakes are refused, with their line" {
  expect refusal("2027-01-02,A,50,8,\n\n2027-01-02,C,50,8,\n")
    == (4, "agent \"C\" isn't in agents.csv")
  expect refusal("02/01/2027,A,50,8,\n") == (2, "\"02/01/2027\" isn't a date such as 2027-01-31")
  expect refusal("2027-01-02,A,50,51,\n")
    == (2, "51 copies were returned, but only 50 were delivered")
  expect refusal("2027-01-02,A,50,8,late\n")
    == (2, "arrived is \"late\", and has to be yes, no or blank")

  bad = each("-1", "", "2.5", "1000000001", "99999999999999999999", "५०")
  expect refusal("2027-01-02,A,{bad},0,\n")
    == (2, "\"{bad}\" isn't a number of copies from 0 to 1000000000")
}

test "a day that's entered twice is refused" {
  expect refusal("2027-01-02,B,50,8,\n2027-01-01,B,50,8,\n2027-01-02,B,50,0,no\n")
    == (none, "agent \"B\" has two rows for 2027-01-02")
}
