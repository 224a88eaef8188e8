import ./ledger

const agents = "agent,name,district,van\nA,,S,V\nB,,S,V\nC,,S,V\nD,,H,V\nE,,H,V\nF,,L,V\n"

// Every district has a market on Fridays, such as 2027-01-01.
fn demands_of(rows: [Str]) -> List<Demand> {
  var six = network.read_agents(agents)
  six.read_markets("district,day\nS,friday\nH,friday\nL,friday\n")
  text = "date,agent,delivered,returned,arrived\n" + rows.join("\n")
  estimate(six, :listed(ledger.read_histories(text, six)))
}

fn means(demand: Demand) -> (F64, F64) { (demand.ordinary.mean, demand.market.mean) }

test "each kind of day has its own mean, even if the market's is lower" {
  demand = demands_of(["2027-01-01,A,50,20,", "2027-01-02,A,50,10,"])[0]
  expect means(demand) == (40.0, 30.0) and demand.basis == :fitted
}

test "an agent that's only seen on one kind of day has that demand on both" {
  expect means(demands_of([each("2027-01-01,A,50,10,", "2027-01-02,A,50,10,")])[0]) == (40.0, 40.0)
}

test "selling out of a short delivery on market day doesn't lower its estimate" {
  expect means(demands_of(["2027-01-01,A,10,0,", "2027-01-02,A,110,10,"])[0]) == (100.0, 100.0)
}

test "an agent that never had returns, or none on one kind of day, is flagged" {
  expect demands_of(["2027-01-01,A,50,5,", "2027-01-02,A,10,0,"])[0].basis == :ordinary_sold_out
  expect demands_of(["2027-01-01,A,50,0,", "2027-01-02,A,50,5,"])[0].basis == :market_sold_out
  expect demands_of(["2027-01-02,A,50,0,"])[0].basis == :always_sold_out
}

test "an agent with no history is typical of its district, or else of all" {
  demands = demands_of([
    "2027-01-02,A,50,40,",
    "2027-01-02,B,50,30,",
    "2027-01-02,C,50,50,no",
    "2027-01-02,D,100,10,",
  ])

  expect demands.map(demand => demand.ordinary.mean) == [10.0, 20.0, 20.0, 90.0, 90.0, 20.0]
  expect demands.map(demand => demand.basis is :no_history)
    == [false, false, true, false, true, true]
}

test "there's no estimate if nobody has a history" {
  expect demands_of(["2027-01-02,A,50,50,no"]) fails NoHistory {}
}
