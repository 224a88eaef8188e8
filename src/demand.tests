import random
import sim
import tasks
import ./fixtures { date_of, deliveries_header }
import ./forecast
import ./history { Copies }
import ./ledger
import ./plain { Day }

const agents = "agent,name,district,van\nA,,S,V\nB,,S,V\nC,,S,V\nD,,H,V\nE,,H,V\nF,,L,V\n"

// Every district has a market on Fridays, such as 2027-01-01.
fn demands_of(rows: [Str]) -> List<Demand> {
  var six = network.read_agents(agents)
  six.read_markets("district,day\nS,friday\nH,friday\nL,friday\n")
  text = deliveries_header + rows.join("\n")
  estimate(six, :listed(ledger.read_histories(text, six)))
}

fn means(demand: Demand) -> (F64, F64) { (demand.ordinary.mean, demand.market.mean) }

test "each kind of day has its own mean, even if the market's is lower" {
  demand = demands_of(["2027-01-01,A,50,20,", "2027-01-02,A,50,10,"])[0]
  expect means(demand) == (40.0, 30.0) and demand.basis == :fitted
}

test "an agent that's only seen on one kind of day has that demand on both" {
  expect means(demands_of([each("2027-01-01,A,50,10,", "2027-01-02,A,50,10,")])[0]) == (40.0, 40.0)
}

test "selling out of a short delivery on market day doesn't lower its estimate" {
  expect means(demands_of(["2027-01-01,A,10,0,", "2027-01-02,A,110,10,"])[0]) == (100.0, 100.0)
}

test "selling out of a short delivery on an ordinary day doesn't lower its estimate" {
  expect means(demands_of(["2027-01-01,A,110,10,", "2027-01-02,A,10,0,"])[0]) == (100.0, 100.0)
  expect demands_of(["2027-01-01,A,100,0,", "2027-01-02,A,10,0,"])[0].ordinary.mean >= 125.0
}

// An agent's row for a market day or an ordinary one, in this week of 2027.
fn row_in(week: Int, is_market: Bool, agent: Str, cells: Str) -> Text {
  date = date_of("2027-01-01", days_later: 7 * week + Int(not is_market))
  "{date},{agent},{cells}"
}

test "after a week of sellouts, no fair raises the ordinary demand" (
  copies: u8,
  more_days: u8,
  at_fair: u16,
) {
  var rows: List<Text> = [row_in(0, true, "A", "{Int(at_fair) + 1},1,")]
  for week in 0..7 + more_days % 30 {
    for agent in ["A", "B"] {
      rows.push(row_in(week, false, agent, "{Int(copies) + 1},0,"))
    }
  }

  [with_fair, without, ..] = demands_of(rows.map(row => row[..])) else panic("there are six")
  expect with_fair.ordinary.mean <= without.ordinary.mean
}

test "an agent that never had returns, or none on one kind of day, is flagged" {
  expect demands_of(["2027-01-01,A,50,5,", "2027-01-02,A,10,0,"])[0].basis == :ordinary_sold_out
  expect demands_of(["2027-01-01,A,50,0,", "2027-01-02,A,50,5,"])[0].basis == :market_sold_out
  expect demands_of(["2027-01-02,A,50,0,"])[0].basis == :always_sold_out
}

// Sales that are about a third above or below their average, with a rare slip or day of no sales.
fn any_days(edit rng: random.Rng) -> List<Day> {
  third = [6, 7, 20, 25_000_000][rng.below(4)]
  (step, sellout_share) = (third + rng.between(-1, 1), [0.0, 0.5, 1.0][rng.below(3)])
  List.filled_by(rng.between(1, 12), at => {
    sold = match rng.below(30) {
      0 => 0
      1 => 30 * third
      else => 3 * third + if at % 2 == 0 { step } else { -step }
    }

    Day { is_market: at / 2 % 3 == 1, sold, is_sellout: sold > 0 and rng.chance(sellout_share) }
  })
}

test "just the agents whose sales are uneven are flagged for it" (seed: u32) {
  var rng = random.new(seed), rows = List<Text>(), expected = List<Bool>()
  for agent in ["A", "B", "C", "D", "E"] {
    days = any_days(edit rng)
    expected.push(plain.is_uneven(days))
    for week, day in days { rows.push(row_in(week, day.is_market, agent, day.cells())) }
  }

  warnings = demands_of(rows.map(row => row[..])).map(demand => demand.basis.warning)
  expect warnings[..5].map(warning => warning == "uneven sales") == expected
  expect warnings[5] == "no history"
}

// The demand of a stand that has had these days.
fn demand_after(days: [Day]) -> Demand {
  rows = List.filled_by(days.size, week => {
    row_in(week, days[week].is_market, "A", days[week].cells())
  })

  demands_of(rows.map(row => row[..]))[0]
}

test "no rush on either kind of day puts a steady stand's first copies in doubt" (seed: u32) {
  var rng = random.new(seed)
  usual = 2 * rng.between(20, 500)
  var days = List.filled_by(rng.between(7, 100), at => {
    Day { is_market: at % 7 == 3, sold: usual + rng.below(usual / 5), is_sellout: rng.chance(0.3) }
  })

  for _ in 0..rng.between(1, 4) {
    sold = usual * rng.between(2, [5, 20, 100_000][rng.below(3)])
    days.push(Day { is_market: rng.chance(0.3), sold, is_sellout: rng.chance(0.5) })
  }

  // It sold twice this many every day.
  (demand, half) = (demand_after(days), usual / 2)
  for curve in [demand.ordinary, demand.market] {
    expect forecast.expected_sales(curve, 0, half) > 0.99 * F64(half)
  }
}

test "bad days never take a demand far above that of a stand that had none" (seed: u32) {
  var rng = random.new(seed)
  supply = rng.between(20, 1000)
  var days = List.filled(rng.between(1, 200), Day { sold: supply, is_sellout: true })
  without = demand_after(days).ordinary.mean
  for _ in 0..rng.between(1, 10) {
    days[rng.below(days.size)] = Day { sold: rng.between(1, supply - 1) }
  }

  expect demand_after(days).ordinary.mean < 1.4 * without
}

test "a year with rain on 3% of its days doesn't misjudge a stand by a quarter" (seed: u32) {
  var rng = random.new(seed)
  usual = F64(rng.between(40, 400))
  spread = (2.0 * usual).sqrt()
  supply = (usual + (2.0 * rng.float() - 1.0) * spread).to_int_clamped(1, 1000)
  days = List.filled_by(365, _ => {
    share = if rng.chance(0.03) { 0.1 + 0.4 * rng.float() } else { 1.0 }
    readers = (share * (usual + spread * rng.normal())).round().to_int_clamped(0, 1000)
    Day { sold: min(readers, supply), is_sellout: readers >= supply }
  })

  expect (demand_after(days).ordinary.mean - usual).abs() <= usual / 4.0
}

test "an agent with no history is typical of its district, or else of all" {
  demands = demands_of([
    "2027-01-02,A,50,40,",
    "2027-01-02,B,50,30,",
    "2027-01-02,C,50,50,no",
    "2027-01-02,D,100,10,",
  ])

  expect demands.map(demand => demand.ordinary.mean) == [10.0, 20.0, 20.0, 90.0, 90.0, 20.0]
  expect demands.map(demand => demand.basis is :no_history)
    == [false, false, true, false, true, true]
}

test "there's no estimate if nobody has a history" {
  expect demands_of(["2027-01-02,A,50,50,no"]) fails NoHistory {}
}

type Sale { agent: Int where 0 <= it < 6, delivered: Copies, returned: Copies?, is_market: Bool }
type Books = List<Sale> where it.size <= 24

test "no agent's demand is below its average sales, on either kind of day" (books: Books) {
  var rows = List<Text>()
  for week, sale in books {
    cells = "{sale.delivered},{sale.delivered - sale.sold()},"
    rows.push(row_in(week, sale.is_market, "ABCDEF"[sale.agent..][..1], cells))
  }

  delivered = books.filter(sale => sale.delivered > 0)
  demands = demands_of(rows.map(row => row[..])) catch _ {
    expect delivered.is_empty()
    return
  }

  for agent, demand in demands {
    booked = delivered.filter(sale => sale.agent == agent).map(sale => sale.day())
    own = booked.filter(day => not plain.is_shut(day, booked))
    expect demand.record.days == own.size and demand.record.sold == own.sum(day => day.sold)
    for is_market in [false, true] {
      sold = own.filter(day => day.is_market == is_market).map(day => day.sold)
      curve = if is_market { demand.market } else { demand.ordinary }
      if not sold.is_empty() { expect curve.mean >= F64(sold.sum()) / F64(sold.size) }
    }
  }
}

// With no returns, it sold out.
fn Sale.sold(self) -> Int { max(@delivered - (@returned else 0), 0) }

fn Sale.day(self) -> Day {
  Day { is_market: @is_market, sold: @sold(), is_sellout: @sold() == @delivered }
}

// The demand of an agent whose average sale is 45, if this is its fit.
fn demand_from(mean: F64, spread: F64, is_settled: Bool = true) -> Demand {
  var past = History()
  past.ordinary.add(:exactly(40))
  past.ordinary.add(:at_least(50))
  own_demand(past, Fit { ordinary: Curve { mean, spread }, market: none, is_settled })
}

test "a fit that rounding left below the average sale is raised to it" {
  expect means(demand_from(45.0 - 1e-12, 5.0)) == (45.0, 45.0)
}

test "a fit that's plainly wrong isn't passed off as the average" {
  (mean, spread) = each((44.999, 5.0), (F64.nan(), 5.0), (46.0, F64.nan()), (46.0, 0.0))
  sim.allow_panics(1)
  expect tasks.isolated(() => demand_from(mean, spread)) fails tasks.StopReport { .. }
}

test "a fit that didn't settle is used as it is, and flagged" {
  demand = demand_from(60.0, 5.0, is_settled: false)
  expect means(demand) == (60.0, 60.0) and demand.basis.warning == "did not settle"
}

test "uneven sales don't hide that a fit didn't settle" {
  var past = History()
  for sold in [39, 81] { past.ordinary.add(:exactly(sold)) }
  is_settled = each(true, false)
  fitted = Fit { ordinary: Curve { mean: 60.0, spread: 21.0 }, market: none, is_settled }
  expect own_demand(past, fitted).basis.warning
    == if is_settled { "uneven sales" } else { "did not settle" }
}

test "exactly a third isn't uneven, in the longest books of the largest sales" {
  var past = History()
  one_fewer = each(0, 1)
  past.ordinary.add_sellouts(history.max_copies, 2_000_000)
  past.ordinary.add_sellouts(history.max_copies / 2 - one_fewer, 2_000_000)
  expect is_uneven(past.ordinary) == (one_fewer == 1)
}
