// Gives every agent a demand for both kinds of day, even where its own books have gaps.
part proofs/demand

import ./fit { Curve, Fit }
import ./histories { Histories }
import ./history { DayKind, History, Sales }
import ./network { Network }

// What an estimate rests on, if its reader should be wary of it.
pub table Basis     | warning: Str {
  fitted            | ""
  always_sold_out   | "always sold out"
  ordinary_sold_out | "always sold out on ordinary days"
  market_sold_out   | "always sold out on market days"
  uneven            | "uneven sales"
  unsettled         | "did not settle"
  no_history        | "no history"
}

// What an agent's counted days add up to. It has at most one day for each date that there is.
pub data Record { days: u32 = 0, sellouts: u32 = 0, sold: Int = 0 }

pub data Demand { ordinary: Curve, market: Curve, basis: Basis, record: Record = Record {} }

pub fn Demand.on(self, kind: DayKind) -> Curve {
  if kind is :market { @market } else { @ordinary }
}

// No agent has a day that says anything.
pub data NoHistory {}

fn has_only_sellouts(sales: Sales) -> Bool { sales.exact_days == 0 and sales.days() > 0 }

// Sales that average fewer copies than this vary widely by chance alone.
const steady_average = 20

// Whether the sales' standard deviation is more than a third of their average. That's worked out in
// whole numbers, so that exactly a third can't be rounded up.
fn is_uneven(sales: Sales) -> Bool {
  (days, sold) = (i128(sales.days()), i128(sales.copies_sold()))
  var squares = sales.exact_squares
  for sellout in sales.sellouts {
    squares += i128(sellout.copies * sellout.copies) * sellout.days
  }

  sold >= steady_average * days and 9 * (days * squares - sold * sold) > sold * sold
}

fn basis_of(past: History) -> Basis {
  if is_uneven(past.ordinary) or is_uneven(past.market) { return :uneven }
  if past.ordinary.exact_days + past.market.exact_days == 0 { return :always_sold_out }
  if has_only_sellouts(past.ordinary) { return :ordinary_sold_out }
  if has_only_sellouts(past.market) { :market_sold_out } else { :fitted }
}

// The share by which rounding may leave a fit below the average sale. Any more would be a bug.
const rounding_allowance = 1e-9

// The fit doesn't go below the average, but a proof can't follow its rounding errors.
fn no_lower_than_sales(curve: Curve?, sales: Sales) -> Curve? {
  claim (result is none) == (curve is none)
  claim if result is some(raised) { sales.is_empty() or covers(raised, sales) }
  claim identical(result?.spread, curve?.spread)

  found = try curve
  average = F64(sales.copies_sold()) / F64(sales.days())
  if not (found.mean >= average * (1.0 - rounding_allowance) and found.spread > 0.0) {
    panic("a fit has a spread, and isn't below the average sale")
  }

  if found.mean >= average { found } else { Curve { ..found, mean: average } }
}

// Whether the demand is at least the average sale, in which a sellout counts as all its copies.
pub spec fn covers(curve: Curve, sales: Sales) -> Bool {
  (sold, days) = (sales.total_sold(), sales.total_days())
  days <= Int.max_value()
    and Int.min_value() <= sold <= Int.max_value()
    and days >= 0
    and curve.mean >= F64(sold) / F64(days)
}

// Whether that's so on each kind of day that the agent has had.
pub spec fn Demand.covers(self, past: History) -> Bool {
  (past.ordinary.is_empty() or covers(@ordinary, past.ordinary))
    and (past.market.is_empty() or covers(@market, past.market))
}

// Whether the agent's ordinary days are enough to go by, whatever it sells at a market.
spec fn has_enough_ordinary_days(past: History) -> Bool {
  past.ordinary.exact_days > 0 or past.ordinary.sellouts.sum(sellout => sellout.days) >= 7
}

// An agent with no days of one kind has the other kind's demand on both. Sellouts are only lower
// bounds, so it takes a day with returns, or seven ordinary sellouts, to put it any lower.
pub spec fn Demand.keeps_its_floors(self, past: History) -> Bool {
  (has_enough_ordinary_days(past) or not (@ordinary.mean < @market.mean))
    and (past.market.exact_days > 0 or not (@market.mean < @ordinary.mean))
}

// Each kind of day has a spread within its own limit, unless it took the other kind's curve.
pub spec fn Demand.has_no_wide_spread(self, past: History) -> Bool {
  ordinary = fit.is_within_spread_limit(@ordinary.spread, past.ordinary)
  market = fit.is_within_spread_limit(@market.spread, past.market)
  is_shared = identical(@ordinary, @market)
  (ordinary or (market and is_shared and not has_enough_ordinary_days(past)))
    and (market or (ordinary and is_shared and past.market.exact_days == 0))
}

spec fn is_blank(past: History) -> Bool { past.ordinary.is_empty() and past.market.is_empty() }

fn record_of(past: History) -> Record {
  sellouts = past.ordinary.sellout_days() + past.market.sellout_days()
  Record {
    days: u32(past.ordinary.exact_days + past.market.exact_days + sellouts),
    sellouts: u32(sellouts),
    sold: past.ordinary.copies_sold() + past.market.copies_sold(),
  }
}

// `add_stand_ins` replaces `unknown` with a typical demand.
const no_curve = Curve { mean: 0.0, spread: 1.0 }
const unknown = Demand { ordinary: no_curve, market: no_curve, basis: :no_history }

// From this many sellouts on, the ordinary fit stands. Otherwise one fair would set it for good.
const enough_sellouts = 7

fn needs_market_floor(ordinary: Sales) -> Bool {
  ordinary.exact_days == 0 and ordinary.days() < enough_sellouts
}

fn own_demand(past: History, fitted: Fit) -> Demand {
  claim if fitted.is_whole() and fitted.has_no_wide_spread() and fitted.source == past {
    result.covers(past)
      and (result.basis is :no_history) == is_blank(past)
      and (is_blank(past) or result.has_no_wide_spread(past))
  }

  claim result.keeps_its_floors(past)
  claim if has_enough_ordinary_days(past)
      and no_lower_than_sales(fitted.ordinary, past.ordinary) is some(own) {
    identical(result.ordinary, own)
  }

  on_ordinary = no_lower_than_sales(fitted.ordinary, past.ordinary)
  on_market = no_lower_than_sales(fitted.market, past.market)
  var ordinary = (on_ordinary else on_market) else return unknown
  var market = on_market else ordinary

  // Sellouts are only lower bounds, so they're no reason to expect less than on other days.
  if needs_market_floor(past.ordinary) and ordinary.mean < market.mean { ordinary = market }
  if past.market.exact_days == 0 and market.mean < ordinary.mean { market = ordinary }

  basis: Basis = if fitted.is_settled { basis_of(past) } else { :unsettled }
  Demand { ordinary, market, basis, record: record_of(past) }
}

// The middle one of these agents by ordinary demand, or the larger of the middle two.
fn typical(demands: [Demand], agents: [u32]) -> Demand? {
  claim result is none or result?.basis == :no_history

  if agents.is_empty() { return none }
  middle = demands[agents.sorted_by(agent => demands[agent].ordinary.mean)[agents.size / 2]]
  Demand { ordinary: middle.ordinary, market: middle.market, basis: :no_history }
}

// What's promised of every agent's demand:
// - It's never below the agent's own average sales.
// - Only an agent with no days gets a stand-in.
// - Selling out on market days, or on a few ordinary ones, never puts that kind below the other.
// - No fitted spread is above its limit.
spec fn Demand.suits(self, past: History) -> Bool {
  @covers(past)
    and (@basis is :no_history) == is_blank(past)
    and (is_blank(past) or @keeps_its_floors(past))
    and (is_blank(past) or @has_no_wide_spread(past))
}

spec fn Demand.suits_agent(self, histories: Histories, agent: Int) -> Bool {
  every past: History {
    if histories.has(agent, past) { @suits(past) }
  }
}

// Returns each agent's own demand, which is `unknown` if it has no history.
fn fit_each(histories: Histories) -> List<Demand> {
  claim result.size == histories.count()
  claim every agent, demand in result { fit.is_own(demand, histories, agent, own_demand) }
  claim every agent, demand in result { demand.suits_agent(histories, agent) } by {
    own_demand_suits(demand, histories, agent)
  }

  fit.fit_all(histories, unknown, own_demand)
}

spec fn differ_only_in_stand_ins(now: [Demand], was: [Demand]) -> Bool {
  now.size == was.size and every agent, demand in now {
    identical(demand, was[agent])
      or (demand.basis is :no_history and was[agent].basis is :no_history)
  }
}

// An agent that has no history, because it's new or the van never reached it, is taken to be
// typical of its district, or failing that, of all districts.
fn add_stand_ins(network: Network, edit demands: [Demand]) {
  claim differ_only_in_stand_ins(demands, old demands)

  if demands.all(demand => demand.basis is not :no_history) { return }

  var known = List<u32>(), by_district = List.filled(network.districts.size, List<u32>())
  for at, agent in network.agents {
    if demands[at].basis is :no_history { continue }
    known.push(u32(at))
    by_district[agent.district].push(u32(at))
  }

  // A stand-in is only worked out if it's needed.
  var overall: Demand? = none, stand_ins = List<Demand?>.filled(by_district.size, none)
  for at, agent in network.agents {
    // Only an agent with no history is changed, and its stand-in says so too.
    invariant differ_only_in_stand_ins(demands, old demands)
    invariant overall is none or overall?.basis == :no_history
    invariant every stand_in in stand_ins { stand_in is none or stand_in?.basis == :no_history }

    if demands[at].basis is not :no_history { continue }
    edit local = stand_ins[agent.district]
    if local is none { local = typical(demands, by_district[agent.district]) }
    if local is none and overall is none { overall = typical(demands, known) }
    demands[at] = (local else overall) else fail NoHistory {}
  }
}

// Returns a demand for each agent.
pub fn estimate(network: Network, histories: Histories) -> List<Demand> {
  require histories.count() == network.agents.size
  claim if succeeds { result.size == network.agents.size }
  claim if succeeds {
    every agent, demand in result { demand.suits_agent(histories, agent) }
  }

  // An agent that has a history gets the demand that was fitted to it, and no other agent's.
  claim if succeeds {
    every agent, demand in result {
      demand.basis is :no_history or fit.is_own(demand, histories, agent, own_demand)
    }
  }

  var demands = fit_each(histories)
  add_stand_ins(network, edit demands)
  demands
}
