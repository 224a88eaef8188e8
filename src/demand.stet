// Gives every agent a demand for both kinds of day, even where its own books have gaps.
import ./fit { Curve, Fit }
import ./history { DayKind, History, Sales }
import ./network { Network }

// What an estimate rests on, if its reader should be wary of it.
pub table Basis     | warning: Str {
  fitted            | ""
  always_sold_out   | "always sold out"
  ordinary_sold_out | "always sold out on ordinary days"
  market_sold_out   | "always sold out on market days"
  unsettled         | "did not settle"
  no_history        | "no history"
}

pub data Demand { ordinary: Curve, market: Curve, basis: Basis }

pub fn Demand.on(self, kind: DayKind) -> Curve {
  if kind is :market { @market } else { @ordinary }
}

// No agent has a day that says anything.
pub data NoHistory {}

fn has_only_sellouts(sales: Sales) -> Bool { sales.exact_days == 0 and sales.days() > 0 }

fn basis_of(past: History) -> Basis {
  if past.ordinary.exact_days + past.market.exact_days == 0 { return :always_sold_out }
  if has_only_sellouts(past.ordinary) { return :ordinary_sold_out }
  if has_only_sellouts(past.market) { :market_sold_out } else { :fitted }
}

fn own_demand(past: History, fitted: Fit) -> Demand? {
  ordinary = try (fitted.ordinary else fitted.market)
  var market = fitted.market else ordinary

  // Market sellouts are only lower bounds, so they're no reason to expect less than on other days.
  if past.market.exact_days == 0 and market.mean < ordinary.mean { market = ordinary }

  Demand { ordinary, market, basis: if fitted.is_settled { basis_of(past) } else { :unsettled } }
}

// The middle one by ordinary demand, or the larger of the middle two.
fn typical(demands: [Demand]) -> Demand? {
  if demands.is_empty() { return none }
  middle = demands.sorted_by(demand => demand.ordinary.mean)[demands.size / 2]
  Demand { ..middle, basis: :no_history }
}

// Returns a demand for each agent. One that has no history, because it's new or the van never
// reached it, is taken to be typical of its district, or failing that, of all districts.
pub fn estimate(network: Network, histories: [History]) -> List<Demand> {
  require histories.size == network.agents.size

  fits = fit.fit_all(histories)
  own = List.filled_by(histories.size, agent => own_demand(histories[agent], fits[agent]))
  overall = typical(own.filter_map(demand => demand)) else fail NoHistory {}

  var by_district = List.filled(network.districts.size, List<Demand>())
  for at, agent in network.agents {
    if own[at] is some(demand) { by_district[agent.district].push(demand) }
  }

  stand_ins = by_district.map(demands => typical(demands) else overall)
  List.filled_by(own.size, at => own[at] else stand_ins[network.agents[at].district])
}
