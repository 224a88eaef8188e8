// Why a demand that was fitted to one history suits its agent: an agent has no other.
part of demand

proof fn own_demand_suits(demand: Demand, histories: Histories, agent: Int) {
  require fit.is_own(demand, histories, agent, own_demand)
  claim demand.suits_agent(histories, agent)

  prove every a: History {
    every b: History {
      if histories.has(agent, a) and histories.has(agent, b) { a == b }
    }
  } by {
    histories.has_only_one(agent, a, b)
  }
}
