// Sorts the allocated bundles into a load for each van.
import ./allocation
import ./bounds { Bounds }
import ./fit { Curve }
import ./limits { Limits, on_van }
import ./network { Network }

// `agent` is a position in the network's list.
pub data Stop { agent: Int, bundles: Int }

pub data Load { stops: List<Stop> = [] }

pub fn Load.bundles(self) -> Int { @stops.sum(stop => stop.bundles) }

// Whether each stop's copies are within its agent's limits, and they all fit on this van.
pub spec fn Load.keeps_to(self, limits: Limits, van: Int, bundle_size: Int) -> Bool {
  (every stop in @stops {
    limits.agents.get(stop.agent) is some(limit) and limit.allows(stop.bundles * bundle_size)
  })
    and 0 <= van < limits.capacities.size
    and if limits.capacities[van] is some(capacity) {
      @stops.sum(stop => stop.bundles) * bundle_size <= capacity
    }
}

// Each has room for just its van's stops.
fn empty_loads(network: Network) -> List<Load> {
  claim result.size == network.vans.size and result.all(load => load.stops.is_empty())

  var counts = List.filled(network.vans.size, 0)
  for agent in network.agents { counts[agent.van] += 1 }
  counts.map(count => {
    var stops = List<Stop>()
    stops.reserve_exact(count)
    Load { stops }
  })
}

// Returns a load for each of the network's vans, with its stops in the order of agents.csv.
// `curves` has each agent's demand for the day.
pub fn pack(network: Network, curves: [Curve], bounds: Bounds) -> List<Load> {
  require curves.size == network.agents.size
  proved require every at, agent in network.agents { bounds.van_of.get(at) == Int(agent.van) }

  spec run = bounds.run
  claim result.sum(load => load.stops.sum(stop => stop.bundles)) * run.bundle_size + run.reserve
    == run.copies

  // Every agent is listed just once, and on its own van.
  claim result.size == network.vans.size
  claim every van, load in result {
    every stop in load.stops {
      0 <= stop.agent < network.agents.size
        and network.agents[stop.agent].van == van
        and stop.bundles >= 0
    }
  }

  claim every agent in 0..network.agents.size {
    result.sum(load => load.stops.count(stop => stop.agent == agent)) == 1
  }

  // Each gets the bundles that were allocated to it.
  claim every load in result {
    every stop in load.stops {
      allocation.allocate(curves, bounds).get(stop.agent) == stop.bundles
    }
  }

  claim bounds.allow(allocation.allocate(curves, bounds))
  claim every van, load in result {
    load.stops.sum(stop => stop.bundles)
      == on_van(bounds.van_of, allocation.allocate(curves, bounds), van)
  }

  held = allocation.allocate(curves, bounds)
  var loads = empty_loads(network)
  for agent, bundles in held {
    invariant loads.sum(load => load.stops.sum(stop => stop.bundles)) == held[..agent].sum()
    invariant every van, load in loads {
      load.stops.sum(stop => stop.bundles) == on_van(bounds.van_of, held[..agent], van)
    }

    invariant every other in 0..held.size {
      loads.sum(load => load.stops.count(stop => stop.agent == other))
        == if other < agent { 1 } else { 0 }
    }

    loads[network.agents[agent].van].stops.push(Stop { agent, bundles })
  }

  loads
}
