// Sorts the allocated bundles into a load for each van.
import ./allocation { PrintRun }
import ./fit { Curve }
import ./network { Network }

// `agent` is a position in the network's list.
pub data Stop { agent: Int, bundles: Int }

pub data Load { stops: List<Stop> = [] }

pub fn Load.bundles(self) -> Int { @stops.sum(stop => stop.bundles) }

// Returns a load for each of the network's vans, with its stops in the order of agents.csv.
// `curves` has each agent's demand for the day.
pub fn pack(network: Network, curves: [Curve], run: PrintRun) -> List<Load> {
  require curves.size == network.agents.size
  claim result.sum(load => load.stops.sum(stop => stop.bundles)) * run.bundle_size + run.reserve
    == run.copies

  held = allocation.allocate(curves, run)
  var loads = List.filled(network.vans.size, Load {})
  for agent, bundles in held {
    loads[network.agents[agent].van].stops.push(Stop { agent, bundles })
  }

  loads
}
