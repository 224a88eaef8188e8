// What the agents offer for a bundle, and who comes first.
import ./fit { Curve }
import ./forecast { expected_sales }
import ./history { Copies }
import ./print_run { BundleSize, PrintRun }

// An agent's offer for a bundle. `sales` is how many of its copies should sell, and `risk` is how
// many spreads its middle is above the mean. Both are in whole millionths, so that rounding errors
// don't decide a tie. A bid has priority if it's for an agent's first bundle, in a run that serves
// all. It then beats any that hasn't, however little it would sell.
pub data Bid { has_priority: Bool, sales: Int, risk: Int, agent: Int }

// In a very short run every bundle is sure to sell, and in a very long one the last are hopeless.
// `risk` then spreads the shortage or the surplus, which would otherwise fall on one agent.
pub fn beats(a: Bid, b: Bid) -> Bool {
  if a.has_priority != b.has_priority { return a.has_priority }
  if a.sales != b.sales { return a.sales > b.sales }
  if a.risk != b.risk { return a.risk < b.risk }
  a.agent < b.agent
}

// No bid comes near the ends of this range.
fn rounded(number: F64) -> Int { number.round().to_int_clamped(-(1 << 62), 1 << 62) }

// An agent's bid for the bundle after its first `held`.
pub fn next_bid(curve: Curve, agent: Int, held: Copies, run: PrintRun) -> Bid {
  from = held * run.bundle_size
  middle = F64(from) + F64(run.bundle_size) / 2.0
  Bid {
    has_priority: run.serves_all and held == 0,
    sales: rounded(1e6 * expected_sales(curve, from, from + run.bundle_size)),
    risk: rounded(1e6 * (middle - curve.mean) / curve.spread),
    agent,
  }
}

// The millionths of a copy that an agent is expected to sell of the bundle after its first `held`.
pub fn sales_of_bundle(curve: Curve, held: Copies, size: BundleSize) -> Int {
  rounded(1e6 * expected_sales(curve, held * size, (held + 1) * size))
}

// An agent's bid when it has this many bundles.
pub spec fn bid(curves: [Curve], run: PrintRun, agent: Int, held: Int) -> Bid {
  opaque

  require 0 <= agent < curves.size, 0 <= held <= run.bundles
  claim result.agent == agent
  claim result.has_priority == (run.serves_all and held == 0)

  next_bid(curves[agent], agent, held, run)
}

// No agent bids more for a later bundle than for an earlier one, or expects to sell more of it.
// That's so of any normal curve, but the prover can't follow exp and erfc, so it's the condition of
// some claims, and is only tested.
pub spec fn bids_fall(curves: [Curve], run: PrintRun) -> Bool {
  every agent in 0..curves.size {
    every later in 0..run.bundles + 1 {
      every earlier in 0..later {
        not beats(bid(curves, run, agent, later), bid(curves, run, agent, earlier))
          and bid(curves, run, agent, later).sales <= bid(curves, run, agent, earlier).sales
      }
    }
  }
}
