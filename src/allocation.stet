// Divides a print run among the agents, a bundle at a time.
import ./bell
import ./fit { Curve }
import ./history { Copies }

pub type BundleSize = Int where 1 <= it <= history.max_copies

// The copies to divide. There's no such value unless they make whole bundles.
pub type PrintRun {
  pub readonly copies: Copies,
  pub readonly reserve: Copies,
  pub readonly bundle_size: BundleSize,
  pub readonly bundles: Copies,
}
  claim @bundles * @bundle_size + @reserve == @copies

pub type RunProblem = reserve_too_large | loose_copies(Int)

pub fn PrintRun.new(copies: Copies, reserve: Copies, bundle_size: BundleSize) -> PrintRun {
  claim succeeds == (reserve <= copies and (copies - reserve) % bundle_size == 0)
  claim if succeeds {
    result.copies == copies and result.reserve == reserve and result.bundle_size == bundle_size
  }

  if reserve > copies { fail RunProblem.reserve_too_large }
  loose = (copies - reserve) % bundle_size
  if loose != 0 { fail RunProblem.loose_copies(loose) }
  PrintRun { copies, reserve, bundle_size, bundles: (copies - reserve) / bundle_size }
}

// How many of its first `copies` an agent should sell, less a constant. It's in two parts, so that
// a bundle that's sure to sell comes out as exactly its size, and a hopeless one as exactly 0.
type Sold { if_steady: F64, lost_to_chance: F64 }

fn sold_of(curve: Curve, copies: Int) -> Sold {
  distance = (F64(copies) - curve.mean).abs() / curve.spread
  Sold {
    if_steady: min(F64(copies), curve.mean),
    lost_to_chance: curve.spread * bell.excess_over(distance),
  }
}

// How many of the copies after the first `from`, up to `to`, an agent is expected to sell.
pub fn expected_sales(curve: Curve, from: Int, to: Int) -> F64 {
  (before, after) = (sold_of(curve, from), sold_of(curve, to))
  (after.if_steady - before.if_steady) - (after.lost_to_chance - before.lost_to_chance)
}

// An agent's next bundle. `sales` is how many of its copies should sell, and `risk` is how many
// spreads its middle is above the mean. Both are in whole millionths, so that rounding errors don't
// decide a tie.
type Bid { sales: F64, risk: F64, agent: Int }

fn next_bid(curve: Curve, agent: Int, held: Int, bundle_size: BundleSize) -> Bid {
  from = held * bundle_size
  middle = F64(from) + F64(bundle_size) / 2.0
  Bid {
    sales: (1e6 * expected_sales(curve, from, from + bundle_size)).round(),
    risk: (1e6 * (middle - curve.mean) / curve.spread).round(),
    agent,
  }
}

// In a very short run every bundle is sure to sell, and in a very long one the last are hopeless.
// `risk` then spreads the shortage or the surplus, which would otherwise fall on one agent.
fn beats(a: Bid, b: Bid) -> Bool {
  if a.sales != b.sales { return a.sales > b.sales }
  if a.risk != b.risk { return a.risk < b.risk }
  a.agent < b.agent
}

// Returns each agent's bundles. Each bundle goes where most of it should sell. An agent's later
// bundles never sell better than its earlier ones, so no other division is expected to sell more.
pub fn allocate(curves: [Curve], run: PrintRun) -> List<Int> {
  require not curves.is_empty()
  claim result.size == curves.size and result.all(bundles => bundles >= 0)
  claim result.sum() * run.bundle_size + run.reserve == run.copies

  var held = List.filled(curves.size, 0)
  first_bids =
    List.filled_by(curves.size, agent => next_bid(curves[agent], agent, 0, run.bundle_size))
  var bids = Heap.of(first_bids, beats)
  for _ in 0..run.bundles {
    agent = bids.peek()?.agent else panic("every agent always has a bid")
    held[agent] += 1
    bids.replace_first(next_bid(curves[agent], agent, held[agent], run.bundle_size), beats)
  }

  held
}
