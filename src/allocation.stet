// Divides a print run among the agents, as if it were handed out a bundle at a time.
import math
import parallel
import ./bell
import ./fit { Curve }
import ./history { Copies }

pub type BundleSize = Int where 1 <= it <= history.max_copies

// The copies to divide. There's no such value unless they make whole bundles.
pub type PrintRun {
  pub readonly copies: Copies,
  pub readonly reserve: Copies,
  pub readonly bundle_size: BundleSize,
  pub readonly bundles: Copies,
}
  claim @bundles * @bundle_size + @reserve == @copies

pub type RunProblem = reserve_too_large | loose_copies(Int)

pub fn PrintRun.new(copies: Copies, reserve: Copies, bundle_size: BundleSize) -> PrintRun {
  claim succeeds == (reserve <= copies and (copies - reserve) % bundle_size == 0)
  claim if succeeds {
    result.copies == copies and result.reserve == reserve and result.bundle_size == bundle_size
  }

  if reserve > copies { fail RunProblem.reserve_too_large }
  loose = (copies - reserve) % bundle_size
  if loose != 0 { fail RunProblem.loose_copies(loose) }
  PrintRun { copies, reserve, bundle_size, bundles: (copies - reserve) / bundle_size }
}

// How many of its first `copies` an agent should sell, less a constant. It's in two parts, so that
// a bundle that's sure to sell comes out as exactly its size, and a hopeless one as exactly 0.
type Sold { if_steady: F64, lost_to_chance: F64 }

fn sold_of(curve: Curve, copies: Int) -> Sold {
  distance = (F64(copies) - curve.mean).abs() / curve.spread
  Sold {
    if_steady: min(F64(copies), curve.mean),
    lost_to_chance: curve.spread * bell.excess_over(distance),
  }
}

// How many of the copies after the first `from`, up to `to`, an agent is expected to sell.
pub fn expected_sales(curve: Curve, from: Int, to: Int) -> F64 {
  (before, after) = (sold_of(curve, from), sold_of(curve, to))
  (after.if_steady - before.if_steady) - (after.lost_to_chance - before.lost_to_chance)
}

// An agent's next bundle. `sales` is how many of its copies should sell, and `risk` is how many
// spreads its middle is above the mean. Both are in whole millionths, so that rounding errors don't
// decide a tie.
type Bid { sales: F64, risk: F64, agent: Int }

fn next_bid(curve: Curve, agent: Int, held: Int, bundle_size: BundleSize) -> Bid {
  from = held * bundle_size
  middle = F64(from) + F64(bundle_size) / 2.0
  Bid {
    sales: (1e6 * expected_sales(curve, from, from + bundle_size)).round(),
    risk: (1e6 * (middle - curve.mean) / curve.spread).round(),
    agent,
  }
}

// In a very short run every bundle is sure to sell, and in a very long one the last are hopeless.
// `risk` then spreads the shortage or the surplus, which would otherwise fall on one agent.
fn beats(a: Bid, b: Bid) -> Bool {
  if a.sales != b.sales { return a.sales > b.sales }
  if a.risk != b.risk { return a.risk < b.risk }
  a.agent < b.agent
}

// How many of an agent's bundles have their middles below this risk.
inline fn bundles_below(curve: Curve, risk: F64, per_bundle: F64) -> F64 {
  count = ((curve.mean + risk * curve.spread) * per_bundle + 0.5).floor()
  if count > 0.0 { count } else { 0.0 }
}

simd fn total_below(curves: [Curve], risk: F64, per_bundle: F64) -> F64 {
  var totals = [0.0; 8]
  for group in 0..curves.size / 8 {
    some_curves = curves[group * 8..][..8]
    for k in 0..8 { totals[k] += bundles_below(some_curves[k], risk, per_bundle) }
  }

  for k, curve in curves.last_items(curves.size % 8) {
    totals[k] += bundles_below(curve, risk, per_bundle)
  }

  math.sum(totals)
}

// About the highest risk that there are enough bundles for. A bundle's risk nearly decides its
// sales.
fn risk_covered(curves: [Curve], bundles: F64, per_bundle: F64) -> F64 {
  var low = -1.0, high = 1.0
  while total_below(curves, low, per_bundle) > bundles { (low, high) = (2.0 * low, low) }
  while total_below(curves, high, per_bundle) <= bundles { (low, high) = (high, 2.0 * high) }

  // Handing out a few bundles singly is quicker than another pass.
  for _ in 0..64 {
    middle = (low + high) / 2.0
    spare = bundles - total_below(curves, middle, per_bundle)
    if spare < 0.0 { high = middle } else { low = middle }
    if 0.0 <= spare <= F64(curves.size / 256) { break }
  }

  low
}

// If a spread is more bundles than this, rounding can make a later bundle seem to sell better than
// an earlier one. Only handing them out in order then gives a definite answer.
const widest_spread = 1e5

// Gives out at most the whole run, and nearly as it should be.
fn first_guess(curves: [Curve], run: PrintRun) -> List<Int> {
  require not curves.is_empty()
  claim result.size == curves.size and result.all(bundles => bundles >= 0)
  claim result.sum() <= run.bundles

  var held = List.filled(curves.size, 0), left: Int = run.bundles
  per_bundle = 1.0 / F64(run.bundle_size)
  if curves.any(curve => curve.spread * per_bundle > widest_spread) { return held }
  risk = risk_covered(curves, F64(run.bundles), per_bundle)
  for agent, curve in curves {
    held[agent] = bundles_below(curve, risk, per_bundle).to_int_clamped(0, left)
    left -= held[agent]
  }

  held
}

// The bid that won an agent its last bundle. If it has none, no bid beats this.
fn last_bid(curve: Curve, agent: Int, held: Int, bundle_size: BundleSize) -> Bid {
  if held == 0 { return Bid { sales: F64.infinity(), risk: 0.0, agent } }
  next_bid(curve, agent, held - 1, bundle_size)
}

fn loses_to(a: Bid, b: Bid) -> Bool { beats(b, a) }

// Returns each agent's bundles. Each bundle goes where most of it should sell. An agent's later
// bundles never sell better than its earlier ones, so no other division is expected to sell more.
pub fn allocate(curves: [Curve], run: PrintRun) -> List<Int> {
  require not curves.is_empty()
  claim result.size == curves.size and result.all(bundles => bundles >= 0)
  claim result.sum() * run.bundle_size + run.reserve == run.copies

  var held = first_guess(curves, run)
  size = run.bundle_size
  next_bids = parallel.filled_by(curves.size, at => next_bid(curves[at], at, held[at], size))
  last_bids = parallel.filled_by(curves.size, at => last_bid(curves[at], at, held[at], size))
  var takers = Heap.of(next_bids, beats), givers = Heap.of(last_bids, loses_to)

  // The best bid gets a bundle that's left over, or else the worst bid's. The takers' bids only get
  // worse and the givers' only better, so no agent does both, and each heap can ignore the other.
  var left = run.bundles - held.sum()
  loop {
    invariant left >= 0 and held.sum() + left == run.bundles

    best = takers.peek() else panic("every agent always has a bid")
    taker = best.agent
    if left > 0 {
      left -= 1
    } else {
      worst = givers.peek() else panic("every agent always has a bid")
      giver = worst.agent
      if held[giver] == 0 or not beats(best, worst) { return held }
      held[giver] -= 1
      givers.replace_first(last_bid(curves[giver], giver, held[giver], size), loses_to)
    }

    held[taker] += 1
    takers.replace_first(next_bid(curves[taker], taker, held[taker], size), beats)
  }
}
