// Divides a print run among the agents, as if it were handed out a bundle at a time.
part proofs/allocation

import math
import parallel
import ./bell
import ./bids { Bid, Ranking, beats }
import ./fit { Curve }
import ./history { Copies }

pub type BundleSize = Int where 1 <= it <= history.max_copies

// The copies to divide. There's no such value unless they make whole bundles.
pub type PrintRun {
  pub readonly copies: Copies,
  pub readonly reserve: Copies,
  pub readonly bundle_size: BundleSize,
  pub readonly bundles: Copies,
}
  claim @bundles * @bundle_size + @reserve == @copies

pub type RunProblem = reserve_too_large | loose_copies(Int)

pub fn PrintRun.new(copies: Copies, reserve: Copies, bundle_size: BundleSize) -> PrintRun {
  claim succeeds == (reserve <= copies and (copies - reserve) % bundle_size == 0)
  claim if succeeds {
    result.copies == copies and result.reserve == reserve and result.bundle_size == bundle_size
  }

  if reserve > copies { fail RunProblem.reserve_too_large }
  loose = (copies - reserve) % bundle_size
  if loose != 0 { fail RunProblem.loose_copies(loose) }
  PrintRun { copies, reserve, bundle_size, bundles: (copies - reserve) / bundle_size }
}

// How many of its first `copies` an agent should sell, less a constant. It's in two parts, so that
// a bundle that's sure to sell comes out as exactly its size, and a hopeless one as exactly 0.
type Sold { if_steady: F64, lost_to_chance: F64 }

fn sold_of(curve: Curve, copies: Int) -> Sold {
  distance = (F64(copies) - curve.mean).abs() / curve.spread
  Sold {
    if_steady: min(F64(copies), curve.mean),
    lost_to_chance: curve.spread * bell.excess_over(distance),
  }
}

// How many of the copies after the first `from`, up to `to`, an agent is expected to sell.
pub fn expected_sales(curve: Curve, from: Int, to: Int) -> F64 {
  (before, after) = (sold_of(curve, from), sold_of(curve, to))
  (after.if_steady - before.if_steady) - (after.lost_to_chance - before.lost_to_chance)
}

// No real bid comes near the limits.
fn rounded(number: F64) -> Int { number.round().to_int_clamped(-(1 << 62), 1 << 62) }

fn next_bid(curve: Curve, agent: Int, held: Copies, bundle_size: BundleSize) -> Bid {
  from = held * bundle_size
  middle = F64(from) + F64(bundle_size) / 2.0
  Bid {
    sales: rounded(1e6 * expected_sales(curve, from, from + bundle_size)),
    risk: rounded(1e6 * (middle - curve.mean) / curve.spread),
    agent,
  }
}

// How many of an agent's bundles have their middles below this risk.
inline fn bundles_below(curve: Curve, risk: F64, per_bundle: F64) -> F64 {
  count = ((curve.mean + risk * curve.spread) * per_bundle + 0.5).floor()
  if count > 0.0 { count } else { 0.0 }
}

simd fn total_below(curves: [Curve], risk: F64, per_bundle: F64) -> F64 {
  var totals = [0.0; 8]
  for group in 0..curves.size / 8 {
    some_curves = curves[group * 8..][..8]
    for k in 0..8 { totals[k] += bundles_below(some_curves[k], risk, per_bundle) }
  }

  for k, curve in curves.last_items(curves.size % 8) {
    totals[k] += bundles_below(curve, risk, per_bundle)
  }

  math.sum(totals)
}

// About the highest risk that there are enough bundles for. A bundle's risk nearly decides its
// sales.
fn risk_covered(curves: [Curve], bundles: F64, per_bundle: F64) -> F64 {
  var low = -1.0, high = 1.0
  while total_below(curves, low, per_bundle) > bundles { (low, high) = (2.0 * low, low) }
  while total_below(curves, high, per_bundle) <= bundles { (low, high) = (high, 2.0 * high) }

  // Handing out a few bundles singly is quicker than another pass.
  for _ in 0..64 {
    middle = (low + high) / 2.0
    spare = bundles - total_below(curves, middle, per_bundle)
    if spare < 0.0 { high = middle } else { low = middle }
    if 0.0 <= spare <= F64(curves.size / 256) { break }
  }

  low
}

// If a spread is more bundles than this, rounding can make a later bundle seem to sell better than
// an earlier one. Only handing them out in order then gives a definite answer.
const widest_spread = 1e5

// Gives out at most the whole run, and nearly as it should be.
fn first_guess(curves: [Curve], run: PrintRun) -> List<Int> {
  require not curves.is_empty()
  claim result.size == curves.size and result.all(bundles => bundles >= 0)
  claim result.sum() <= run.bundles

  var held = List.filled(curves.size, 0), left: Int = run.bundles
  per_bundle = 1.0 / F64(run.bundle_size)
  if curves.any(curve => curve.spread * per_bundle > widest_spread) { return held }
  risk = risk_covered(curves, F64(run.bundles), per_bundle)
  for agent, curve in curves {
    held[agent] = bundles_below(curve, risk, per_bundle).to_int_clamped(0, left)
    left -= held[agent]
  }

  held
}

// The bid that won an agent its last bundle. If it has none, no bid beats this.
fn last_bid(curve: Curve, agent: Int, held: Copies, bundle_size: BundleSize) -> Bid {
  if held == 0 { return Bid { sales: Int.max_value(), risk: 0, agent } }
  next_bid(curve, agent, held - 1, bundle_size)
}

// An agent's bid when it has this many bundles.
spec fn bid(curves: [Curve], run: PrintRun, agent: Int, held: Int) -> Bid {
  opaque

  require 0 <= agent < curves.size, 0 <= held <= run.bundles
  claim result.agent == agent and result.sales < Int.max_value()

  next_bid(curves[agent], agent, held, run.bundle_size)
}

// No agent bids more for a later bundle than for an earlier one. That's so of any normal curve, but
// the prover can't follow exp and erfc, so it's the condition of some claims, and is only tested.
pub spec fn bids_fall(curves: [Curve], run: PrintRun) -> Bool {
  every agent in 0..curves.size {
    every later in 0..run.bundles + 1 {
      every earlier in 0..later {
        not beats(bid(curves, run, agent, later), bid(curves, run, agent, earlier))
      }
    }
  }
}

spec fn is_division(curves: [Curve], run: PrintRun, held: [Int]) -> Bool {
  held.size == curves.size and every bundles in held { 0 <= bundles <= run.bundles }
}

spec fn winning_bid(curves: [Curve], run: PrintRun, agent: Int, held: Int) -> Bid {
  require 0 <= agent < curves.size, 0 <= held <= run.bundles

  if held == 0 { return Bid { sales: Int.max_value(), risk: 0, agent } }
  bid(curves, run, agent, held - 1)
}

// Nobody outbids anybody for the last bundle that it got.
spec fn is_settled(curves: [Curve], run: PrintRun, held: [Int]) -> Bool {
  is_division(curves, run, held) and every giver in 0..held.size {
    every taker in 0..held.size {
      not beats(bid(curves, run, taker, held[taker]), winning_bid(curves, run, giver, held[giver]))
    }
  }
}

// The plain version: each bundle in turn goes to the best bid.
pub fn one_at_a_time(curves: [Curve], run: PrintRun) -> List<Int> {
  require not curves.is_empty()
  claim result.sum() == run.bundles
  claim if bids_fall(curves, run) { is_settled(curves, run, result) }

  var held = List.filled(curves.size, 0)
  for given in 0..run.bundles {
    invariant every bundles in held { 0 <= bundles <= given }

    // Each bundle goes for less than the one before, so none is ever worth moving.
    invariant if bids_fall(curves, run) { is_settled(curves, run, held) }

    var best = next_bid(curves[0], 0, held[0], run.bundle_size)
    for agent, curve in curves {
      invariant 0 <= best.agent < curves.size
        and best == bid(curves, run, best.agent, held[best.agent])
      invariant every at in 0..agent { not beats(bid(curves, run, at, held[at]), best) }

      next = next_bid(curve, agent, held[agent], run.bundle_size)
      if beats(next, best) { best = next }
    }

    held[best.agent] += 1
  }

  held
}

// The millionths of a copy that an agent is expected to sell of the bundle after its first `held`.
pub fn sales_of_bundle(curve: Curve, held: Copies, size: BundleSize) -> Int {
  rounded(1e6 * expected_sales(curve, held * size, (held + 1) * size))
}

// Returns each agent's bundles. Each bundle goes where most of it should sell. An agent's later
// bundles never sell better than its earlier ones, so no other division is expected to sell more.
pub fn allocate(curves: [Curve], run: PrintRun) -> List<Int> {
  require not curves.is_empty()
  claim result.size == curves.size and result.all(bundles => bundles >= 0)
  claim result.sum() * run.bundle_size + run.reserve == run.copies
  claim if bids_fall(curves, run) { result == one_at_a_time(curves, run) }

  // No bundle that an agent gets would sell better as an extra one anywhere else.
  claim if bids_fall(curves, run) {
    every giver, count in result {
      every bundle in 0..count {
        every taker, other in result {
          sales_of_bundle(curves[taker], other, run.bundle_size)
            <= sales_of_bundle(curves[giver], bundle, run.bundle_size)
        }
      }
    }
  }

  held = trade(curves, run, first_guess(curves, run))
  proof if bids_fall(curves, run) {
    only_one_is_settled(curves, run, held, one_at_a_time(curves, run))
    prove every giver, count in held {
      every bundle in 0..count {
        every taker, other in held {
          sales_of_bundle(curves[taker], other, run.bundle_size)
            <= sales_of_bundle(curves[giver], bundle, run.bundle_size)
        }
      }
    } by {
      sells_no_better(curves, run, held, giver, bundle, taker)
    }
  }

  held
}

// Gives out the rest of the run, and moves the bundles that the guess put in the wrong place.
fn trade(curves: [Curve], run: PrintRun, take held: List<Int>) -> List<Int> {
  proved require held.size == curves.size and held.all(bundles => bundles >= 0)
  proved require held.sum() <= run.bundles
  claim is_division(curves, run, result) and result.sum() == run.bundles
  claim if bids_fall(curves, run) { is_settled(curves, run, result) }

  spec guess = held
  size = run.bundle_size
  next_bids = parallel.filled_by(curves.size, at => next_bid(curves[at], at, held[at], size))
  last_bids = parallel.filled_by(curves.size, at => last_bid(curves[at], at, held[at], size))
  proof trading_begins(curves, run, guess, next_bids, last_bids)
  var takers = Ranking(next_bids, :best_first), givers = Ranking(last_bids, :worst_first)

  // The best bid gets a bundle that's left over, or else the worst bid's. The takers' bids only get
  // worse and the givers' only better, so no agent does both, and each heap can ignore the other.
  var left = run.bundles - held.sum()
  loop {
    invariant left >= 0 and held.sum() + left == run.bundles
    invariant takers.bids.size == curves.size and givers.bids.size == curves.size
    invariant held.size == curves.size and held.all(bundles => bundles >= 0)

    invariant if bids_fall(curves, run) {
      is_trading(curves, run, guess, held, takers.bids, givers.bids)
    }

    best = takers.first()
    taker = best.agent
    if left > 0 {
      proof if bids_fall(curves, run) {
        spare_bundle_is_taken(curves, run, guess, held, takers.bids, givers.bids, taker)
      }

      left -= 1
    } else {
      worst = givers.first()
      giver = worst.agent
      if held[giver] == 0 or not beats(best, worst) { return held }

      proof if bids_fall(curves, run) {
        bundle_is_traded(curves, run, guess, held, takers.bids, givers.bids, taker, giver)
      }

      held[giver] -= 1
      givers.replace_first(last_bid(curves[giver], giver, held[giver], size))
    }

    held[taker] += 1
    takers.replace_first(next_bid(curves[taker], taker, held[taker], size))
  }
}
