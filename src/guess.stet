// Guesses how a run will be divided, so that few bundles are left to hand out or trade singly.
import math
import ./bounds { Quota, can_share, is_within }
import ./fit { Curve }
import ./print_run { PrintRun }

// How many of an agent's bundles have their middles below this risk, as far as its quota allows.
inline fn bundles_below(curve: Curve, quota: Quota, risk: F64, per_bundle: F64) -> F64 {
  count = ((curve.mean + risk * curve.spread) * per_bundle + 0.5).floor()
  capped = if count < F64(quota.most) { count } else { F64(quota.most) }
  if capped > F64(quota.least) { capped } else { F64(quota.least) }
}

simd fn total_below(curves: [Curve], quotas: [Quota], risk: F64, per_bundle: F64) -> F64 {
  var totals = [0.0; 8]
  for group in 0..curves.size / 8 {
    (some_curves, some_quotas) = (curves[group * 8..][..8], quotas[group * 8..][..8])
    for k in 0..8 {
      totals[k] += bundles_below(some_curves[k], some_quotas[k], risk, per_bundle)
    }
  }

  for at in curves.size.round_down(8)..curves.size {
    totals[at % 8] += bundles_below(curves[at], quotas[at], risk, per_bundle)
  }

  math.sum(totals)
}

// About the highest risk that there are enough bundles for. A bundle's risk nearly decides its
// sales. The search ends because the minimums fit in the run, and the maximums can take it.
fn risk_covered(curves: [Curve], quotas: [Quota], bundles: F64, per_bundle: F64) -> F64 {
  var low = -1.0, high = 1.0
  while total_below(curves, quotas, low, per_bundle) > bundles { (low, high) = (2.0 * low, low) }
  while total_below(curves, quotas, high, per_bundle) < bundles { (low, high) = (high, 2.0 * high) }

  // Handing out a few bundles singly is quicker than another pass.
  for _ in 0..64 {
    middle = (low + high) / 2.0
    spare = bundles - total_below(curves, quotas, middle, per_bundle)
    if spare < 0.0 { high = middle } else { low = middle }
    if 0.0 <= spare <= F64(curves.size / 256) { break }
  }

  low
}

// If a spread is more bundles than this, rounding can make a later bundle seem to sell better than
// an earlier one. Only handing them out in order then gives a definite answer.
pub const widest_spread = 1e5

// Gives each agent its bundles up to about the highest risk that the run covers.
fn guess_within(curves: [Curve], quotas: [Quota], run: PrintRun) -> List<Int> {
  proved require curves.size == quotas.size and can_share(quotas, run.bundles)
  claim is_within(quotas, result) and result.sum() <= run.bundles

  var held = quotas.map(quota => Int(quota.least))
  per_bundle = 1.0 / F64(run.bundle_size)
  if curves.any(curve => curve.spread * per_bundle > widest_spread) { return held }
  risk = risk_covered(curves, quotas, F64(run.bundles), per_bundle)
  var left = run.bundles - held.sum()
  for agent, quota in quotas {
    invariant is_within(quotas, held) and left >= 0 and held.sum() + left == run.bundles

    wanted = bundles_below(curves[agent], quota, risk, per_bundle) - F64(quota.least)
    extra = wanted.to_int_clamped(0, min(left, quota.most - quota.least))
    held[agent] += extra
    left -= extra
  }

  held
}

// Narrows the quotas to where a run that serves all will end: with a bundle for everyone who may
// have one, or else with no extra ones. A guess within those leaves few bundles to move.
fn quotas_serving_all(quotas: [Quota], bundles: Int) -> List<Quota> {
  proved require can_share(quotas, bundles)
  claim result.size == quotas.size and can_share(result, bundles)
  claim every agent, quota in result {
    quotas[agent].least <= quota.least and quota.most <= quotas[agent].most
  }

  served = quotas.map(quota => max(Int(quota.least), min(Int(quota.most), 1)))
  is_enough = served.sum() <= bundles
  List.filled_by(quotas.size, agent => {
    if is_enough {
      Quota { ..quotas[agent], least: served[agent] }
    } else {
      Quota { ..quotas[agent], most: served[agent] }
    }
  })
}

// Gives out the minimums and at most the whole run, and nearly as it should be.
pub fn first_guess(curves: [Curve], quotas: [Quota], run: PrintRun) -> List<Int> {
  proved require curves.size == quotas.size and can_share(quotas, run.bundles)
  claim is_within(quotas, result) and result.sum() <= run.bundles

  if run.serves_all {
    guess_within(curves, quotas_serving_all(quotas, run.bundles), run)
  } else {
    guess_within(curves, quotas, run)
  }
}
