// Divides a run by trading bundles, from a first guess, until nobody outbids anybody.
part proofs/trading

import parallel
import ./bids { Bid, beats, bid, bids_fall, next_bid }
import ./bounds { Quota, can_share, is_within, maximums }
import ./fit { Curve }
import ./guess { first_guess }
import ./history { Copies }
import ./limits { sum_gains }
import ./print_run { PrintRun }
import ./ranking { Ranking }
import ./settled { is_division, is_settled }

// An agent's bid for one more bundle, or none if it's at its maximum.
fn offer(curve: Curve, quota: Quota, agent: Int, held: Copies, run: PrintRun) -> Bid? {
  if held < quota.most { next_bid(curve, agent, held, run) } else { none }
}

// The bid that won an agent its last bundle, or none if it has just its minimum.
fn last_bid(curve: Curve, quota: Quota, agent: Int, held: Copies, run: PrintRun) -> Bid? {
  if held > quota.least { next_bid(curve, agent, held - 1, run) } else { none }
}

// Divides the run within these quotas, with no regard for vans.
pub fn divide(curves: [Curve], quotas: [Quota], run: PrintRun) -> List<Int> {
  proved require curves.size == quotas.size and can_share(quotas, run.bundles)
  claim is_division(curves, quotas, run, result) and result.sum() == run.bundles
  claim if bids_fall(curves, run) { is_settled(curves, quotas, run, result) }

  trade(curves, quotas, run, first_guess(curves, quotas, run))
}

// Gives out the rest of the run, and moves the bundles that the guess put in the wrong place.
fn trade(curves: [Curve], quotas: [Quota], run: PrintRun, take held: List<Int>) -> List<Int> {
  proved require curves.size == quotas.size and can_share(quotas, run.bundles)
  proved require is_within(quotas, held) and held.sum() <= run.bundles
  claim is_division(curves, quotas, run, result) and result.sum() == run.bundles
  claim if bids_fall(curves, run) { is_settled(curves, quotas, run, result) }

  spec guess = held
  count = curves.size
  next_bids = parallel.filled_by(count, at => offer(curves[at], quotas[at], at, held[at], run))
  last_bids = parallel.filled_by(count, at => last_bid(curves[at], quotas[at], at, held[at], run))
  proof trading_begins(curves, quotas, run, guess, next_bids, last_bids)
  var takers = Ranking(next_bids, :best_first), givers = Ranking(last_bids, :worst_first)

  // The best bid gets a bundle that's left over, or else the worst bid's. The takers' bids only get
  // worse and the givers' only better, so no agent does both, and each heap can ignore the other.
  var left = run.bundles - held.sum()
  loop {
    invariant left >= 0 and held.sum() + left == run.bundles
    invariant takers.bids.size == curves.size and givers.bids.size == curves.size
    invariant is_within(quotas, held)

    // An agent that's at a limit has no bid on that side, so it stays within them.
    invariant every at in 0..count {
      (held[at] < quotas[at].most or takers.bids[at] is none)
        and (held[at] > quotas[at].least or givers.bids[at] is none)
    }

    invariant if left > 0 {
      every at in 0..count {
        held[at] >= guess[at] and (held[at] == quotas[at].most or takers.bids[at] is not none)
      }
    }

    invariant if bids_fall(curves, run) {
      is_trading(curves, quotas, run, guess, held, takers.bids, givers.bids)
    }

    best = takers.first() else break
    taker = best.agent
    if left > 0 {
      proof if bids_fall(curves, run) {
        spare_bundle_is_taken(curves, quotas, run, guess, held, takers.bids, givers.bids, taker)
      }

      left -= 1
    } else if givers.first() is some(worst) and beats(best, worst) {
      giver = worst.agent
      proof if bids_fall(curves, run) {
        bundle_is_traded(curves, quotas, run, guess, held, takers.bids, givers.bids, taker, giver)
      }

      held[giver] -= 1
      givers.replace_first(giver, last_bid(curves[giver], quotas[giver], giver, held[giver], run))
    } else {
      break
    }

    held[taker] += 1
    takers.replace_first(taker, offer(curves[taker], quotas[taker], taker, held[taker], run))
  }

  proof if left > 0 { sum_gains(maximums(quotas), held) }
  proof if bids_fall(curves, run) {
    trading_ends(curves, quotas, run, guess, held, takers.bids, givers.bids)
  }

  held
}
