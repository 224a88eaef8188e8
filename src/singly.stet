// The plain version of `allocation.allocate`. Only claims and tests use it, and it has to stay
// apart from the code that it checks.
part proofs/singly

import ./bids { Bid, beats, bid, bids_fall, next_bid }
import ./bounds { Bounds, is_within, totals_by_van, vans_compare }
import ./fit { Curve }
import ./limits { on_van, one_amount_changes }
import ./settled { is_settled_on_vans }

// After the minimums, each bundle in turn goes to the best bid that can take it.
pub fn one_at_a_time(curves: [Curve], bounds: Bounds) -> List<Int> {
  require curves.size == bounds.quotas.size
  claim never panics
  claim result.sum() == bounds.run.bundles
  claim if bids_fall(curves, bounds.run) { is_settled_on_vans(curves, bounds, result) }

  (quotas, run) = (bounds.quotas, bounds.run)
  var held = quotas.map(quota => Int(quota.least))
  var loads = totals_by_van(bounds.van_of, held, bounds.room.size)
  for given in held.sum()..run.bundles {
    invariant held.sum() == given and is_within(quotas, held) and loads.size == bounds.room.size
    invariant every van in 0..loads.size { loads[van] == on_van(bounds.van_of, held, van) }

    // Each bundle goes for less than the one before, so none is ever worth moving.
    invariant if bids_fall(curves, run) { is_settled_on_vans(curves, bounds, held) }

    var best: Bid? = none
    for agent, van in bounds.van_of {
      invariant if best is some(leader) {
        0 <= leader.agent < agent
          and can_take(bounds, held, leader.agent)
          and leader == bid(curves, run, leader.agent, held[leader.agent])
      }

      invariant every at in 0..agent {
        if can_take(bounds, held, at) {
          best is some(leader) and not beats(bid(curves, run, at, held[at]), leader)
        }
      }

      if held[agent] >= quotas[agent].most or loads[van] >= bounds.room[van] { continue }
      next = next_bid(curves[agent], agent, held[agent], run)
      if best is some(leader) and not beats(next, leader) { continue }
      best = next
    }

    proof if best is none { someone_can_take(bounds, held) }
    taker = best?.agent else panic("the agents and vans can take the whole run")
    proof if bids_fall(curves, run) { best_bid_is_taken(curves, bounds, held, taker) }
    spec before = held
    held[taker] += 1
    loads[bounds.van_of[taker]] += 1
    prove every van in 0..loads.size { loads[van] == on_van(bounds.van_of, held, van) } by {
      one_amount_changes(bounds.van_of, before, taker, held[taker], van)
    }
  }

  held
}
