// Divides a print run among the agents, as if it were handed out a bundle at a time (singly.stet).
//
// An agent bids for a bundle (bids.stet) the copies that it should sell of it (forecast.stet). Each
// van that could be overloaded is first filled by itself (vans.stet). A van's room or the whole run
// is divided by making a guess (guess.stet), and then trading bundles (trading.stet) until nobody
// outbids anybody (settled.stet).
part proofs/allocation

import ./bids { beats, bid, bids_fall, sales_of_bundle }
import ./bounds { Bounds }
import ./fit { Curve }
import ./limits { one_amount_changes, van_gains }
import ./settled { is_settled_on_vans }
import ./singly { one_at_a_time }
import ./vans { divide_on_vans }

// The same bundles, once one has gone from the giver to the taker.
pub spec fn moved(held: [Int], giver: Int, taker: Int) -> [Int] {
  require 0 <= giver < held.size, 0 <= taker < held.size

  fewer = held.with_item_at(giver, held[giver] - 1)
  fewer.with_item_at(taker, fewer[taker] + 1)
}

// Returns each agent's bundles. Each bundle above the minimums goes where most of it should sell.
// An agent's later bundles never sell better than its earlier ones, so no other division that's
// within the bounds is expected to sell more. But if the run serves all, every first bundle that
// the bounds allow comes before any extra one.
pub fn allocate(curves: [Curve], bounds: Bounds) -> List<Int> {
  require curves.size == bounds.quotas.size, not curves.is_empty()

  spec run = bounds.run
  claim bounds.allow(result) and result.all(bundles => bundles >= 0)
  claim result.sum() * run.bundle_size + run.reserve == run.copies
  claim if bids_fall(curves, run) { result == one_at_a_time(curves, bounds) }

  // No bundle that an agent gets would sell better as an extra one anywhere that it could move to.
  // The exception is an only bundle in a run that serves all, if the other agent has one already.
  claim if bids_fall(curves, run) {
    every giver, count in result {
      every bundle in 0..count {
        every taker, other in result {
          if bounds.allow(moved(result, giver, taker))
              and not (run.serves_all and count == 1 and other > 0) {
            sales_of_bundle(curves[taker], other, run.bundle_size)
              <= sales_of_bundle(curves[giver], bundle, run.bundle_size)
          }
        }
      }
    }
  }

  // In a run that serves all, nobody goes without who could have had another's extra bundle.
  claim if run.serves_all and bids_fall(curves, run) {
    every giver, count in result {
      every taker, other in result {
        if count > 1 and other == 0 { not bounds.allow(moved(result, giver, taker)) }
      }
    }
  }

  held = divide_on_vans(curves, bounds)
  proof if bids_fall(curves, run) {
    only_one_is_settled(curves, bounds, held, one_at_a_time(curves, bounds))
    prove every giver, count in held {
      every bundle in 0..count {
        every taker, other in held {
          if bounds.allow(moved(held, giver, taker))
              and not (run.serves_all and count == 1 and other > 0) {
            sales_of_bundle(curves[taker], other, run.bundle_size)
              <= sales_of_bundle(curves[giver], bundle, run.bundle_size)
          }
        }
      }
    } by {
      sells_no_better(curves, bounds, held, giver, bundle, taker)
    }

    prove every giver, count in held {
      every taker, other in held {
        if run.serves_all and count > 1 and bounds.allow(moved(held, giver, taker)) { other > 0 }
      }
    } by {
      bids_no_more(curves, bounds, held, giver, taker)
    }
  }

  held
}
