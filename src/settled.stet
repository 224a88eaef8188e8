// What it means for a division of the run to be settled. This is only for claims. `held` has each
// agent's bundles.
import ./bids { beats, bid }
import ./bounds { Bounds, Quota, is_within }
import ./fit { Curve }
import ./limits { on_van }
import ./print_run { PrintRun }

pub spec fn is_division(curves: [Curve], quotas: [Quota], run: PrintRun, held: [Int]) -> Bool {
  held.size == curves.size
    and is_within(quotas, held)
    and every bundles in held { 0 <= bundles <= run.bundles }
}

// Whether the giver has more than its minimum, and the taker has less than its maximum and bids
// more than the giver did for its last bundle.
pub spec fn outbids(
  curves: [Curve],
  quotas: [Quota],
  run: PrintRun,
  held: [Int],
  taker: Int,
  giver: Int,
) -> Bool {
  require is_division(curves, quotas, run, held), 0 <= taker < held.size, 0 <= giver < held.size

  held[giver] > quotas[giver].least
    and held[taker] < quotas[taker].most
    and beats(bid(curves, run, taker, held[taker]), bid(curves, run, giver, held[giver] - 1))
}

// Nobody outbids anybody.
pub spec fn is_settled(curves: [Curve], quotas: [Quota], run: PrintRun, held: [Int]) -> Bool {
  is_division(curves, quotas, run, held) and every giver in 0..held.size {
    every taker in 0..held.size { not outbids(curves, quotas, run, held, taker, giver) }
  }
}

// Whether the vans let a bundle go from one agent to the other.
pub spec fn may_move(bounds: Bounds, held: [Int], giver: Int, taker: Int) -> Bool {
  require 0 <= giver < bounds.van_of.size, 0 <= taker < bounds.van_of.size

  van = bounds.van_of[taker]
  van == bounds.van_of[giver] or on_van(bounds.van_of, held, van) < bounds.room[van]
}

// Nobody outbids anybody for a bundle that its van could take.
pub spec fn is_settled_on_vans(curves: [Curve], bounds: Bounds, held: [Int]) -> Bool {
  is_division(curves, bounds.quotas, bounds.run, held)
    and bounds.fit(held)
    and every giver in 0..held.size {
      every taker in 0..held.size {
        if may_move(bounds, held, giver, taker) {
          not outbids(curves, bounds.quotas, bounds.run, held, taker, giver)
        }
      }
    }
}
