// Why there's only one settled division, and no bundle in it would sell better elsewhere.
part of allocation

// If two divisions of the run differ, each has a bundle that the other lacks. Two such bundles can
// be exchanged in both, either on one van or between two, and one of them outbids the other.
proof fn only_one_is_settled(curves: [Curve], bounds: Bounds, a: [Int], b: [Int]) {
  spec van_of = bounds.van_of

  require bids_fall(curves, bounds.run), a.sum() == b.sum()
  require is_settled_on_vans(curves, bounds, a), is_settled_on_vans(curves, bounds, b)

  claim a == b

  // Two such bundles aren't on one van. So each of their vans has room in the division that lacks
  // it.
  prove every i in 0..a.size {
    every j in 0..a.size {
      if a[i] > b[i] and a[j] < b[j] { van_of[i] != van_of[j] }
    }
  }

  prove every i in 0..a.size {
    every j in 0..a.size {
      if a[i] > b[i] { a[j] >= b[j] }
    }
  } by {
    if a[j] < b[j] {
      van_gains(van_of, b, a, van_of[i])
      van_gains(van_of, a, b, van_of[j])
    }
  }
}

// An agent that could have had another's last bundle doesn't outbid it.
proof fn bids_no_more(curves: [Curve], bounds: Bounds, held: [Int], giver: Int, taker: Int) {
  spec run = bounds.run

  require bids_fall(curves, run), is_settled_on_vans(curves, bounds, held)
  require 0 <= giver < held.size, 0 <= taker < held.size, held[giver] > 0
  require bounds.allow(moved(held, giver, taker))

  claim not beats(bid(curves, run, taker, held[taker]), bid(curves, run, giver, held[giver] - 1))

  if giver != taker {
    (van, fewer) = (bounds.van_of[taker], held.with_item_at(giver, held[giver] - 1))
    one_amount_changes(bounds.van_of, held, giver, held[giver] - 1, van)
    one_amount_changes(bounds.van_of, fewer, taker, held[taker] + 1, van)
  }
}

proof fn sells_no_better(
  curves: [Curve],
  bounds: Bounds,
  held: [Int],
  giver: Int,
  bundle: Int,
  taker: Int,
) {
  spec run = bounds.run

  require bids_fall(curves, run), is_settled_on_vans(curves, bounds, held)
  require 0 <= giver < held.size, 0 <= taker < held.size, 0 <= bundle < held[giver]
  require bounds.allow(moved(held, giver, taker))
  require not (run.serves_all and held[giver] == 1 and held[taker] > 0)

  claim sales_of_bundle(curves[taker], held[taker], run.bundle_size)
    <= sales_of_bundle(curves[giver], bundle, run.bundle_size)

  bids_no_more(curves, bounds, held, giver, taker)
  prove not beats(bid(curves, run, giver, held[giver] - 1), bid(curves, run, giver, bundle))
}
