// Why handing out bundles singly never gets stuck, and keeps the division settled.
part of singly

// Whether an agent is below its maximum, on a van that has room.
spec fn can_take(bounds: Bounds, held: [Int], agent: Int) -> Bool {
  require held.size == bounds.quotas.size, 0 <= agent < held.size

  van = bounds.van_of[agent]
  held[agent] < bounds.quotas[agent].most and on_van(bounds.van_of, held, van) < bounds.room[van]
}

proof fn someone_can_take(bounds: Bounds, held: [Int]) {
  require is_within(bounds.quotas, held), held.sum() < bounds.run.bundles
  claim any agent in 0..held.size { can_take(bounds, held, agent) }

  if (every agent in 0..held.size { not can_take(bounds, held, agent) }) {
    vans_compare(bounds.van_of, held, bounds.room)
  }
}

proof fn best_bid_is_taken(curves: [Curve], bounds: Bounds, held: [Int], best: Int) {
  spec run = bounds.run

  require bids_fall(curves, run), is_settled_on_vans(curves, bounds, held)
  require 0 <= best < held.size, held[best] < run.bundles, can_take(bounds, held, best)
  require every agent in 0..held.size {
    if can_take(bounds, held, agent) {
      not beats(bid(curves, run, agent, held[agent]), bid(curves, run, best, held[best]))
    }
  }

  spec after = held.with_item_at(best, held[best] + 1)
  claim is_settled_on_vans(curves, bounds, after)

  van_of = bounds.van_of
  prove every van in 0..bounds.room.size {
    on_van(van_of, after, van) == on_van(van_of, held, van) + Int(van == van_of[best])
  } by {
    one_amount_changes(van_of, held, best, held[best] + 1, van)
  }
}
