// Why filling each van apart, and then dividing the run, leaves it settled.
part of vans

// Those of the first `count` agents that are on the van, in order.
spec fn agents_on(van_of: [Int], count: Int, van: Int) -> [Int] {
  claim every agent in result { 0 <= agent < count and van_of.get(agent) == van }
  claim every later in 0..result.size {
    every at in 0..later { result[at] < result[later] }
  }

  if count <= 0 { return [] }
  before = agents_on(van_of, count - 1, van)
  if van_of.get(count - 1) == van { before + [count - 1] } else { before }
}

// Whether `portion` has the amounts of just these agents.
spec fn is_picked(portion: [Int], amounts: [Int], agents: [Int]) -> Bool {
  portion.size == agents.size
    and every at in 0..portion.size { amounts.get(agents[at]) == portion[at] }
}

proof fn picks_add_up(van_of: [Int], amounts: [Int], van: Int, portion: [Int]) {
  require is_picked(portion, amounts, agents_on(van_of, amounts.size, van))
  claim portion.sum() == on_van(van_of, amounts, van)

  if amounts.size > 0 {
    rest = amounts[..amounts.size - 1]
    picks_add_up(van_of, rest, van, portion[..agents_on(van_of, rest.size, van).size])
  }
}

// Whether the first two lists have the curves and the quotas of just these agents.
spec fn are_picked(
  own: [Curve],
  quotas: [Quota],
  curves: [Curve],
  bounds: Bounds,
  agents: [Int],
) -> Bool {
  curves.size == bounds.quotas.size
    and own.size == agents.size
    and quotas.size == agents.size
    and every at in 0..agents.size {
      0 <= agents[at] < curves.size
        and identical(own[at], curves[agents[at]])
        and quotas[at] == bounds.quotas[agents[at]]
    }
}

// Whether the taker, with `has` bundles, bids more than the giver did for the last of its `gives`.
spec fn bids_more(
  curves: [Curve],
  run: PrintRun,
  taker: Int,
  has: Int,
  giver: Int,
  gives: Int,
) -> Bool {
  not (0 <= taker < curves.size
      and 0 <= giver < curves.size
      and 0 <= has <= run.bundles
      and 0 < gives <= run.bundles)
    or beats(bid(curves, run, taker, has), bid(curves, run, giver, gives - 1))
}

// Whether this is the best way for these agents to share a van's room.
spec fn is_best_share(curves: [Curve], bounds: Bounds, agents: [Int], share: [Int]) -> Bool {
  opaque

  require share.size == agents.size, every agent in agents { 0 <= agent < bounds.quotas.size }

  every taker in 0..agents.size {
    every giver in 0..agents.size {
      if share[taker] < bounds.quotas[agents[taker]].most
          and share[giver] > bounds.quotas[agents[giver]].least {
        not bids_more(curves, bounds.run, agents[taker], share[taker], agents[giver], share[giver])
      }
    }
  }
}

// What `fill_van` returns: a share that fills the van, or the maximums if it can't be overloaded.
spec fn is_share(curves: [Curve], bounds: Bounds, van: Int, share: [Int]) -> Bool {
  require 0 <= van < bounds.room.size

  (agents, room) = (agents_on(bounds.van_of, bounds.van_of.size, van), bounds.room[van])
  share.size == agents.size
    and (every at in 0..agents.size {
      bounds.quotas[agents[at]].least <= share[at] <= bounds.quotas[agents[at]].most
    })
    and (share.sum() == room
      or (share.sum() > room >= bounds.run.bundles
        and is_picked(share, maximums(bounds.quotas), agents)))
    and if bids_fall(curves, bounds.run) { is_best_share(curves, bounds, agents, share) }
}

proof fn van_is_settled(
  curves: [Curve],
  bounds: Bounds,
  agents: [Int],
  own: [Curve],
  quotas: [Quota],
  portion: PrintRun,
  share: [Int],
) {
  spec run = bounds.run

  require are_picked(own, quotas, curves, bounds, agents), bids_fall(curves, run)
  require every later in 0..agents.size {
    every at in 0..later { agents[at] < agents[later] }
  }

  require portion.bundle_size == run.bundle_size, portion.bundles <= run.bundles
  require portion.serves_all == run.serves_all
  require is_division(own, quotas, portion, share)
  require if bids_fall(own, portion) { is_settled(own, quotas, portion, share) }

  claim is_best_share(curves, bounds, agents, share)

  prove every taker in 0..agents.size {
    every giver in 0..agents.size {
      if share[taker] < quotas[taker].most and share[giver] > quotas[giver].least {
        not bids_more(curves, run, agents[taker], share[taker], agents[giver], share[giver])
      }
    }
  } by {
    prove not outbids(own, quotas, portion, share, taker, giver)
  }
}

// Whether these are the bounds' quotas, with no maximum raised.
spec fn are_lowered(bounds: Bounds, quotas: [Quota]) -> Bool {
  quotas.size == bounds.quotas.size and every agent in 0..quotas.size {
    quotas[agent].least == bounds.quotas[agent].least
      and quotas[agent].least <= quotas[agent].most <= bounds.quotas[agent].most
  }
}

// Whether these quotas let the van be filled, but not overloaded.
spec fn fill(bounds: Bounds, quotas: [Quota], van: Int) -> Bool {
  require 0 <= van < bounds.room.size

  total = on_van(bounds.van_of, maximums(quotas), van)
  total == bounds.room[van] or total > bounds.room[van] >= bounds.run.bundles
}

// An agent's maximum was only lowered for better bids on its own van, which fill it.
spec fn is_fairly_lowered(curves: [Curve], bounds: Bounds, quotas: [Quota], taker: Int) -> Bool {
  require are_lowered(bounds, quotas), 0 <= taker < quotas.size

  van = bounds.van_of[taker]
  if quotas[taker].most < bounds.quotas[taker].most {
    on_van(bounds.van_of, maximums(quotas), van) == bounds.room[van]
      and every giver in 0..quotas.size {
        if bounds.van_of[giver] == van and quotas[giver].most > quotas[giver].least {
          not bids_more(curves, bounds.run, taker, quotas[taker].most, giver, quotas[giver].most)
        }
      }
  }
}

// Whether `places` has each agent's position among those on its van.
spec fn are_places(van_of: [Int], places: [Int], count: Int) -> Bool {
  places.size == count and count <= van_of.size and every agent in 0..count {
    agents_on(van_of, count, van_of[agent]).get(places[agent]) == agent
  }
}

proof fn share_becomes_quotas(
  curves: [Curve],
  bounds: Bounds,
  places: [Int],
  van: Int,
  share: [Int],
  quotas: [Quota],
) {
  spec van_of = bounds.van_of

  require 0 <= van < bounds.room.size, is_share(curves, bounds, van, share)
  require are_places(van_of, places, van_of.size), are_lowered(bounds, quotas)
  require every agent in 0..quotas.size {
    if van_of[agent] == van { share.get(places[agent]) == Int(quotas[agent].most) }
  }

  claim fill(bounds, quotas, van)
  claim if bids_fall(curves, bounds.run) {
    every taker in 0..quotas.size {
      if van_of[taker] == van { is_fairly_lowered(curves, bounds, quotas, taker) }
    }
  }

  picks_add_up(van_of, maximums(quotas), van, share)
}

proof fn stays_on_vans(bounds: Bounds, quotas: [Quota], held: [Int]) {
  require are_lowered(bounds, quotas), is_within(quotas, held), held.sum() == bounds.run.bundles
  require every van in 0..bounds.room.size { fill(bounds, quotas, van) }
  claim bounds.allow(held)

  prove every van in 0..bounds.room.size {
    on_van(bounds.van_of, held, van) <= bounds.room[van]
  } by {
    van_gains(bounds.van_of, held, maximums(quotas), van)
  }
}

// An agent that's held back by a lowered maximum bids less than the rest of its van did. If the van
// isn't full, one of those is still bidding, and so the agent would lose to everyone else too.
proof fn cannot_outbid(
  curves: [Curve],
  bounds: Bounds,
  quotas: [Quota],
  held: [Int],
  taker: Int,
  giver: Int,
) {
  spec run = bounds.run
  spec van_of = bounds.van_of

  require bids_fall(curves, run), are_lowered(bounds, quotas), is_settled(curves, quotas, run, held)
  require 0 <= taker < held.size, 0 <= giver < held.size
  require is_fairly_lowered(curves, bounds, quotas, taker)
  require may_move(bounds, held, giver, taker)

  claim not outbids(curves, bounds.quotas, run, held, taker, giver)

  van = van_of[taker]
  if held[taker] == quotas[taker].most < bounds.quotas[taker].most
      and held[giver] > quotas[giver].least
      and van != van_of[giver] {
    if (every other in 0..held.size {
      if van_of[other] == van { held[other] >= quotas[other].most }
    }) {
      van_gains(van_of, maximums(quotas), held, van)
    }
  }
}
