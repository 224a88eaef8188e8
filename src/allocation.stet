// Divides a print run among the agents, as if it were handed out a bundle at a time.
part proofs/allocation, proofs/vans

import parallel
import ./bids { Bid, beats, bid, bids_fall, next_bid, sales_of_bundle }
import ./bounds {
  Bounds, Quota, can_share, is_within, maximums, minimums, totals_by_van, vans_compare,
}
import ./fit { Curve }
import ./guess { first_guess }
import ./history { Copies }
import ./limits { on_van, one_amount_changes, sum_gains, van_gains }
import ./print_run { PrintRun }
import ./ranking { Ranking }

// An agent's bid for one more bundle. If it's at its maximum, any real bid beats this.
fn offer(curve: Curve, quota: Quota, agent: Int, held: Copies, run: PrintRun) -> Bid {
  if held >= quota.most { return Bid { sales: Int.min_value(), risk: 0, agent } }
  next_bid(curve, agent, held, run)
}

// The bid that won an agent its last bundle. If it has just its minimum, no bid beats this.
fn last_bid(curve: Curve, quota: Quota, agent: Int, held: Copies, run: PrintRun) -> Bid {
  if held <= quota.least {
    return Bid { has_priority: true, sales: Int.max_value(), risk: 0, agent }
  }

  next_bid(curve, agent, held - 1, run)
}

spec fn is_division(curves: [Curve], quotas: [Quota], run: PrintRun, held: [Int]) -> Bool {
  held.size == curves.size
    and is_within(quotas, held)
    and every bundles in held { 0 <= bundles <= run.bundles }
}

// Whether the giver has more than its minimum, and the taker has less than its maximum and bids
// more than the giver did for its last bundle.
spec fn outbids(
  curves: [Curve],
  quotas: [Quota],
  run: PrintRun,
  held: [Int],
  taker: Int,
  giver: Int,
) -> Bool {
  require is_division(curves, quotas, run, held), 0 <= taker < held.size, 0 <= giver < held.size

  held[giver] > quotas[giver].least
    and held[taker] < quotas[taker].most
    and beats(bid(curves, run, taker, held[taker]), bid(curves, run, giver, held[giver] - 1))
}

// Nobody outbids anybody.
spec fn is_settled(curves: [Curve], quotas: [Quota], run: PrintRun, held: [Int]) -> Bool {
  is_division(curves, quotas, run, held) and every giver in 0..held.size {
    every taker in 0..held.size { not outbids(curves, quotas, run, held, taker, giver) }
  }
}

// Whether the vans let a bundle go from one agent to the other.
spec fn may_move(bounds: Bounds, held: [Int], giver: Int, taker: Int) -> Bool {
  require 0 <= giver < bounds.van_of.size, 0 <= taker < bounds.van_of.size

  van = bounds.van_of[taker]
  van == bounds.van_of[giver] or on_van(bounds.van_of, held, van) < bounds.room[van]
}

// Nobody outbids anybody for a bundle that its van could take.
spec fn is_settled_on_vans(curves: [Curve], bounds: Bounds, held: [Int]) -> Bool {
  is_division(curves, bounds.quotas, bounds.run, held)
    and bounds.fit(held)
    and every giver in 0..held.size {
      every taker in 0..held.size {
        if may_move(bounds, held, giver, taker) {
          not outbids(curves, bounds.quotas, bounds.run, held, taker, giver)
        }
      }
    }
}

// The plain version: after the minimums, each bundle in turn goes to the best bid that can take it.
pub fn one_at_a_time(curves: [Curve], bounds: Bounds) -> List<Int> {
  require curves.size == bounds.quotas.size
  claim never panics
  claim result.sum() == bounds.run.bundles
  claim if bids_fall(curves, bounds.run) { is_settled_on_vans(curves, bounds, result) }

  (quotas, run) = (bounds.quotas, bounds.run)
  var held = quotas.map(quota => Int(quota.least))
  var loads = totals_by_van(bounds.van_of, held, bounds.room.size)
  for given in held.sum()..run.bundles {
    invariant held.sum() == given and is_within(quotas, held) and loads.size == bounds.room.size
    invariant every van in 0..loads.size { loads[van] == on_van(bounds.van_of, held, van) }

    // Each bundle goes for less than the one before, so none is ever worth moving.
    invariant if bids_fall(curves, run) { is_settled_on_vans(curves, bounds, held) }

    var best: Bid? = none
    for agent, van in bounds.van_of {
      invariant if best is some(leader) {
        0 <= leader.agent < agent
          and can_take(bounds, held, leader.agent)
          and leader == bid(curves, run, leader.agent, held[leader.agent])
      }

      invariant every at in 0..agent {
        if can_take(bounds, held, at) {
          best is some(leader) and not beats(bid(curves, run, at, held[at]), leader)
        }
      }

      if held[agent] >= quotas[agent].most or loads[van] >= bounds.room[van] { continue }
      next = next_bid(curves[agent], agent, held[agent], run)
      if best is some(leader) and not beats(next, leader) { continue }
      best = next
    }

    proof if best is none { someone_can_take(bounds, held) }
    taker = best?.agent else panic("the agents and vans can take the whole run")
    proof if bids_fall(curves, run) { best_bid_is_taken(curves, bounds, held, taker) }
    spec before = held
    held[taker] += 1
    loads[bounds.van_of[taker]] += 1
    prove every van in 0..loads.size { loads[van] == on_van(bounds.van_of, held, van) } by {
      one_amount_changes(bounds.van_of, before, taker, held[taker], van)
    }
  }

  held
}

// The same bundles, once one has gone from the giver to the taker.
pub spec fn moved(held: [Int], giver: Int, taker: Int) -> [Int] {
  require 0 <= giver < held.size, 0 <= taker < held.size

  fewer = held.with_item_at(giver, held[giver] - 1)
  fewer.with_item_at(taker, fewer[taker] + 1)
}

// Returns each agent's bundles. Each bundle above the minimums goes where most of it should sell.
// An agent's later bundles never sell better than its earlier ones, so no other division that's
// within the bounds is expected to sell more. But if the run serves all, every first bundle that
// the bounds allow comes before any extra one.
pub fn allocate(curves: [Curve], bounds: Bounds) -> List<Int> {
  require curves.size == bounds.quotas.size, not curves.is_empty()

  spec run = bounds.run
  claim bounds.allow(result) and result.all(bundles => bundles >= 0)
  claim result.sum() * run.bundle_size + run.reserve == run.copies
  claim if bids_fall(curves, run) { result == one_at_a_time(curves, bounds) }

  // No bundle that an agent gets would sell better as an extra one anywhere that it could move to.
  // The exception is an only bundle in a run that serves all, if the other agent has one already.
  claim if bids_fall(curves, run) {
    every giver, count in result {
      every bundle in 0..count {
        every taker, other in result {
          if bounds.allow(moved(result, giver, taker))
              and not (run.serves_all and count == 1 and other > 0) {
            sales_of_bundle(curves[taker], other, run.bundle_size)
              <= sales_of_bundle(curves[giver], bundle, run.bundle_size)
          }
        }
      }
    }
  }

  // In a run that serves all, nobody goes without who could have had another's extra bundle.
  claim if run.serves_all and bids_fall(curves, run) {
    every giver, count in result {
      every taker, other in result {
        if count > 1 and other == 0 { not bounds.allow(moved(result, giver, taker)) }
      }
    }
  }

  quotas = quotas_on_vans(curves, bounds)
  held = divide(curves, quotas, bounds.run)
  proof stays_on_vans(bounds, quotas, held)
  proof if bids_fall(curves, run) {
    prove every giver in 0..held.size {
      every taker in 0..held.size {
        if may_move(bounds, held, giver, taker) {
          not outbids(curves, bounds.quotas, run, held, taker, giver)
        }
      }
    } by {
      cannot_outbid(curves, bounds, quotas, held, taker, giver)
    }

    only_one_is_settled(curves, bounds, held, one_at_a_time(curves, bounds))
    prove every giver, count in held {
      every bundle in 0..count {
        every taker, other in held {
          if bounds.allow(moved(held, giver, taker))
              and not (run.serves_all and count == 1 and other > 0) {
            sales_of_bundle(curves[taker], other, run.bundle_size)
              <= sales_of_bundle(curves[giver], bundle, run.bundle_size)
          }
        }
      }
    } by {
      sells_no_better(curves, bounds, held, giver, bundle, taker)
    }

    prove every giver, count in held {
      every taker, other in held {
        if run.serves_all and count > 1 and bounds.allow(moved(held, giver, taker)) { other > 0 }
      }
    } by {
      bids_no_more(curves, bounds, held, giver, taker)
    }
  }

  held
}

// Lowers each agent's maximum to what it would get if its van were filled. A van's bundles go to
// its agents in the same order whatever the other vans get, so those maximums stand in for its
// capacity.
fn quotas_on_vans(curves: [Curve], bounds: Bounds) -> List<Quota> {
  require curves.size == bounds.quotas.size
  claim are_lowered(bounds, result) and can_share(result, bounds.run.bundles)
  claim every van in 0..bounds.room.size { fill(bounds, result, van) }
  claim if bids_fall(curves, bounds.run) {
    every agent in 0..result.size { is_fairly_lowered(curves, bounds, result, agent) }
  }

  (stops, places) = stops_of(bounds)
  shares = parallel.filled_by(stops.size, van => fill_van(curves, bounds, van, stops[van]))
  quotas = List.filled_by(places.size, agent => {
    Quota { least: bounds.quotas[agent].least, most: shares[bounds.van_of[agent]][places[agent]] }
  })

  prove every van in 0..stops.size { fill(bounds, quotas, van) } by {
    share_becomes_quotas(curves, bounds, places, van, shares[van], quotas)
  }

  prove every agent in 0..quotas.size {
    if bids_fall(curves, bounds.run) { is_fairly_lowered(curves, bounds, quotas, agent) }
  } by {
    share_becomes_quotas(
      curves,
      bounds,
      places,
      bounds.van_of[agent],
      shares[bounds.van_of[agent]],
      quotas,
    )
  }

  proof vans_compare(bounds.van_of, maximums(quotas), bounds.room)
  quotas
}

// Returns each van's agents, and each agent's place among those.
fn stops_of(bounds: Bounds) -> (List<List<Int>>, List<Int>) {
  spec count = bounds.van_of.size
  claim result.0.size == bounds.room.size and are_places(bounds.van_of, result.1, count)
  claim every van in 0..result.0.size { result.0[van] == agents_on(bounds.van_of, count, van) }

  var stops = List.filled(bounds.room.size, List<Int>()), places = List<Int>()
  for agent, van in bounds.van_of {
    invariant every at in 0..stops.size { stops[at] == agents_on(bounds.van_of, agent, at) }

    places.push(stops[van].size)
    stops[van].push(agent)
  }

  (stops, places)
}

// Returns the most that each of a van's agents can get. They're in order, so ties fall as usual.
fn fill_van(curves: [Curve], bounds: Bounds, van: Int, agents: [Int]) -> List<Int> {
  proved require curves.size == bounds.quotas.size and 0 <= van < bounds.room.size
  proved require agents == agents_on(bounds.van_of, bounds.van_of.size, van)
  claim is_share(curves, bounds, van, result)

  (quotas, room) = (agents.map(agent => bounds.quotas[agent]), bounds.room[van])
  most = quotas.map(quota => Int(quota.most))
  proof picks_add_up(bounds.van_of, minimums(bounds.quotas), van, minimums(quotas))
  proof picks_add_up(bounds.van_of, maximums(bounds.quotas), van, most)
  if room >= min(bounds.run.bundles, most.sum()) { return most }

  (own, portion) = (agents.map(agent => curves[agent]), bounds.run.portion(room))
  share = divide(own, quotas, portion)
  proof if bids_fall(curves, bounds.run) {
    van_is_settled(curves, bounds, agents, own, quotas, portion, share)
  }

  share
}

// Divides the run within these quotas, with no regard for vans.
fn divide(curves: [Curve], quotas: [Quota], run: PrintRun) -> List<Int> {
  proved require curves.size == quotas.size and can_share(quotas, run.bundles)
  claim is_division(curves, quotas, run, result) and result.sum() == run.bundles
  claim if bids_fall(curves, run) { is_settled(curves, quotas, run, result) }

  trade(curves, quotas, run, first_guess(curves, quotas, run))
}

// Gives out the rest of the run, and moves the bundles that the guess put in the wrong place.
fn trade(curves: [Curve], quotas: [Quota], run: PrintRun, take held: List<Int>) -> List<Int> {
  proved require curves.size == quotas.size and can_share(quotas, run.bundles)
  proved require is_within(quotas, held) and held.sum() <= run.bundles
  claim is_division(curves, quotas, run, result) and result.sum() == run.bundles
  claim if bids_fall(curves, run) { is_settled(curves, quotas, run, result) }

  spec guess = held
  count = curves.size
  next_bids = parallel.filled_by(count, at => offer(curves[at], quotas[at], at, held[at], run))
  last_bids = parallel.filled_by(count, at => last_bid(curves[at], quotas[at], at, held[at], run))
  proof trading_begins(curves, quotas, run, guess, next_bids, last_bids)
  var takers = Ranking(next_bids, :best_first), givers = Ranking(last_bids, :worst_first)

  // The best bid gets a bundle that's left over, or else the worst bid's. The takers' bids only get
  // worse and the givers' only better, so no agent does both, and each heap can ignore the other.
  var left = run.bundles - held.sum()
  loop {
    invariant left >= 0 and held.sum() + left == run.bundles
    invariant takers.bids.size == curves.size and givers.bids.size == curves.size
    invariant is_within(quotas, held)

    // An agent that's at a limit has no real bid on that side, so it stays within them.
    invariant every at in 0..count {
      takers.bids[at].sales < Int.max_value()
        and givers.bids[at].sales > Int.min_value()
        and (held[at] < quotas[at].most
          or (takers.bids[at].sales == Int.min_value() and not takers.bids[at].has_priority))
        and (held[at] > quotas[at].least
          or (givers.bids[at].sales == Int.max_value() and givers.bids[at].has_priority))
    }

    invariant if left > 0 {
      every at in 0..count {
        held[at] >= guess[at]
          and (held[at] == quotas[at].most or takers.bids[at].sales > Int.min_value())
      }
    }

    invariant if bids_fall(curves, run) {
      is_trading(curves, quotas, run, guess, held, takers.bids, givers.bids)
    }

    best = takers.first()
    taker = best.agent
    if left > 0 {
      proof if best.sales == Int.min_value() { sum_gains(maximums(quotas), held) }
      proof if bids_fall(curves, run) {
        spare_bundle_is_taken(curves, quotas, run, guess, held, takers.bids, givers.bids, taker)
      }

      left -= 1
    } else {
      worst = givers.first()
      giver = worst.agent
      if not beats(best, worst) {
        proof if bids_fall(curves, run) {
          trading_ends(curves, quotas, run, guess, held, takers.bids, givers.bids, best, worst)
        }

        return held
      }

      proof if bids_fall(curves, run) {
        bundle_is_traded(curves, quotas, run, guess, held, takers.bids, givers.bids, taker, giver)
      }

      held[giver] -= 1
      givers.replace_first(last_bid(curves[giver], quotas[giver], giver, held[giver], run))
    }

    held[taker] += 1
    takers.replace_first(offer(curves[taker], quotas[taker], taker, held[taker], run))
  }
}
