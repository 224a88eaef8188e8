// Keeps a division of the run within what the vans can carry.
part proofs/vans

import parallel
import ./bids { beats, bid, bids_fall }
import ./bounds { Bounds, Quota, can_share, is_within, maximums, minimums, vans_compare }
import ./fit { Curve }
import ./limits { on_van, van_gains }
import ./print_run { PrintRun }
import ./settled { is_division, is_settled, is_settled_on_vans, may_move, outbids }
import ./trading { divide }

// Divides the run within the agents' quotas and the vans' room.
pub fn divide_on_vans(curves: [Curve], bounds: Bounds) -> List<Int> {
  require curves.size == bounds.quotas.size

  spec run = bounds.run
  claim bounds.allow(result)
  claim if bids_fall(curves, run) { is_settled_on_vans(curves, bounds, result) }

  quotas = quotas_on_vans(curves, bounds)
  held = divide(curves, quotas, bounds.run)
  proof stays_on_vans(bounds, quotas, held)
  proof if bids_fall(curves, run) {
    prove every giver in 0..held.size {
      every taker in 0..held.size {
        if may_move(bounds, held, giver, taker) {
          not outbids(curves, bounds.quotas, run, held, taker, giver)
        }
      }
    } by {
      cannot_outbid(curves, bounds, quotas, held, taker, giver)
    }
  }

  held
}

// Lowers each agent's maximum to what it would get if its van were filled. A van's bundles go to
// its agents in the same order whatever the other vans get, so those maximums stand in for its
// capacity.
fn quotas_on_vans(curves: [Curve], bounds: Bounds) -> List<Quota> {
  require curves.size == bounds.quotas.size
  claim are_lowered(bounds, result) and can_share(result, bounds.run.bundles)
  claim every van in 0..bounds.room.size { fill(bounds, result, van) }
  claim if bids_fall(curves, bounds.run) {
    every agent in 0..result.size { is_fairly_lowered(curves, bounds, result, agent) }
  }

  (stops, places) = stops_of(bounds)
  shares = parallel.filled_by(stops.size, van => fill_van(curves, bounds, van, stops[van]))
  quotas = List.filled_by(places.size, agent => {
    Quota { least: bounds.quotas[agent].least, most: shares[bounds.van_of[agent]][places[agent]] }
  })

  prove every van in 0..stops.size { fill(bounds, quotas, van) } by {
    share_becomes_quotas(curves, bounds, places, van, shares[van], quotas)
  }

  prove every agent in 0..quotas.size {
    if bids_fall(curves, bounds.run) { is_fairly_lowered(curves, bounds, quotas, agent) }
  } by {
    share_becomes_quotas(
      curves,
      bounds,
      places,
      bounds.van_of[agent],
      shares[bounds.van_of[agent]],
      quotas,
    )
  }

  proof vans_compare(bounds.van_of, maximums(quotas), bounds.room)
  quotas
}

// Returns each van's agents, and each agent's place among those.
fn stops_of(bounds: Bounds) -> (List<List<Int>>, List<Int>) {
  spec count = bounds.van_of.size
  claim result.0.size == bounds.room.size and are_places(bounds.van_of, result.1, count)
  claim every van in 0..result.0.size { result.0[van] == agents_on(bounds.van_of, count, van) }

  var stops = List.filled(bounds.room.size, List<Int>()), places = List<Int>()
  for agent, van in bounds.van_of {
    invariant every at in 0..stops.size { stops[at] == agents_on(bounds.van_of, agent, at) }

    places.push(stops[van].size)
    stops[van].push(agent)
  }

  (stops, places)
}

// Returns the most that each of a van's agents can get. They're in order, so ties fall as usual.
fn fill_van(curves: [Curve], bounds: Bounds, van: Int, agents: [Int]) -> List<Int> {
  proved require curves.size == bounds.quotas.size and 0 <= van < bounds.room.size
  proved require agents == agents_on(bounds.van_of, bounds.van_of.size, van)
  claim is_share(curves, bounds, van, result)

  (quotas, room) = (agents.map(agent => bounds.quotas[agent]), bounds.room[van])
  most = quotas.map(quota => Int(quota.most))
  proof picks_add_up(bounds.van_of, minimums(bounds.quotas), van, minimums(quotas))
  proof picks_add_up(bounds.van_of, maximums(bounds.quotas), van, most)
  if room >= min(bounds.run.bundles, most.sum()) { return most }

  (own, portion) = (agents.map(agent => curves[agent]), bounds.run.portion(room))
  share = divide(own, quotas, portion)
  proof if bids_fall(curves, bounds.run) {
    van_is_settled(curves, bounds, agents, own, quotas, portion, share)
  }

  share
}
