// Rounds the limits to whole bundles, and decides whether a print run can meet them.
part proofs/bounds

import ./history { Copies }
import ./limits { Limit, Limits, on_each_van, on_van, sum_gains, van_gains }
import ./print_run { BundleSize, PrintRun }

// The fewest and the most bundles that an agent may get.
pub data Quota { least: Copies, most: Copies }

// No run has more bundles than this, and no minimum asks for more.
const no_maximum = history.max_copies

pub fn quota_of(limit: Limit, size: BundleSize) -> Quota {
  Quota {
    least: limit.minimum.ceil_div(size),
    most: if limit.maximum is some(copies) { copies / size } else { no_maximum },
  }
}

// The limit that an agent has come up against.
pub type Reached = closed | minimum | maximum

pub fn reached(limit: Limit, bundles: Int, size: BundleSize) -> Reached? {
  quota = quota_of(limit, size)
  if limit.maximum == 0 { return :closed }
  if bundles == quota.least and bundles > 0 { return :minimum }
  if bundles == quota.most and limit.maximum is not none { :maximum } else { none }
}

// Why no list can meet the limits. The amounts are in copies.
pub type Unmet =
  | no_bundles_fit(agent: Int)
  | van_too_small(van: Int, needed: Int)
  | run_too_small(needed: Int)
  | run_too_large(least_reserve: Int)

pub spec fn is_within(quotas: [Quota], held: [Int]) -> Bool {
  held.size == quotas.size
    and every agent in 0..held.size { quotas[agent].least <= held[agent] <= quotas[agent].most }
}

// Whether agents with these quotas can take just this many bundles between them.
pub spec fn can_share(quotas: [Quota], bundles: Int) -> Bool {
  (every quota in quotas { quota.least <= quota.most })
    and minimums(quotas).sum() <= bundles <= maximums(quotas).sum()
}

pub spec fn minimums(quotas: [Quota]) -> [Int] { quotas.map(quota => Int(quota.least)) }

pub spec fn maximums(quotas: [Quota]) -> [Int] { quotas.map(quota => Int(quota.most)) }

// A run, and limits that it can meet. `room` has the most bundles that each van can take, which is
// less than its capacity if its agents' maximums are.
pub type Bounds {
  pub readonly run: PrintRun,
  pub readonly quotas: List<Quota>,
  pub readonly van_of: List<Int>,
  pub readonly room: List<Int>,
}
  claim @van_of.size == @quotas.size and every van in @van_of { 0 <= van < @room.size }
  claim can_share(@quotas, @run.bundles) and @run.bundles <= @room.sum()
  claim every van in 0..@room.size {
    on_van(@van_of, minimums(@quotas), van) <= @room[van] <= on_van(@van_of, maximums(@quotas), van)
  }

// Whether these bundles, which are listed by agent, keep to the quotas and fit in the vans.
pub spec fn Bounds.fit(self, held: [Int]) -> Bool {
  is_within(@quotas, held)
    and every van in 0..@room.size { on_van(@van_of, held, van) <= @room[van] }
}

pub spec fn Bounds.allow(self, held: [Int]) -> Bool { @fit(held) and held.sum() == @run.bundles }

// Adds up some amounts, which are listed by agent, for each of the vans.
pub fn totals_by_van(van_of: [Int], amounts: [Int], vans: Size) -> List<Int> {
  require amounts.size == van_of.size
  claim result.size == vans and result.sum() == amounts.sum()
  claim every van in 0..vans { result[van] == on_van(van_of, amounts, van) }

  var totals = List.filled(vans, 0)
  for agent, amount in amounts {
    invariant totals.size == vans and totals.sum() == amounts[..agent].sum()
    invariant every van in 0..vans { totals[van] == on_van(van_of, amounts[..agent], van) }

    totals[van_of[agent]] += amount
  }

  totals
}

pub fn Bounds.new(limits: Limits, run: PrintRun) -> Bounds {
  // It refuses only if no list would do, and otherwise allows just the lists that would.
  claim every held: List<Int> {
    if limits.allow(held, run.bundle_size) and held.sum() == run.bundles {
      succeeds and result.allow(held)
    }
  }

  claim if succeeds {
    every held: List<Int> {
      if result.allow(held) { limits.allow(held, run.bundle_size) }
    }
  }

  claim if succeeds {
    result.run == run
      and result.van_of == limits.van_of
      and result.room.size == limits.capacities.size
  }

  (size, van_of, vans) = (run.bundle_size, limits.van_of, limits.capacities.size)
  quotas = limits.agents.map(limit => quota_of(limit, size))
  prove every held: List<Int> {
    if limits.allow(held, size) and held.sum() == run.bundles {
      is_met_by(limits, run, quotas, held)
    }
  } by {
    meets_the_bounds(limits, run, quotas, held)
  }

  if quotas.find_where(quota => quota.least > quota.most) is some(agent) {
    fail Unmet.no_bundles_fit(agent)
  }

  needs = totals_by_van(van_of, quotas.map(quota => Int(quota.least)), vans)
  var room = totals_by_van(van_of, quotas.map(quota => Int(quota.most)), vans)
  for van, capacity in limits.capacities {
    invariant room.size == vans
    invariant every done in 0..van {
      needs[done] <= room[done] and room[done] == room_on(limits, size, quotas, done)
    }

    invariant every later in van..vans { room[later] == on_van(van_of, maximums(quotas), later) }

    if capacity is some(copies) { room[van] = min(room[van], copies / size) }
    if needs[van] > room[van] { fail Unmet.van_too_small(van, needs[van] * size) }
  }

  prove every held: List<Int> {
    if is_met_by(limits, run, quotas, held) { held.sum() <= room.sum() }
  } by {
    vans_compare(van_of, held, room)
  }

  if needs.sum() > run.bundles { fail Unmet.run_too_small(needs.sum() * size) }
  if room.sum() < run.bundles { fail Unmet.run_too_large(run.copies - room.sum() * size) }
  proof vans_compare(van_of, maximums(quotas), room)
  bounds = Bounds { run, quotas, van_of, room }
  prove every held: List<Int> {
    if bounds.allow(held) { limits.allow(held, size) }
  } by {
    meets_the_limits(limits, size, bounds.quotas, held)
  }

  bounds
}
