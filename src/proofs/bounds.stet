// Why the bounds allow just the lists that the limits do.
part of bounds

proof fn rounds_exactly(limit: Limit, size: BundleSize, bundles: Int) {
  spec quota = quota_of(limit, size)
  claim if bundles <= no_maximum {
    (quota.least <= bundles <= quota.most) == limit.allows(bundles * size)
  }

  claim if limit.allows(bundles * size) { bundles >= 0 }
}

spec fn are_rounded(limits: Limits, size: BundleSize, quotas: [Quota]) -> Bool {
  quotas.size == limits.agents.size
    and every agent in 0..quotas.size { quotas[agent] == quota_of(limits.agents[agent], size) }
}

spec fn room_on(limits: Limits, size: BundleSize, quotas: [Quota], van: Int) -> Int {
  require 0 <= van < limits.capacities.size

  most = on_van(limits.van_of, maximums(quotas), van)
  if limits.capacities[van] is some(copies) { min(most, copies / size) } else { most }
}

// What's true of any list that meets the limits. `Bounds.new` refuses only what contradicts it.
spec fn is_met_by(limits: Limits, run: PrintRun, quotas: [Quota], held: [Int]) -> Bool {
  is_within(quotas, held)
    and minimums(quotas).sum() <= run.bundles
    and every van in 0..limits.capacities.size {
      on_van(limits.van_of, minimums(quotas), van)
        <= on_van(limits.van_of, held, van)
        <= room_on(limits, run.bundle_size, quotas, van)
    }
}

proof fn meets_the_bounds(limits: Limits, run: PrintRun, quotas: [Quota], held: [Int]) {
  spec size = run.bundle_size

  require are_rounded(limits, size, quotas), limits.allow(held, size), held.sum() == run.bundles

  claim is_met_by(limits, run, quotas, held)

  prove every agent in 0..held.size { held[agent] >= 0 } by {
    rounds_exactly(limits.agents[agent], size, held[agent])
  }

  prove every agent in 0..held.size {
    quotas[agent].least <= held[agent] <= quotas[agent].most
  } by {
    prove held[agent] <= held.sum()
    rounds_exactly(limits.agents[agent], size, held[agent])
  }

  sum_gains(minimums(quotas), held)
  prove every van in 0..limits.capacities.size {
    on_van(limits.van_of, minimums(quotas), van)
      <= on_van(limits.van_of, held, van)
      <= room_on(limits, size, quotas, van)
  }
}

proof fn meets_the_limits(limits: Limits, size: BundleSize, quotas: [Quota], held: [Int]) {
  require are_rounded(limits, size, quotas), is_within(quotas, held)
  require every van in 0..limits.capacities.size {
    on_van(limits.van_of, held, van) <= room_on(limits, size, quotas, van)
  }

  claim limits.allow(held, size)
}

// The vans' room is at most what the agents' maximums add up to, and at least any list that fits.
pub proof fn vans_compare(van_of: [Int], amounts: [Int], room: [Int]) {
  require amounts.size == van_of.size, every van in van_of { 0 <= van < room.size }
  claim if (every van in 0..room.size { on_van(van_of, amounts, van) <= room[van] }) {
    amounts.sum() <= room.sum()
  }

  claim if (every van in 0..room.size { on_van(van_of, amounts, van) >= room[van] }) {
    amounts.sum() >= room.sum()
  }

  totals = on_each_van(van_of, amounts, room.size)
  if (every van in 0..room.size { totals[van] <= room[van] }) { sum_gains(totals, room) }
  if (every van in 0..room.size { totals[van] >= room[van] }) { sum_gains(room, totals) }
}
