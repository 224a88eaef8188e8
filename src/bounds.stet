// Rounds the limits to whole bundles, and decides whether a print run can meet them.
import ./allocation { BundleSize, PrintRun }
import ./history { Copies }
import ./limits { Limit }

// The fewest and the most bundles that an agent may get.
pub data Quota { least: Copies, most: Copies }

// No run has more bundles than this, and no minimum asks for more.
const no_maximum = history.max_copies

pub fn quota_of(limit: Limit, size: BundleSize) -> Quota {
  claim every bundles in 0..=history.max_copies {
    (result.least <= bundles <= result.most) == limit.allows(bundles * size)
  }

  Quota {
    least: limit.minimum.ceil_div(size),
    most: if limit.maximum is some(copies) { copies / size } else { no_maximum },
  }
}

// The limit that an agent has come up against.
pub type Reached = closed | minimum | maximum

pub fn reached(limit: Limit, bundles: Int, size: BundleSize) -> Reached? {
  quota = quota_of(limit, size)
  if limit.maximum == 0 { return :closed }
  if bundles == quota.least and bundles > 0 { return :minimum }
  if bundles == quota.most and limit.maximum is not none { :maximum } else { none }
}

// Why no list can meet the limits. The amounts are in copies.
pub type Unmet =
  | no_bundles_fit(agent: Int)
  | run_too_small(needed: Int)
  | run_too_large(least_reserve: Int)

pub spec fn is_within(quotas: [Quota], held: [Int]) -> Bool {
  held.size == quotas.size
    and every agent in 0..held.size { quotas[agent].least <= held[agent] <= quotas[agent].most }
}

// Whether agents with these quotas can take just this many bundles between them.
pub spec fn can_share(quotas: [Quota], bundles: Int) -> Bool {
  (every quota in quotas { quota.least <= quota.most })
    and quotas.sum(quota => quota.least) <= bundles <= quotas.sum(quota => quota.most)
}

// A run, and limits that it can meet.
pub type Bounds { pub readonly run: PrintRun, pub readonly quotas: List<Quota> }
  claim can_share(@quotas, @run.bundles)

// Whether these bundles, one count for each agent, are the whole run and meet the limits.
pub spec fn Bounds.allows(self, held: [Int]) -> Bool {
  is_within(@quotas, held) and held.sum() == @run.bundles
}

pub fn Bounds.new(limits: [Limit], run: PrintRun) -> Bounds {
  size = run.bundle_size
  quotas = limits.map(limit => quota_of(limit, size))
  if quotas.find_where(quota => quota.least > quota.most) is some(agent) {
    fail Unmet.no_bundles_fit(agent)
  }

  (least, most) = (quotas.sum(quota => quota.least), quotas.sum(quota => quota.most))
  if least > run.bundles { fail Unmet.run_too_small(least * size) }
  if most < run.bundles { fail Unmet.run_too_large(run.copies - most * size) }
  Bounds { run, quotas }
}
