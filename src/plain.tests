// The plain version: one agent and one day at a time, with the library's erfc and exp. It shares
// only its types with the real code, and has to stay that way.
import math { tau }
import random
import ./fit { Curve, Fit }
import ./history { Copies }
import ./limits { Limit, Limits }

pub data Day { is_market: Bool = false, sold: Int, is_sellout: Bool = false }

// The last three cells of its row in deliveries.csv.
pub fn Day.cells(self) -> Text {
  if @is_sellout { "{@sold},0," } else { "{@sold + 25},25," }
}

// Whether the shop was shut on this one of its days.
pub fn is_shut(day: Day, days: [Day]) -> Bool {
  of_kind = days.filter(other => other.is_market == day.is_market)
  others = of_kind.filter(other => other.sold > 0)
  day.sold == 0
    and of_kind.count(other => other.sold == 0) < others.size
    and others.sum(other => other.sold) >= 20 * others.size
}

// Whether either kind of day averages 20 copies, with a standard deviation over a third of that.
pub fn is_uneven(booked: [Day]) -> Bool {
  [false, true].any(is_market => {
    days = booked.filter(day => day.is_market == is_market and not is_shut(day, booked))
    (count, total) = (i128(days.size), i128(days.sum(day => day.sold)))

    // Each distance from the average is multiplied by `count`, so that it's whole.
    var squares = i128(0)
    for day in days {
      squares += (count * day.sold - total) * (count * day.sold - total)
    }

    total >= 20 * count and 9 * squares > count * total * total
  })
}

fn density(z: F64) -> F64 { (-z * z / 2.0).exp() / tau.sqrt() }

fn chance_above(z: F64) -> F64 { (z / F64(2).sqrt()).erfc() / 2.0 }

fn average_above(z: F64) -> F64 {
  if z < 35.0 { return density(z) / chance_above(z) }
  z + 1.0 / z - 2.0 / z.powi(3) + 10.0 / z.powi(5) - 74.0 / z.powi(7)  // Both parts underflow.
}

// One kind of day.
type Series { exact: List<F64>, sellouts: List<F64>, level: F64, mean: F64 }

fn series(days: [Day]) -> Series {
  var exact = days.filter(day => not day.is_sellout).map(day => F64(day.sold))
  sellouts = days.filter(day => day.is_sellout).map(day => F64(day.sold))
  largest = F64(days.filter(day => day.is_sellout).map(day => day.sold).max() else 0)
  if exact.is_empty() and not sellouts.is_empty() { exact.push(1.25 * largest) }
  mean = if exact.is_empty() { 0.0 } else { math.sum(exact) / F64(exact.size) }
  Series { exact, sellouts, level: max(max(mean, largest), 1.0), mean }
}

// Each day's expected readers, and the variance of that estimate.
fn Series.filled_in(self, spread: F64) -> List<(F64, F64)> {
  @exact.map(sold => (sold, 0.0)) + @sellouts.map(sold => {
    z = (sold - @mean) / spread
    above = average_above(z)
    (@mean + spread * above, spread * spread * (1.0 - above * (above - z)))
  })
}

pub fn fit_one(booked: [Day]) -> Fit {
  days = booked.filter(day => not is_shut(day, booked))
  var kinds = [false, true].map(is_market => series(days.filter(day => day.is_market == is_market)))
  var dispersion = 1.0, is_settled = false
  while not is_settled {
    is_settled = true
    var scatter = 4.0, count = 4.0
    for edit kind in kinds {
      spread = (dispersion * kind.level).sqrt()
      filled = kind.filled_in(spread)
      if filled.is_empty() { continue }
      mean = math.sum_of(filled, day => day.0) / F64(filled.size)
      if (mean - kind.mean).abs() > 1e-7 * spread { is_settled = false }
      kind.mean = mean
      scatter += math.sum_of(filled, day => (day.0 - mean).powi(2) + day.1) / kind.level
      count += F64(filled.size)
    }

    if (scatter / count - dispersion).abs() > 1e-7 * dispersion { is_settled = false }
    dispersion = scatter / count
  }

  Fit {
    ordinary: kinds[0].curve(dispersion, days.filter(day => not day.is_market)),
    market: kinds[1].curve(dispersion, days.filter(day => day.is_market)),
    is_settled,
  }
}

// If the spread is above its limit, the mean is fitted again with the spread held there.
fn Series.curve(self, dispersion: F64, days: [Day]) -> Curve? {
  if days.is_empty() { return none }
  spread = (dispersion * @level).sqrt()
  limit = max(F64(days.sum(day => day.sold)) / F64(days.size) / 4.0, 5.0)
  if spread <= limit { return Curve { mean: @mean, spread } }

  var held = copy self
  loop {
    filled = held.filled_in(limit)
    mean = math.sum_of(filled, day => day.0) / F64(filled.size)
    if (mean - held.mean).abs() <= 1e-7 * limit { return Curve { mean, spread: limit } }
    held.mean = mean
  }
}

// The readers who are expected to find no paper, if there are this many.
fn turned_away(curve: Curve, copies: Int) -> F64 {
  z = (F64(copies) - curve.mean) / curve.spread
  curve.spread * (density(z) - z * chance_above(z))
}

// Gives each agent its minimum, and then each bundle to the agent at which it saves the most
// readers from being turned away, of those that may have it. Returns none if a limit can't be met.
// To serve all, it chooses among those that have nothing, while there are any.
pub fn hand_out(
  curves: [Curve],
  limits: Limits,
  bundles: Int,
  size: Int,
  serves_all: Bool = false,
) -> List<Int>? {
  var held = List.filled(curves.size, 0)
  for agent, limit in limits.agents {
    while held[agent] * size < limit.minimum {
      if not may_take(limits, held, agent, size) { return none }
      held[agent] += 1
    }
  }

  if held.sum() > bundles { return none }
  for _ in held.sum()..bundles {
    ranks = List.filled_by(curves.size, agent => {
      (curve, copies) = (curves[agent], held[agent] * size)
      saved = turned_away(curve, copies) - turned_away(curve, copies + size)
      risk = (F64(2 * copies + size) / 2.0 - curve.mean) / curve.spread
      (-(saved * 1e6).round() + 0.0, (risk * 1e6).round() + 0.0, agent)  // + 0.0 turns -0 into 0.
    })

    open = ranks.filter(rank => may_take(limits, held, rank.2, size))
    unserved = open.filter(rank => held[rank.2] == 0)
    choices = if serves_all and not unserved.is_empty() { unserved } else { open }
    best = try choices.min_by(rank => rank)
    held[best.2] += 1
  }

  held
}

fn may_take(limits: Limits, held: [Int], agent: Int, size: Int) -> Bool {
  if limits.agents[agent].maximum is some(maximum) and (held[agent] + 1) * size > maximum {
    return false
  }

  capacity = limits.capacities[limits.van_of[agent]] else return true
  var load = 1
  for other, van in limits.van_of {
    if van == limits.van_of[agent] { load += held[other] }
  }

  load * size <= capacity
}

// These agents, on one van that can carry anything.
pub fn on_one_van(agents: [Limit]) -> Limits {
  Limits { agents, van_of: List.filled(agents.size, 0), capacities: [none] }
}

pub fn no_limits(agents: Size) -> Limits { on_one_van(List.filled(agents, Limit {})) }

// The agents take turns among the vans. Their maximums are about `scale` copies, and so is what a
// van can carry for each of them.
pub fn any_limits(edit rng: random.Rng, count: Size, vans: Int, scale: Int) -> Limits {
  agents = List.filled_by(count, _ => {
    if rng.chance(0.1) { return Limit { maximum: 0 } }
    minimum = if rng.chance(0.5) { rng.below(scale / 2) } else { 0 }
    Limit { minimum, maximum: if rng.chance(0.5) { minimum + rng.below(scale) } else { none } }
  })

  capacities = List<Copies?>.filled_by(vans, _ => {
    if rng.chance(0.7) { rng.below(scale * count.ceil_div(vans)) } else { none }
  })

  Limits { agents, van_of: List.filled_by(count, agent => agent % vans), capacities }
}
