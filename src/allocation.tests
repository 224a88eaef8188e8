import random
import ./bids { next_bid }
import ./bounds { Quota, Unmet, totals_by_van }
import ./fixtures { curve }
import ./forecast { expected_sales }
import ./history { Copies }
import ./limits { Limit, Limits }
import ./plain { on_one_van }
import ./print_run { BundleSize, PrintRun }

type Stand { mean: u8, spread: u8 }
type Stands = List<Stand> where 1 <= it.size <= 8
type SmallBundle = Int where 1 <= it <= 50

fn curves_of(stands: [Stand]) -> List<Curve> {
  stands.map(stand => curve(F64(stand.mean), 0.5 + F64(stand.spread) / 8.0))
}

fn allocate_freely(curves: [Curve], run: PrintRun) -> List<Int> {
  allocate(curves, Bounds(plain.no_limits(curves.size), run))
}

test "the heap hands out the same bundles as the plain version" (
  stands: Stands,
  bundles: u8,
  size: SmallBundle,
  reserve: u8,
) {
  (curves, limits) = (curves_of(stands), plain.no_limits(stands.size))
  run = PrintRun(bundles * size + reserve, reserve, size)
  expect allocate_freely(curves, run) == plain.hand_out(curves, limits, bundles, size)
  expect allocate_freely(curves, run) == one_at_a_time(curves, Bounds(limits, run))
}

test "no bundle would sell better elsewhere" (stands: Stands, bundles: u8, size: SmallBundle) {
  curves = curves_of(stands)
  held = allocate_freely(curves, PrintRun(bundles * size, 0, size))
  for giver, count in held {
    if count == 0 { continue }
    lost = expected_sales(curves[giver], (count - 1) * size, count * size)
    for taker, other in held {
      expect expected_sales(curves[taker], other * size, (other + 1) * size) <= lost + 1e-6
    }
  }
}

test "a small, steady stand beats a large one's long shot" {
  expect allocate_freely([curve(100.0, 30.0), curve(10.0, 1.0)], PrintRun(125, 0, 25)) == [4, 1]
}

test "equal agents share a shortage or a surplus equally, and the first gets the odd bundle" {
  twins = [curve(1000.0, 10.0), curve(1000.0, 10.0)]
  expect allocate_freely(twins, PrintRun(110, 0, 10)) == [6, 5]
  expect allocate_freely(twins, PrintRun(10_000, 0, 10)) == [500, 500]
}

test "a minimum counts toward the demand, and a maximum passes bundles on" {
  twins = [curve(100.0, 10.0), curve(100.0, 10.0)]
  run = PrintRun(200, 0, 10)
  expect allocate(twins, Bounds(on_one_van([Limit { minimum: 50 }, Limit {}]), run)) == [10, 10]
  expect allocate(twins, Bounds(on_one_van([Limit { minimum: 141 }, Limit {}]), run)) == [15, 5]
  expect allocate(twins, Bounds(on_one_van([Limit { maximum: 39 }, Limit {}]), run)) == [3, 17]
  expect allocate(twins, Bounds(on_one_van([Limit { maximum: 0 }, Limit { maximum: 200 }]), run))
    == [0, 20]
}

test "a full van's bundles go to its best bids, and the rest of the run to other vans" {
  curves = [curve(100.0, 10.0), curve(50.0, 5.0), curve(100.0, 10.0)]
  limits = Limits { agents: [Limit {}; 3], van_of: [0, 1, 0], capacities: [119, none] }
  expect allocate(curves, Bounds(limits, PrintRun(250, 0, 10))) == [6, 14, 5]
}

test "to serve all, a first bundle comes before any extra one, and counts toward the demand" {
  curves = [curve(0.0, 1.0), curve(100.0, 5.0), curve(50.0, 5.0)]
  expect allocate_freely(curves, PrintRun(150, 0, 25)) == [0, 4, 2]
  expect allocate_freely(curves, PrintRun(75, 0, 25, serves_all: true)) == [1, 1, 1]
  expect allocate_freely(curves, PrintRun(175, 0, 25, serves_all: true)) == [1, 4, 2]
}

test "too few first bundles go where they'd sell best, and to the first of equals" {
  curves = [curve(5.0, 1.0), curve(12.0, 1.0), curve(12.0, 1.0), curve(200.0, 5.0)]
  expect allocate_freely(curves, PrintRun(50, 0, 25, serves_all: true)) == [0, 1, 0, 1]
  expect allocate_freely(curves, PrintRun(0, 0, 25, serves_all: true)) == [0, 0, 0, 0]
}

test "serving all gives way to a maximum, a full van and another agent's minimum" {
  curves = [curve(5.0, 1.0), curve(12.0, 1.0), curve(200.0, 5.0), curve(200.0, 5.0)]
  run = PrintRun(150, 0, 25, serves_all: true)
  closed = on_one_van([Limit { maximum: 0 }, Limit {}, Limit { maximum: 24 }, Limit {}])
  expect allocate(curves, Bounds(closed, run)) == [0, 1, 0, 5]

  agents = [Limit {}, Limit {}, Limit { minimum: 50 }, Limit {}]
  crowded = Limits { agents, van_of: [0, 0, 0, 1], capacities: [99, none] }
  expect allocate(curves, Bounds(crowded, run)) == [0, 1, 2, 3]
}

test "within any limits, the bundles are the plain version's, or both refuse" (
  stands: Stands,
  size: SmallBundle,
  seed: u32,
) {
  var rng = random.new(seed)
  (curves, serves_all) = (curves_of(stands), each(false, true))
  for _ in 0..5 {
    limits = plain.any_limits(edit rng, stands.size, rng.between(1, 4), 200)
    bundles = rng.below(1 + 150 * stands.size / size)
    expected = plain.hand_out(curves, limits, bundles, size, serves_all)
    bounds = Bounds(limits, PrintRun(bundles * size, 0, size, serves_all)) catch Unmet(_) {
      expect expected is none
      continue
    }

    expect allocate(curves, bounds) == expected and one_at_a_time(curves, bounds) == expected
  }
}

// Hands out every bundle singly. It has the real bids, so it shows just what the guess changes, and
// filling each van apart.
fn without_guess(curves: [Curve], bounds: Bounds) -> List<Int> {
  run = bounds.run
  var held = bounds.quotas.map(quota => Int(quota.least)), room = copy bounds.room
  for agent, van in bounds.van_of { room[van] -= held[agent] }
  first_bids = List.filled_by(curves.size, at => next_bid(curves[at], at, held[at], run))
  var bids = Heap.of(first_bids, beats), left = run.bundles - held.sum()
  while left > 0 {
    agent = bids.pop(beats)?.agent else panic("the agents and vans can take the whole run")
    van = bounds.van_of[agent]
    if held[agent] == bounds.quotas[agent].most or room[van] == 0 { continue }
    (held[agent], room[van], left) = (held[agent] + 1, room[van] - 1, left - 1)
    bids.push(next_bid(curves[agent], agent, held[agent], run), beats)
  }

  held
}

// Up to 300 stands, of which some are twins, and at times one whose spread is huge.
fn any_curves(edit rng: random.Rng, size: BundleSize) -> List<Curve> {
  var curves = List<Curve>()
  for _ in 0..rng.between(1, 300) {
    (mean, spread) = (20.0 * rng.float() * rng.float(), F64(10).pow(5.0 * rng.float() - 3.0))
    drawn = curve(F64(size) * mean, F64(size) * spread)
    curves.push(if rng.chance(0.2) { curves.last() else drawn } else { drawn })
  }

  if rng.chance(0.2) {
    curves.push(curve(1e9, F64(size) * F64(10).pow(4.0 + 5.0 * rng.float())))
  }

  curves
}

test "starting from a guess changes nothing, at any scale" (seed: u32) {
  var rng = random.new(seed)
  size: BundleSize = Int(10).pow(rng.below(6))
  curves = any_curves(edit rng, size)
  run = PrintRun(rng.below(15 * curves.size) * size, 0, size, serves_all: each(false, true))
  bounds = Bounds(plain.no_limits(curves.size), run)
  expect allocate(curves, bounds) == without_guess(curves, bounds)
}

test "filling each van apart changes nothing, from the shortest run to the longest" (seed: u32) {
  var rng = random.new(seed)
  size: BundleSize = Int(10).pow(rng.below(6))
  curves = any_curves(edit rng, size)
  quotas = curves.map(_ => {
    least = if rng.chance(0.5) { rng.below(6) } else { 0 }
    Quota { least, most: least + rng.below(20) }
  })

  vans = rng.between(1, 12)
  van_of = curves.map(_ => rng.below(vans))
  needs = totals_by_van(van_of, quotas.map(quota => Int(quota.least)), vans)
  limits = Limits {
    agents: quotas.map(quota => Limit { minimum: quota.least * size, maximum: quota.most * size }),
    van_of,
    capacities: needs.map(
      need => Copies.of((need + rng.below(12 * curves.size / vans + 1)) * size)
    ),
  }

  most = Bounds(limits, PrintRun(needs.sum() * size, 0, size)).room.sum()
  short = min(needs.sum() + rng.below(curves.size), most)
  serves_all = each(false, true)
  for bundles in [needs.sum(), short, rng.between(needs.sum(), most), most] {
    bounds = Bounds(limits, PrintRun(bundles * size, 0, size, serves_all))
    expect allocate(curves, bounds) == without_guess(curves, bounds)
  }
}
