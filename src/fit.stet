// Fits each agent's demand by expectation-maximization, with one agent in each vector lane.
//
// The readers who come on a day follow a normal curve. An agent has one mean for ordinary days and
// one for market days. The variance on each is that kind of day's level of sales times a dispersion
// that the two share, so a few market days can borrow their spread from many ordinary ones.
//
// A fit has up to two stages, each of which runs rounds until nothing moves. In the first, both
// means and the dispersion move. But one odd day can make a spread far too wide. So if that stage
// ends with a spread above its limit, there's a refit: the spread is held at the limit, and only
// that kind of day's mean moves.
import masks
import parallel
import ./bell { Vector, lanes }
import ./histories { Histories }
import ./history { History, Sales, Sellout }

// A few equal days would fit a spread of 0, so the dispersion also counts this many imaginary days
// on which it was 1, as it is for readers who come at random.
const prior_days = 4.0

// Sellouts alone would push a mean up forever. They get one imaginary day with returns, on which
// this many times the largest of them was sold.
const sellout_headroom = 1.25

// A spread's limit is a quarter of the average sale, or this many copies if that's more.
const least_limit = 5.0

const tolerance = 1e-7      // A fit has settled when a round moves it by less than this share.
const max_rounds = 100_000  // A year of nearly all sellouts takes a few thousand.

// Demand on one kind of day, in copies.
pub data Curve { mean: F64, spread: F64 }

// A curve is none if the agent has no days of that kind. `source` is the history that was in the
// lane that it came from.
pub data Fit {
  ordinary: Curve?,
  market: Curve?,
  is_settled: Bool,
  source: ProofOnly<History> = proof_only(History {}),
}

// Whether it has a curve for just the kinds of day that its history has.
pub spec fn Fit.is_whole(self) -> Bool {
  (@ordinary is none) == @source.ordinary.is_empty()
    and (@market is none) == @source.market.is_empty()
}

pub spec fn Fit.has_no_wide_spread(self) -> Bool {
  (if @ordinary is some(curve) { is_within_spread_limit(curve.spread, @source.ordinary) })
    and if @market is some(curve) { is_within_spread_limit(curve.spread, @source.market) }
}

// Whether the spread is no more than a quarter of the average sale, or 5 copies if that's more.
pub spec fn is_within_spread_limit(spread: F64, sales: Sales) -> Bool {
  (sold, days) = (sales.total_sold(), sales.total_days())
  0 < days <= Int.max_value()
    and Int.min_value() <= sold <= Int.max_value()
    and not (spread > 5.0 and spread > F64(sold) / F64(days) / 4.0)
}

fn spread_limit(sales: Sales) -> F64 {
  claim sales.is_empty() or is_within_spread_limit(result, sales)

  if sales.days() == 0 { return least_limit }
  max(F64(sales.copies_sold()) / F64(sales.days()) / 4.0, least_limit)
}

const zeros = [0.0; lanes]
const ones = [1.0; lanes]

inline fn has_lane(mask: u16, lane: masks.Lane16) -> Bool { mask & (u16(1) << lane) != 0 }

// One size of sellout for each lane. A lane that has fewer sizes than the others has 0 days.
type SelloutVector { copies: Vector = zeros, days: Vector = zeros }

// The `Sales` of the agents in the lanes, turned so that each number is a vector. `sizes` counts
// each lane's sellouts, and `depth` is the most of those. `at_limit` has a bit for each lane whose
// spread is held at its limit, for a refit.
type SalesVectors {
  exact_days: Vector = zeros,
  exact_mean: Vector = zeros,
  exact_scatter: Vector = zeros,  // the sum of squared distances from exact_mean
  days: Vector = zeros,
  level: Vector = ones,
  limit: Vector = [least_limit; lanes],
  at_limit: u16 = 0,
  sizes: [Size; lanes] = [0; lanes],
  depth: Size = 0,
  sellouts: List<SelloutVector> = [],
}

// Whether the lane has these sellouts and no others, and a round would reach them all.
spec fn has_sellouts(vectors: [SelloutVector], lane: Int, sellouts: [Sellout]) -> Bool {
  require 0 <= lane < lanes

  sellouts.size <= vectors.size and every at, vector in vectors {
    if sellouts.get(at) is some(sellout) {
      vector.copies[lane] == F64(sellout.copies) and vector.days[lane] == F64(sellout.days)
    } else {
      vector.days[lane] == 0.0
    }
  }
}

// Whether the lane has these sales, and nothing of another agent's.
spec fn SalesVectors.has_sales(self, lane: Int, sales: Sales) -> Bool {
  require 0 <= lane < lanes

  @sizes[lane] == sales.sellouts.size
    and @sizes[lane] <= @depth
    and has_sellouts(@sellouts, lane, sales.sellouts)
    and (@days[lane] == 0.0) == sales.is_empty()
    and (sales.is_empty() or is_within_spread_limit(@limit[lane], sales))
    and (sales.exact_days == 0
      or (@exact_days[lane] == F64(sales.exact_days)
        and identical(@exact_mean[lane], F64(sales.exact_total) / F64(sales.exact_days))))
}

// Whether a lane is just as it was.
spec fn SalesVectors.keeps(self, was: SalesVectors, lane: Int) -> Bool {
  require 0 <= lane < lanes

  identical(
    [@exact_days[lane], @exact_mean[lane], @exact_scatter[lane], @days[lane], @level[lane]],
    [
      was.exact_days[lane],
      was.exact_mean[lane],
      was.exact_scatter[lane],
      was.days[lane],
      was.level[lane],
    ],
  )
    and identical(@limit[lane], was.limit[lane])
    and @sizes[lane] == was.sizes[lane]
    and keeps_sellouts(@sellouts, was.sellouts, lane)
}

spec fn keeps_sellouts(vectors: [SelloutVector], was: [SelloutVector], lane: Int) -> Bool {
  require 0 <= lane < lanes

  was.size <= vectors.size and every at, vector in vectors {
    if at < was.size {
      identical(vector.copies[lane], was[at].copies[lane])
        and identical(vector.days[lane], was[at].days[lane])
    } else {
      vector.days[lane] == 0.0
    }
  }
}

// Replaces whatever was in the lane.
fn SalesVectors.load(edit self, lane: Int, sales: Sales) {
  require 0 <= lane < lanes
  proved require every at in @sizes[lane]..@sellouts.size { @sellouts[at].days[lane] == 0.0 }
  claim @has_sales(lane, sales)
  claim every other in 0..lanes {
    other == lane or (@keeps(old self, other) and @sizes[other] <= @depth)
  }

  largest = F64(sales.sellouts.last()?.copies else 0)
  (@exact_days[lane], @exact_mean[lane], @exact_scatter[lane]) = (0.0, 0.0, 0.0)
  if sales.exact_days > 0 {
    days = F64(sales.exact_days)
    total = i128(sales.exact_total)
    @exact_days[lane] = days
    @exact_mean[lane] = F64(sales.exact_total) / days
    @exact_scatter[lane] = F64(sales.exact_squares * sales.exact_days - total * total) / days
  } else if not sales.sellouts.is_empty() {
    @exact_days[lane] = 1.0
    @exact_mean[lane] = sellout_headroom * largest
  }

  @days[lane] = @exact_days[lane] + F64(sales.sellout_days())
  @level[lane] = max(max(@exact_mean[lane], largest), 1.0)
  @limit[lane] = spread_limit(sales)
  @at_limit &= ~(u16(1) << lane)
  @sellouts.grow_to(max(@sellouts.size, sales.sellouts.size), SelloutVector {})
  for at, sellout in sales.sellouts {
    invariant every other in 0..lanes {
      other == lane or keeps_sellouts(@sellouts, old @sellouts, other)
    }

    invariant every done in 0..at {
      @sellouts[done].copies[lane] == F64(sales.sellouts[done].copies)
        and @sellouts[done].days[lane] == F64(sales.sellouts[done].days)
    }

    invariant every later in max(at, @sizes[lane])..@sellouts.size {
      @sellouts[later].days[lane] == 0.0
    }

    @sellouts[at].copies[lane] = F64(sellout.copies)
    @sellouts[at].days[lane] = F64(sellout.days)
  }

  for at in sales.sellouts.size..@sizes[lane] {
    invariant every other in 0..lanes {
      other == lane or keeps_sellouts(@sellouts, old @sellouts, other)
    }

    invariant every done, sellout in sales.sellouts {
      @sellouts[done].copies[lane] == F64(sellout.copies)
        and @sellouts[done].days[lane] == F64(sellout.days)
    }

    invariant every later in sales.sellouts.size..@sellouts.size {
      at <= later < @sizes[lane] or @sellouts[later].days[lane] == 0.0
    }

    @sellouts[at].days[lane] = 0.0
  }

  @sizes[lane] = sales.sellouts.size
  @depth = @sizes.max() else 0
}

// The lane's spread, if it had no limit.
inline fn SalesVectors.free_spread(self, lane: Int, dispersion: F64) -> F64 {
  (dispersion * @level[lane]).sqrt()
}

// Finds how many spreads each sellout is above the mean, and returns the spread.
inline fn SalesVectors.standardize(
  self,
  mean: Vector,
  dispersion: Vector,
  edit z: [Vector],
) -> Vector {
  var spread = zeros, per_spread = zeros
  for k in 0..lanes {
    spread[k] = if has_lane(@at_limit, k) { @limit[k] } else { @free_spread(k, dispersion[k]) }
    per_spread[k] = 1.0 / spread[k]
  }

  for at, sellout in @sellouts[..@depth] {
    for k in 0..lanes { z[at][k] = (sellout.copies[k] - mean[k]) * per_spread[k] }
  }

  spread
}

// The lanes in which this dispersion gives a spread above the limit.
inline fn SalesVectors.too_wide(self, dispersion: Vector) -> u16 {
  masks.bitmask_x16(k => (@days[k] > 0.0) & (@free_spread(k, dispersion[k]) > @limit[k]))
}

// What one round finds for one kind of day: how far the mean moves, and the days' squared distances
// from the new mean in units of `level`.
type Update { shift: Vector, scatter: Vector }

// `readers` has the estimate for each sellout, in spreads above the mean.
inline fn SalesVectors.update(
  self,
  mean: Vector,
  spread: Vector,
  z: [Vector],
  readers: [Vector],
) -> Update {
  var sum = zeros, squares = zeros
  for at, sellout in @sellouts[..@depth] {
    for k in 0..lanes {
      sum[k] = sellout.days[k].mul_add(readers[at][k], sum[k])
      squares[k] = sellout.days[k].mul_add(z[at][k].mul_add(readers[at][k], 1.0), squares[k])
    }
  }

  // Average those with the days that had returns.
  var shift = zeros, scatter = zeros
  for k in 0..lanes {
    gap = @exact_mean[k] - mean[k]
    days = if @days[k] > 0.0 { @days[k] } else { 1.0 }
    shift[k] = (@exact_days[k] * gap + spread[k] * sum[k]) / days
    around_old = @exact_scatter[k] + @exact_days[k] * gap * gap + spread[k] * spread[k] * squares[k]
    scatter[k] = (around_old - days * shift[k] * shift[k]) / @level[k]
  }

  Update { shift, scatter }
}

// The fits that are under way. A lane's answer doesn't depend on its neighbors, or on when it
// began. `busy` has a bit for each lane that has an agent, and `unsettled` for each that has run
// out of rounds in either stage. `z` and `readers` are scratch space, with a vector for each of the
// ordinary `sellouts` and then of the market ones.
type Lanes {
  ordinary: SalesVectors = SalesVectors {},
  market: SalesVectors = SalesVectors {},
  ordinary_mean: Vector = zeros,
  market_mean: Vector = zeros,
  dispersion: Vector = ones,
  rounds_left: Vector = zeros,
  busy: u16 = 0,
  unsettled: u16 = 0,
  z: List<Vector> = [],
  readers: List<Vector> = [],
  sources: ProofOnly<List<History>> = proof_only(range_list(0, lanes).map(_ => History {})),
}
  claim @sources.size == lanes and every lane in 0..lanes {
    @ordinary.has_sales(lane, @sources[lane].ordinary)
      and @market.has_sales(lane, @sources[lane].market)
  }

// The lane's means and its dispersion.
spec fn Lanes.progress(self, lane: Int) -> [F64] {
  require 0 <= lane < lanes

  [@ordinary_mean[lane], @market_mean[lane], @dispersion[lane]]
}

fn Lanes.load(edit self, lane: Int, past: History, rounds: Int) {
  require 0 <= lane < lanes
  claim @sources == (old @sources).with_item_at(lane, past) and @busy == old @busy

  // Its fit starts afresh, and the others go on as they were.
  claim identical(@progress(lane), [@ordinary.exact_mean[lane], @market.exact_mean[lane], 1.0])
  claim every other in 0..lanes {
    other == lane or identical(@progress(other), (old self).progress(other))
  }

  @ordinary.load(lane, past.ordinary)
  @market.load(lane, past.market)
  @ordinary_mean[lane] = @ordinary.exact_mean[lane]
  @market_mean[lane] = @market.exact_mean[lane]
  @dispersion[lane] = 1.0
  @rounds_left[lane] = F64(rounds)
  @unsettled &= ~(u16(1) << lane)
  @sources = proof_only(@sources.with_item_at(lane, past))
}

// How much of the scratch space a round uses. The bell curve is worked out in pairs.
inline fn Lanes.depth(self) -> Int { (@ordinary.depth + @market.depth).round_up(2) }

// The lanes that are past their first stage.
inline fn Lanes.refitting(self) -> u16 { @ordinary.at_limit | @market.at_limit }

// Runs one round in every lane, and returns those whose fits it moved.
inline fn Lanes.run_round(edit self) -> u16 {
  (split, depth) = (@ordinary.depth, @depth())
  ordinary_spread = @ordinary.standardize(@ordinary_mean, @dispersion, edit @z)
  market_spread = @market.standardize(@market_mean, @dispersion, edit @z[split..])
  bell.find_averages_above(@z[..depth], edit @readers[..depth])
  var ordinary = @ordinary.update(@ordinary_mean, ordinary_spread, @z, @readers)
  var market = @market.update(@market_mean, market_spread, @z[split..], @readers[split..])
  var dispersion = zeros
  for k in 0..lanes {
    days = @ordinary.days[k] + @market.days[k]
    dispersion[k] = (ordinary.scatter[k] + market.scatter[k] + prior_days) / (days + prior_days)
  }

  // A refit only moves the mean of a kind of day whose spread is at its limit.
  refitting = @refitting()
  for k in 0..lanes {
    if has_lane(refitting, k) { dispersion[k] = @dispersion[k] }
    if has_lane(refitting & ~@ordinary.at_limit, k) { ordinary.shift[k] = 0.0 }
    if has_lane(refitting & ~@market.at_limit, k) { market.shift[k] = 0.0 }
  }

  moved = masks.bitmask_x16(k => {
    (ordinary.shift[k].abs() > tolerance * ordinary_spread[k])
      | (market.shift[k].abs() > tolerance * market_spread[k])
      | ((dispersion[k] - @dispersion[k]).abs() > tolerance * @dispersion[k])
  })

  for k in 0..lanes {
    @ordinary_mean[k] += ordinary.shift[k]
    @market_mean[k] += market.shift[k]
    @dispersion[k] = dispersion[k]
    @rounds_left[k] -= 1.0
  }

  moved
}

// Runs rounds until some busy lanes have settled or run out of rounds, and returns those lanes.
inline fn Lanes.finish_a_stage(edit self) -> u16 {
  loop {
    moved = @run_round()
    out_of_rounds = masks.bitmask_x16(k => @rounds_left[k] <= 0.0)
    finished = @busy & (~moved | out_of_rounds)
    if finished != 0 {
      @unsettled |= finished & moved
      return finished
    }
  }
}

// Of these lanes, which have just finished their first stage, returns those that have a spread
// above its limit. They begin a refit, with rounds of its own.
inline fn Lanes.begin_refits(edit self, fitted: u16, rounds: Int) -> u16 {
  @ordinary.at_limit |= fitted & @ordinary.too_wide(@dispersion)
  @market.at_limit |= fitted & @market.too_wide(@dispersion)
  begun = fitted & @refitting()
  for k in 0..lanes {
    if has_lane(begun, k) { @rounds_left[k] = F64(rounds) }
  }

  begun
}

// Runs until some busy lanes are done, and returns those. A lane is done after its refit, or after
// its first stage if it needs none.
simd fn Lanes.run(edit self, rounds: Int) -> u16 {
  claim @sources == old @sources and @busy == old @busy

  @z.grow_to(@depth(), zeros)
  @readers.grow_to(@depth(), zeros)
  loop {
    finished = @finish_a_stage()
    (fitted, refitted) = (finished & ~@refitting(), finished & @refitting())
    done = refitted | (fitted & ~@begin_refits(fitted, rounds))
    if done != 0 { return done }
  }
}

fn SalesVectors.curve(self, lane: Int, mean: F64, dispersion: F64) -> Curve? {
  if @days[lane] == 0.0 { return none }
  Curve { mean, spread: min(@free_spread(lane, dispersion), @limit[lane]) }
}

fn Lanes.fit(self, lane: Int) -> Fit {
  require 0 <= lane < lanes
  claim result.source == @sources[lane] and result.is_whole() and result.has_no_wide_spread()
  claim if result.ordinary is some(curve) { identical(curve.mean, @ordinary_mean[lane]) }
  claim if result.market is some(curve) { identical(curve.mean, @market_mean[lane]) }

  Fit {
    ordinary: @ordinary.curve(lane, @ordinary_mean[lane], @dispersion[lane]),
    market: @market.curve(lane, @market_mean[lane], @dispersion[lane]),
    is_settled: not has_lane(@unsettled, lane),
    source: proof_only(@sources[lane]),
  }
}

// A claim can say that a call of this returns, but not that a call of a parameter does.
inline fn summarize<T: Plain>(
  past: History,
  fitted: Fit,
  summary: pure fn(History, Fit) -> T,
) -> T {
  summary(past, fitted)
}

// Whether the item is what `summary` makes of the agent's own history, and a fit of that history.
pub spec fn is_own<T: Plain>(
  item: T,
  histories: Histories,
  agent: Int,
  summary: pure fn(History, Fit) -> T,
) -> Bool {
  opaque

  any fitted: Fit {
    histories.has(agent, fitted.source)
      and fitted.is_whole()
      and fitted.has_no_wide_spread()
      and summarize(fitted.source, fitted, summary) returns _
      and identical(item, summarize(fitted.source, fitted, summary))
  }
}

// Whether the agent at this place in the queue is in a lane. `occupants` has each lane's place.
spec fn is_in_a_lane(busy: u16, occupants: [Int; lanes], at: Int) -> Bool {
  any lane in 0..lanes { has_bit(busy, lane) and occupants[lane] == at }
}

// Fits the agents at these positions. As soon as one is done, the next takes its lane.
fn fit_queue<T: Plain>(
  histories: Histories,
  queue: [u32],
  rounds: Int,
  edit results: [T],
  summary: pure fn(History, Fit) -> T,
) {
  require results.size == queue.size
  claim every at, agent in queue { is_own(results[at], histories, agent, summary) }

  var state = Lanes {}, pasts = List.filled(lanes, History()), occupants = [0; lanes]
  var waiting = 0, free = u16.max_value()
  loop {
    invariant 0 <= waiting <= queue.size and pasts.size == lanes
    invariant every lane in 0..lanes {
      has_bit(state.busy, lane) or has_bit(free, lane) or waiting == queue.size
    }

    invariant every lane in 0..lanes {
      if has_bit(state.busy, lane) {
        0 <= occupants[lane] < waiting
          and state.sources[lane] == pasts[lane]
          and histories.has(queue[occupants[lane]], pasts[lane])
      }
    }

    invariant every at in 0..waiting {
      is_in_a_lane(state.busy, occupants, at) or is_own(results[at], histories, queue[at], summary)
    }

    if free == 0 {
      if state.busy == 0 { return }
      free = state.run(rounds)
      continue
    }

    lane = free.trailing_zeros()
    bit = u16(1) << lane
    free ^= bit
    if state.busy & bit != 0 {
      fitted = state.fit(lane)
      results[occupants[lane]] = summarize(pasts[lane], fitted, summary)
    }

    if waiting < queue.size {
      histories.load(queue[waiting], edit pasts[lane])
      state.busy |= bit
      occupants[lane] = waiting
      waiting += 1
    } else {
      pasts[lane].clear()
      state.busy &= ~bit
    }

    state.load(lane, pasts[lane], rounds)
  }
}

// Moves the item at each position to the one that `places` gives for it.
fn move_to_places<T: Plain>(edit items: [T], take places: List<u32>) {
  require places.size == items.size
  claim every at in 0..items.size { came_from(items[at], at, old items, old places) }

  for at in 0..places.size {
    invariant places.size == items.size and every done in 0..at { places[done] == done }
    invariant every k in 0..items.size { came_from(items[k], places[k], old items, old places) }

    while places[at] != at {
      place = places[at]
      items.swap(at, place)
      places.swap(at, place)
    }
  }
}

spec fn came_from<T: Plain>(item: T, place: Int, items: [T], places: [u32]) -> Bool {
  any from in 0..min(items.size, places.size) {
    places[from] == place and identical(items[from], item)
  }
}

// Fits each agent, and returns what `summary` makes of that, in the agents' order.
pub fn fit_all<T: Plain>(
  histories: Histories,
  blank: T,
  summary: pure fn(History, Fit) -> T,
  rounds: Int = max_rounds,
) -> List<T> {
  require rounds > 0
  claim result.size == histories.count()
  claim every agent, item in result { is_own(item, histories, agent, summary) }

  // A round costs as much as its lane with the most sizes of sellout, so like agents go together.
  sizes = parallel.filled_by(histories.count(), agent => u32(histories.sellout_sizes(agent)))
  var order = List.filled_by(sizes.size, agent => u32(agent))
  order.sort_by_int(agent => -Int(sizes[agent]))

  // Lanes are idle at the end of a queue, but there have to be enough queues for the cores.
  length = (order.size / 8).clamp(lanes, 512)
  var results = List.filled(order.size, blank)
  results.parallel_chunks(length, (first, edit part) => {
    invariant every at in 0..min(first, order.size) {
      is_own(results[at], histories, order[at], summary)
    }

    fit_queue(histories, order[first..][..part.size], rounds, edit part, summary)
  })

  move_to_places(edit results, order)
  results
}
