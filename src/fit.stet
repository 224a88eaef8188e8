// Fits each agent's demand by expectation-maximization, with one agent in each vector lane.
//
// The readers who come on a day follow a normal curve. An agent has one mean for ordinary days and
// one for market days. The variance on each is that kind of day's level of sales times a dispersion
// that the two share, so a few market days can borrow their spread from many ordinary ones.
import parallel
import ./bell { Row, lanes }
import ./history { History, Sales }

// A few equal days would fit a spread of 0, so the dispersion also counts this many imaginary days
// on which it was 1, as it is for readers who come at random.
const prior_days = 4.0

// Sellouts alone would push a mean up forever. They get one imaginary day with returns, on which
// this many times the largest of them was sold.
const sellout_headroom = 1.25

const tolerance = 1e-7      // A fit has settled when a round moves it by less than this share.
const max_rounds = 100_000  // A year of nearly all sellouts takes a few thousand.

// Demand on one kind of day, in copies.
pub data Curve { mean: F64, spread: F64 }

// A curve is none if the agent has no days of that kind.
pub data Fit { ordinary: Curve?, market: Curve?, is_settled: Bool }

const zeros = [0.0; lanes]
const ones = [1.0; lanes]

// One size of sellout for each lane. A lane that has fewer sizes than the others has 0 days.
type SelloutRow { copies: Row = zeros, days: Row = zeros }

// The `Sales` of a group of agents, turned so that each number is a row.
type SalesRows {
  exact_days: Row = zeros,
  exact_mean: Row = zeros,
  exact_scatter: Row = zeros,  // the sum of squared distances from exact_mean
  days: Row = zeros,
  level: Row = ones,
  sellouts: List<SelloutRow> = [],
}

fn SalesRows.load(edit self, lane: Int, sales: Sales) {
  largest = F64(sales.sellouts.last()?.copies else 0)
  if sales.exact_days > 0 {
    days = F64(sales.exact_days)
    total = i128(sales.exact_total)
    @exact_days[lane] = days
    @exact_mean[lane] = F64(sales.exact_total) / days
    @exact_scatter[lane] = F64(sales.exact_squares * sales.exact_days - total * total) / days
  } else if not sales.sellouts.is_empty() {
    @exact_days[lane] = 1.0
    @exact_mean[lane] = sellout_headroom * largest
  }

  @days[lane] = @exact_days[lane] + F64(sales.sellout_days())
  @level[lane] = max(max(@exact_mean[lane], largest), 1.0)
  @sellouts.grow_to(max(@sellouts.size, sales.sellouts.size), SelloutRow {})
  for at, sellout in sales.sellouts {
    @sellouts[at].copies[lane] = F64(sellout.copies)
    @sellouts[at].days[lane] = F64(sellout.days)
  }
}

// What one round finds for one kind of day: how far the mean moves, the days' squared distances
// from the new mean in units of `level`, and the spread that it assumed.
type Update { shift: Row, scatter: Row, spread: Row }

inline fn SalesRows.update(self, mean: Row, dispersion: Row) -> Update {
  var spread = zeros, per_spread = zeros
  for k in 0..lanes {
    spread[k] = (dispersion[k] * @level[k]).sqrt()
    per_spread[k] = 1.0 / spread[k]
  }

  // Estimate the readers on each sellout, and their square, in spreads above the mean.
  var sum = zeros, squares = zeros
  for sellout in @sellouts {
    var z = zeros
    for k in 0..lanes { z[k] = (sellout.copies[k] - mean[k]) * per_spread[k] }
    readers = bell.averages_above(z)
    for k in 0..lanes {
      sum[k] = sellout.days[k].mul_add(readers[k], sum[k])
      squares[k] = sellout.days[k].mul_add(z[k].mul_add(readers[k], 1.0), squares[k])
    }
  }

  // Average those with the days that had returns.
  var shift = zeros, scatter = zeros
  for k in 0..lanes {
    gap = @exact_mean[k] - mean[k]
    days = if @days[k] > 0.0 { @days[k] } else { 1.0 }
    shift[k] = (@exact_days[k] * gap + spread[k] * sum[k]) / days
    around_old = @exact_scatter[k] + @exact_days[k] * gap * gap + spread[k] * spread[k] * squares[k]
    scatter[k] = (around_old - days * shift[k] * shift[k]) / @level[k]
  }

  Update { shift, scatter, spread }
}

type FitRows { ordinary_mean: Row, market_mean: Row, dispersion: Row, is_moving: [u64; lanes] }

// A lane stops changing once it has settled, so its answer doesn't depend on its neighbors.
simd fn settle(ordinary: SalesRows, market: SalesRows, rounds: Int) -> FitRows {
  var ordinary_mean = ordinary.exact_mean, market_mean = market.exact_mean
  var dispersion = ones, is_moving = [u64(1); lanes]
  for _ in 0..rounds {
    a = ordinary.update(ordinary_mean, dispersion)
    b = market.update(market_mean, dispersion)
    var any_moving: u64 = 0
    for k in 0..lanes {
      days = ordinary.days[k] + market.days[k]
      next = (a.scatter[k] + b.scatter[k] + prior_days) / (days + prior_days)
      has_moved = (a.shift[k].abs() > tolerance * a.spread[k])
        | (b.shift[k].abs() > tolerance * b.spread[k])
        | ((next - dispersion[k]).abs() > tolerance * dispersion[k])

      is_live = is_moving[k] != 0
      ordinary_mean[k] += if is_live { a.shift[k] } else { 0.0 }
      market_mean[k] += if is_live { b.shift[k] } else { 0.0 }
      dispersion[k] = if is_live { next } else { dispersion[k] }
      is_moving[k] = if has_moved { is_moving[k] } else { 0 }
      any_moving |= is_moving[k]
    }

    if any_moving == 0 { break }
  }

  FitRows { ordinary_mean, market_mean, dispersion, is_moving }
}

fn SalesRows.curve(self, lane: Int, mean: F64, dispersion: F64) -> Curve? {
  if @days[lane] == 0.0 { return none }
  Curve { mean, spread: (dispersion * @level[lane]).sqrt() }
}

// Fits the agents at these positions, of which there are at most `lanes`.
fn fit_group(histories: [History], group: [Int], rounds: Int) -> List<Fit> {
  var ordinary = SalesRows {}, market = SalesRows {}
  for lane, agent in group {
    ordinary.load(lane, histories[agent].ordinary)
    market.load(lane, histories[agent].market)
  }

  rows = settle(ordinary, market, rounds)
  List.filled_by(group.size, lane => Fit {
    ordinary: ordinary.curve(lane, rows.ordinary_mean[lane], rows.dispersion[lane]),
    market: market.curve(lane, rows.market_mean[lane], rows.dispersion[lane]),
    is_settled: rows.is_moving[lane] == 0,
  })
}

// The rounds that a fit takes grow with its days for each day that had returns.
fn slowness(sales: Sales) -> Int { 16 * sales.days() / max(sales.exact_days, 1) }

// Returns a fit for each history, in the same order.
pub fn fit_all(histories: [History], rounds: Int = max_rounds) -> List<Fit> {
  // A group runs until its last lane has settled, so slow agents are put together.
  var order = List.filled_by(histories.size, agent => agent)
  order.sort_by_int(agent => {
    -max(slowness(histories[agent].ordinary), slowness(histories[agent].market))
  })

  groups = parallel.filled_by(order.size.ceil_div(lanes), group => {
    fit_group(histories, order[group * lanes..].first_items(lanes), rounds)
  })

  var fits = List.filled(histories.size, Fit { ordinary: none, market: none, is_settled: true })
  for at, agent in order { fits[agent] = groups[at / lanes][at % lanes] }
  fits
}
