import random
import ./history { Copies, Delivery }
import ./plain { Day }

fn history_of(days: [Day]) -> History {
  var past = History()
  for day in days {
    returned = if day.is_sellout { 0 } else { 1 }
    delivery = Delivery { delivered: day.sold + returned, returned }
    past.add(if day.is_market { :market } else { :ordinary }, delivery)
  }

  past
}

fn fits_of(take histories: List<History>, rounds: Int = max_rounds) -> List<Fit> {
  blank = Fit { ordinary: none, market: none, is_settled: false }
  fit_all(:listed(histories), blank, (_, fitted) => fitted, rounds)
}

fn fit_of(days: [Day]) -> Fit { fits_of([history_of(days)])[0] }

// All but the proof-only source, which has no `==`.
fn Fit.parts(self) -> (Curve?, Curve?, Bool) { (@ordinary, @market, @is_settled) }

fn ordinary_curve(days: [Day]) -> Curve { fit_of(days).ordinary else panic("it has ordinary days") }

fn exact(sales: [Int]) -> List<Day> { sales.map(sold => Day { sold }) }

fn sellouts(count: Size, sold: Int) -> List<Day> {
  List.filled(count, Day { sold, is_sellout: true })
}

// A stand's days, when it gets `supply` copies, and every seventh day is a market.
fn simulated(edit rng: random.Rng, count: Size, mean: F64, supply: Int) -> List<Day> {
  List.filled_by(count, at => {
    is_market = at % 7 == 6
    usual = if is_market { 1.2 * mean } else { mean }
    readers = (usual + (2.0 * usual).sqrt() * rng.normal()).round().to_int_clamped(0, 1_000_000)
    Day { is_market, sold: min(readers, supply), is_sellout: readers >= supply }
  })
}

fn any_stands(seed: u32, count: Size) -> List<List<Day>> {
  var rng = random.new(seed)
  List.filled_by(count, _ => {
    (days, mean, supply) = (rng.below(30), rng.between(1, 200), rng.between(-20, 30))
    simulated(edit rng, days, F64(mean), max(mean + supply, 1))
  })
}

fn is_close(a: Curve?, b: Curve?) -> Bool {
  (some(x), some(y)) = (a, b) else return a is none and b is none
  (x.mean - y.mean).abs() < 1e-6 * y.spread and (x.spread - y.spread).abs() < 1e-6 * y.spread
}

fn expect_plain_answer(days: [Day], fast: Fit) {
  slow = plain.fit_one(days)
  expect fast.is_settled
  expect is_close(fast.ordinary, slow.ordinary) and is_close(fast.market, slow.market)
}

type AnyDay { is_market: Bool, sold: Copies, is_sellout: Bool } where 0 < sold < history.max_copies
type AnyDays = List<AnyDay> where it.size <= 12

fn days_of(days: [AnyDay]) -> List<Day> {
  days.map(day => Day { is_market: day.is_market, sold: day.sold, is_sellout: day.is_sellout })
}

test "the lanes give the plain version's answers" (seed: u32, count: u8) {
  stands = any_stands(seed, count % 40)
  fits = fits_of(stands.map(days => history_of(days)))
  expect fits.size == stands.size
  for at, days in stands { expect_plain_answer(days, fits[at]) }
}

test "the lanes give the plain version's answers for sales of any size" (drawn: AnyDays) {
  expect_plain_answer(days_of(drawn), fit_of(days_of(drawn)))
}

test "a fit doesn't depend on its neighbors" (seed: u32) {
  stands = any_stands(seed, 19)
  fits = fits_of(stands.map(days => history_of(days)))
  for at, days in stands { expect fits[at].parts() == fit_of(days).parts() }
}

test "a fit doesn't depend on who had its lane before" {
  histories = any_stands(1, 1100).map(days => history_of(days))
  for at, fitted in fits_of(histories) {
    if at % 7 == 0 { expect fitted.parts() == fits_of([histories[at]])[0].parts() }
  }
}

test "demand is never put below average sales" (drawn: AnyDays, is_market: Bool) {
  days = days_of(drawn)
  fit = fit_of(days)
  sales = days.filter(day => day.is_market == is_market).map(day => day.sold)
  curve = if is_market { fit.market } else { fit.ordinary }
  expect (curve is none) == sales.is_empty()
  if curve is some(found) { expect found.mean >= F64(sales.sum()) / F64(sales.size) }
}

test "no spread is above a quarter of average sales, or 5 copies" (
  drawn: AnyDays,
  is_market: Bool,
) {
  days = days_of(drawn)
  fit = fit_of(days)
  curve = (if is_market { fit.market } else { fit.ordinary }) else return
  sales = days.filter(day => day.is_market == is_market).map(day => day.sold)
  expect curve.spread <= max(F64(sales.sum()) / F64(4 * sales.size), 5.0)
}

test "with no sellout, demand is the average sale" {
  expect ordinary_curve(exact([40, 44, 48])).mean == 44.0
  expect ordinary_curve(exact([0, 0, 0])).mean == 0.0
  expect ordinary_curve(exact([30, 30, 30])).spread > 1.0
}

test "a fit finds the true demand when most days sell out" {
  var rng = random.new(1)
  days = simulated(edit rng, 2100, 100.0, 90)
  expect days.count(day => day.is_sellout) > 1500
  Fit { ordinary: some(ordinary), market: some(market), .. } =
    fit_of(days) else panic("it has both")
  expect (ordinary.mean - 100.0).abs() < 1.5 and (ordinary.spread - 14.1).abs() < 1.0
  expect (market.mean - 120.0).abs() < 6.0
}

test "selling out of a short delivery doesn't lower the estimate" {
  usual = exact([96, 100, 104, 100])
  expect ordinary_curve(usual + sellouts(3, 10)).mean >= 100.0
}

test "an agent that always sells out gets a finite estimate, above its largest sellout" {
  fit = fit_of(sellouts(each(1, 30, 365), 100) + sellouts(2, 50))
  expect fit.is_settled and fit.ordinary is some(curve) and 125.0 <= curve.mean <= 135.0
}

test "a fit that runs out of rounds says so" {
  histories = [history_of(exact([40]) + sellouts(20, 50)), history_of(exact([40, 42]))]
  expect fits_of(histories, rounds: 5).map(fit => fit.is_settled) == [false, true]
}

test "a held spread gets rounds of its own, and doesn't hide that the first ones ran out" {
  histories = [history_of(exact([5, 5, 5, 5]) + sellouts(20, 50))]
  (cut_short, whole) = (fits_of(histories, rounds: 40)[0], fits_of(histories)[0])
  expect whole.is_settled and not cut_short.is_settled
  expect is_close(cut_short.ordinary, whole.ordinary)
}
