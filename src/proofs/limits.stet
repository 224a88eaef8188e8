// Facts about the totals on the vans.
part of limits

// Every van's `on_van`, which between them have each agent's amount once.
pub spec fn on_each_van(van_of: [Int], amounts: [Int], vans: Int) -> [Int] {
  require amounts.size <= van_of.size, vans >= 0, every van in van_of { 0 <= van < vans }
  claim result.size == vans and result.sum() == amounts.sum()
  claim every van in 0..vans { result[van] == on_van(van_of, amounts, van) }

  last = amounts.last() else return range_list(0, vans).map(_ => 0)
  (before, van) = (on_each_van(van_of, amounts[..amounts.size - 1], vans), van_of[amounts.size - 1])
  before.with_item_at(van, before[van] + last)
}

pub proof fn one_amount_changes(van_of: [Int], amounts: [Int], agent: Int, amount: Int, van: Int) {
  require 0 <= agent < amounts.size
  claim on_van(van_of, amounts.with_item_at(agent, amount), van)
    == on_van(van_of, amounts, van)
      + if van_of.get(agent) == van { amount - amounts[agent] } else { 0 }

  rest = amounts[..amounts.size - 1]
  if agent < rest.size { one_amount_changes(van_of, rest, agent, amount, van) }
}

// If none of a van's agents has less in `b` than in `a`, the van gains at least what any of them
// does.
pub proof fn van_gains(van_of: [Int], a: [Int], b: [Int], van: Int) {
  require a.size == b.size, a.size <= van_of.size
  require every agent in 0..a.size {
    if van_of[agent] == van { a[agent] <= b[agent] }
  }

  claim on_van(van_of, a, van) <= on_van(van_of, b, van)
  claim every agent in 0..a.size {
    if van_of[agent] == van {
      b[agent] - a[agent] <= on_van(van_of, b, van) - on_van(van_of, a, van)
    }
  }

  if a.size > 0 { van_gains(van_of, a[..a.size - 1], b[..b.size - 1], van) }
}

pub proof fn sum_gains(a: [Int], b: [Int]) {
  require a.size == b.size, every at in 0..a.size { a[at] <= b[at] }
  claim a.sum() <= b.sum()

  if a.size > 0 { sum_gains(a[..a.size - 1], b[..b.size - 1]) }
}
