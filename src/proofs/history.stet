// Why a history's figures are all that there is to it.
part of history

proof fn same_sales(a: History, b: History, kind: DayKind) {
  require every figure: Figure { a.figure(kind, figure) == b.figure(kind, figure) }
  claim if kind is :market { a.market == b.market } else { a.ordinary == b.ordinary }

  (x, y) = if kind is :market { (a.market, b.market) } else { (a.ordinary, b.ordinary) }
  prove a.figure(kind, :exact_days) == b.figure(kind, :exact_days)
  prove a.figure(kind, :unsold_days) == b.figure(kind, :unsold_days)
  prove a.figure(kind, :exact_total) == b.figure(kind, :exact_total)
  prove a.figure(kind, :exact_squares) == b.figure(kind, :exact_squares)
  prove every copies: Copies {
    days_sold_out(x.sellouts, copies) == days_sold_out(y.sellouts, copies)
  } by {
    prove a.figure(kind, :sellouts_of(copies)) == b.figure(kind, :sellouts_of(copies))
  }

  same_sellouts(x.sellouts, y.sellouts)
}

proof fn same_sellouts(a: [Sellout], b: [Sellout]) {
  require is_rising(a), is_rising(b), a.all(one => one.days > 0), b.all(one => one.days > 0)
  require every copies: Copies { days_sold_out(a, copies) == days_sold_out(b, copies) }
  decreases a.size
  claim a == b

  if a.last() is some(last) { largest_size(a, last.copies) }

  if b.last() is some(last) { largest_size(a, last.copies) }

  if a.size > 0 and b.size > 0 { same_sellouts(a[..a.size - 1], b[..b.size - 1]) }
}

proof fn largest_size(sellouts: [Sellout], copies: Int) {
  require is_rising(sellouts)
  claim if every one in sellouts { one.copies < copies } { days_sold_out(sellouts, copies) == 0 }
  claim if sellouts.last() is some(last) and last.copies == copies {
    days_sold_out(sellouts, copies) == last.days
  }

  if sellouts.size > 0 { largest_size(sellouts[..sellouts.size - 1], copies) }
}
