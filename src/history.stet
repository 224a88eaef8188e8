// What an agent's past days say about its readers, reduced to the few numbers that a fit needs.
part proofs/history

pub const max_copies = 1_000_000_000  // Far above any print run. It keeps sums exact in an F64.

pub type Copies = Int where 0 <= it <= max_copies
pub type DayKind = ordinary | market

// One agent's day, as the books have it. `returned` is none until the returns have been counted.
pub data Delivery { delivered: Copies, returned: Copies?, has_arrived: Bool = true }
  where (returned else 0) <= delivered

// What a day says about the number of readers who came.
pub type Readers = exactly(Copies) | at_least(Copies) | unknown

pub fn Delivery.readers(self) -> Readers {
  claim (result is :unknown) == (not @has_arrived or @delivered == 0 or @returned is none)
  claim if result is :at_least(sold) { @returned == 0 and sold == @delivered }
  claim if result is :exactly(sold) { sold < @delivered and @returned == @delivered - sold }

  if not @has_arrived or @delivered == 0 { return :unknown }
  returned = @returned else return :unknown
  if returned == 0 { :at_least(@delivered) } else { :exactly(@delivered - returned) }
}

// One of the numbers that a history keeps for a kind of day. Together they're all that it keeps, so
// a claim about every figure says just what a reader did.
pub type Figure = exact_days | unsold_days | exact_total | exact_squares | sellouts_of(Copies)

// What one day adds. A day that says nothing adds nothing, and a sellout only adds to its own size.
pub spec fn Figure.of_day(self, readers: Readers) -> Int {
  match self {
    :exact_days => if readers is :exactly(_) { 1 } else { 0 }
    :unsold_days => if readers is :exactly(0) { 1 } else { 0 }
    :exact_total => if readers is :exactly(sold) { sold } else { 0 }
    :exact_squares => if readers is :exactly(sold) { sold * sold } else { 0 }
    :sellouts_of(copies) => if readers is :at_least(sold) and sold == copies { 1 } else { 0 }
  }
}

// The days on which an agent sold out of this many copies.
pub data Sellout { copies: Copies, days: Int }

// An agent's days of one kind. Papers come in bundles, so even a year of sellouts has only a few
// different sizes, and a round of the fit costs one step for each size and not for each day.
pub type Sales {
  pub readonly exact_days: Size = 0,
  pub readonly unsold_days: Size = 0,  // the exact days on which every copy came back
  pub readonly exact_total: Int = 0,
  pub readonly exact_squares: i128 = 0,
  pub readonly sellouts: List<Sellout> = [],
}
  // Each size that has sold out is there once, smallest first, so the order of days can't matter.
  claim every sellout in @sellouts { sellout.days > 0 }
  claim is_rising(@sellouts)

spec fn is_rising(sellouts: [Sellout]) -> Bool {
  every j in 0..sellouts.size {
    every i in 0..j { sellouts[i].copies < sellouts[j].copies }
  }
}

spec fn days_sold_out(sellouts: [Sellout], copies: Int) -> Int {
  sellouts.sum(sellout => if sellout.copies == copies { sellout.days } else { 0 })
}

pub spec fn Sales.figure(self, figure: Figure) -> Int {
  match figure {
    :exact_days => @exact_days
    :unsold_days => @unsold_days
    :exact_total => @exact_total
    :exact_squares => @exact_squares
    :sellouts_of(copies) => days_sold_out(@sellouts, copies)
  }
}

pub spec fn Sales.is_empty(self) -> Bool { @exact_days == 0 and @sellouts.is_empty() }

pub fn Sales.sellout_days(self) -> Int {
  claim result >= @sellouts.size and (result == 0) == @sellouts.is_empty()

  @sellouts.sum(sellout => sellout.days)
}

pub fn Sales.days(self) -> Int { @exact_days + @sellout_days() }

// A sellout counts as its copies.
pub fn Sales.copies_sold(self) -> Int {
  @exact_total + @sellouts.sum(sellout => sellout.copies * sellout.days)
}

// `days` and `copies_sold`, for claims. They're written out again so that one slip can't change
// both the code and what's claimed of it.
pub spec fn Sales.total_days(self) -> Int { @exact_days + @sellouts.sum(sellout => sellout.days) }

pub spec fn Sales.total_sold(self) -> Int {
  @exact_total + @sellouts.sum(sellout => sellout.copies * sellout.days)
}

pub inline fn Sales.add_sellouts(edit self, copies: Copies, days: Int) {
  require days > 0
  claim every figure: Figure {
    @figure(figure)
      == (old self).figure(figure) + if figure == :sellouts_of(copies) { days } else { 0 }
  }

  if @sellouts.last() is some(largest) and largest.copies < copies {
    return @sellouts.push(Sellout { copies, days })
  }

  at = @sellouts.partition_point(sellout => sellout.copies < copies)
  if at < @sellouts.size and @sellouts[at].copies == copies {
    @sellouts[at].days += days
  } else {
    @sellouts.insert(at, Sellout { copies, days })
  }
}

// Adds days that were counted elsewhere.
pub fn Sales.add_exact_days(edit self, days: Size, unsold: Size, total: Int, squares: Int) {
  @exact_days += days
  @unsold_days += unsold
  @exact_total += total
  @exact_squares += squares
}

pub inline fn Sales.add(edit self, readers: Readers) {
  claim every figure: Figure {
    @figure(figure) == (old self).figure(figure) + figure.of_day(readers)
  }

  match readers {
    :exactly(sold) => @add_exact_days(1, Int(sold == 0), sold, sold * sold)
    :at_least(sold) => @add_sellouts(sold, 1)
    :unknown => {}
  }
}

// A stand that averages fewer copies than this may well sell none on a day when it's open.
const busy_average = 20

// The days on which every copy came back are shut days, if there are fewer of them than of the
// other days, and those average at least 20 copies.
spec fn Sales.shut_days(self) -> Int {
  others = @total_days() - @unsold_days
  if @unsold_days < others and @total_sold() >= 20 * others { @unsold_days } else { 0 }
}

// Whether these are all of the days in the books but the shut ones.
spec fn Sales.is_counted_from(self, booked: Sales) -> Bool {
  @exact_days == booked.exact_days - booked.shut_days()
    and @unsold_days == booked.unsold_days - booked.shut_days()
    and @exact_total == booked.exact_total
    and @exact_squares == booked.exact_squares
    and @sellouts == booked.sellouts
}

fn Sales.leave_out_shut_days(edit self) {
  claim @is_counted_from(old self)

  others = @days() - @unsold_days
  if @unsold_days < others and @copies_sold() >= busy_average * others {
    @exact_days -= @unsold_days
    @unsold_days = 0
  }
}

fn Sales.clear(edit self) {
  (@exact_days, @unsold_days, @exact_total, @exact_squares) = (0, 0, 0, 0)
  @sellouts.clear()
}

pub data History { ordinary: Sales = Sales {}, market: Sales = Sales {} }

pub fn History.new() -> History { History {} }

pub fn History.on(self, kind: DayKind) -> edit Sales {
  if kind is :market { @market } else { @ordinary }
}

pub spec fn History.figure(self, kind: DayKind, figure: Figure) -> Int {
  if kind is :market { @market.figure(figure) } else { @ordinary.figure(figure) }
}

// Two histories that have the same figures are the same.
pub proof fn figures_are_all(a: History, b: History) {
  require every kind: DayKind {
    every figure: Figure { a.figure(kind, figure) == b.figure(kind, figure) }
  }

  claim a == b

  same_sales(a, b, :ordinary)
  same_sales(a, b, :market)
}

pub spec fn History.is_counted_from(self, booked: History) -> Bool {
  @ordinary.is_counted_from(booked.ordinary) and @market.is_counted_from(booked.market)
}

// A shut day is only known by the other days, so this comes once they've all been added.
pub fn History.leave_out_shut_days(edit self) {
  claim @is_counted_from(old self)

  @ordinary.leave_out_shut_days()
  @market.leave_out_shut_days()
}

// One more day in the books leaves the counted days just as they were, if it's a shut day.
pub proof fn shut_day_changes_nothing(booked: Sales, more: Sales, counted: Sales) {
  require more.shut_days() > 0, more.sellouts == booked.sellouts
  require every figure: Figure {
    more.figure(figure) == booked.figure(figure) + figure.of_day(:exactly(0))
  }

  claim counted.is_counted_from(more) == counted.is_counted_from(booked)

  prove more.figure(:exact_days) == booked.figure(:exact_days) + 1
  prove more.figure(:unsold_days) == booked.figure(:unsold_days) + 1
  prove more.figure(:exact_total) == booked.figure(:exact_total)
  prove more.figure(:exact_squares) == booked.figure(:exact_squares)
}

pub fn History.sellout_sizes(self) -> Int { @ordinary.sellouts.size + @market.sellouts.size }

// Keeps the lists' memory.
pub fn History.clear(edit self) {
  claim self == History {}

  @ordinary.clear()
  @market.clear()
}

pub fn History.add(edit self, kind: DayKind, delivery: Delivery) {
  // A day when the van never arrived leaves no trace.
  claim if not delivery.has_arrived or delivery.delivered == 0 { identical(self, old self) }

  // A sellout is never taken for a day on which just that many readers came.
  claim if delivery.returned == 0 {
    @ordinary.exact_days == old @ordinary.exact_days
      and @market.exact_days == old @market.exact_days
  }

  // It's kept as a lower bound, of the size that was delivered.
  claim if delivery.has_arrived and delivery.delivered > 0 and delivery.returned == 0 {
    @on(kind).sellouts.any(sellout => sellout.copies == delivery.delivered)
      and @on(kind).sellouts.sum(sellout => sellout.days)
        == (old self).on(kind).sellouts.sum(sellout => sellout.days) + 1
  }

  claim every counted: DayKind {
    every figure: Figure {
      @figure(counted, figure)
        == (old self).figure(counted, figure)
          + if counted == kind { figure.of_day(delivery.readers()) } else { 0 }
    }
  }

  edit sales = if kind is :market { @market } else { @ordinary }
  sales.add(delivery.readers())
}
