test "what a day says about its readers" {
  expect Delivery { delivered: 50, returned: 8 }.readers() == :exactly(42)
  expect Delivery { delivered: 50, returned: 50 }.readers() == :exactly(0)
  expect Delivery { delivered: 50, returned: 0 }.readers() == :at_least(50)
  expect Delivery { delivered: 50, returned: none }.readers() == :unknown
  expect Delivery { delivered: 0, returned: 0 }.readers() == :unknown
  expect Delivery { delivered: 50, returned: each(0, 50), has_arrived: false }.readers() == :unknown
}

test "days are added up by kind, and sellouts by size" {
  var history = History()
  for (delivered, returned) in [(75, 0), (50, 10), (50, 0), (75, 0), (50, 20)] {
    history.add(:ordinary, Delivery { delivered, returned })
  }

  history.add(:market, Delivery { delivered: 100, returned: 1 })
  expect history.ordinary == Sales {
    exact_days: 2,
    exact_total: 70,
    exact_squares: 2500,
    sellouts: [Sellout { copies: 50, days: 1 }, Sellout { copies: 75, days: 2 }],
  }

  expect history.market == Sales { exact_days: 1, exact_total: 99, exact_squares: 9801 }
  expect history.ordinary.days() == 5
}

test "a day on which every copy came back is also counted by itself" {
  var history = History()
  for returned in [50, 49, 0, 50] { history.add(:ordinary, Delivery { delivered: 50, returned }) }
  history.add(:ordinary, Delivery { delivered: 50, returned: 50, has_arrived: false })
  expect history.ordinary.exact_days == 3 and history.ordinary.unsold_days == 2
  expect history.market.unsold_days == 0
}

test "the order of the days doesn't matter" (days: List<(DayKind, Delivery)>) {
  var forward = History(), backward = History()
  for (kind, delivery) in days { forward.add(kind, delivery) }
  for (kind, delivery) in reverse days { backward.add(kind, delivery) }
  expect forward == backward
}
