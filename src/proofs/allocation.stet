// Why trading from a guess ends where handing out the bundles singly does.
part of allocation

// What's true between trades. `next` and `last` are the takers' and the givers' bids. An agent with
// fewer bundles than it was guessed has given some up, and one with more has taken some.
spec fn is_trading(
  curves: [Curve],
  run: PrintRun,
  guess: [Int],
  held: [Int],
  next: [Bid],
  last: [Bid],
) -> Bool {
  opaque
  is_division(curves, run, guess)
    and is_division(curves, run, held)
    and next.size == curves.size
    and last.size == curves.size
    // Each heap knows only of its own side of the trades.
    and (every at in 0..curves.size { next[at] == bid(curves, run, at, max(held[at], guess[at])) })
    and (every at in 0..curves.size {
      last[at] == winning_bid(curves, run, at, min(held[at], guess[at]))
    })
    // No trade would be undone.
    and (every giver in 0..curves.size {
      every at in 0..curves.size {
        if held[giver] < guess[giver] {
          not beats(bid(curves, run, giver, held[giver]), last[at])
            and not beats(
              bid(curves, run, giver, held[giver]),
              winning_bid(curves, run, at, held[at]),
            )
        }
      }
    })
    and every taker in 0..curves.size {
      every at in 0..curves.size {
        if held[taker] > guess[taker] {
          not beats(next[at], winning_bid(curves, run, taker, held[taker]))
        }
      }
    }
}

proof fn trading_begins(curves: [Curve], run: PrintRun, guess: [Int], next: [Bid], last: [Bid]) {
  require is_division(curves, run, guess), next.size == curves.size, last.size == curves.size
  require every at in 0..curves.size { next[at] == bid(curves, run, at, guess[at]) }
  require every at in 0..curves.size { last[at] == winning_bid(curves, run, at, guess[at]) }
  claim is_trading(curves, run, guess, guess, next, last)
}

proof fn spare_bundle_is_taken(
  curves: [Curve],
  run: PrintRun,
  guess: [Int],
  held: [Int],
  next: [Bid],
  last: [Bid],
  taker: Int,
) {
  require bids_fall(curves, run), is_trading(curves, run, guess, held, next, last)
  require held.size == curves.size, guess.size == curves.size, next.size == curves.size
  require every at in 0..curves.size { held[at] >= guess[at] }
  require 0 <= taker < curves.size, 0 <= held[taker] < run.bundles
  require every other in next { not beats(other, next[taker]) }
  claim is_trading(
    curves,
    run,
    guess,
    held.with_item_at(taker, held[taker] + 1),
    next.with_item_at(taker, bid(curves, run, taker, held[taker] + 1)),
    last,
  )
}

proof fn bundle_is_traded(
  curves: [Curve],
  run: PrintRun,
  guess: [Int],
  held: [Int],
  next: [Bid],
  last: [Bid],
  taker: Int,
  giver: Int,
) {
  require bids_fall(curves, run), is_trading(curves, run, guess, held, next, last)
  require held.size == curves.size, next.size == curves.size, last.size == curves.size
  require 0 <= taker < curves.size, 0 <= giver < curves.size, 0 < held[giver] <= run.bundles
  require taker == giver or 0 <= held[taker] < run.bundles
  require every other in next { not beats(other, next[taker]) }
  require every other in last { not beats(last[giver], other) }
  require beats(next[taker], last[giver])
  claim taker != giver
  claim is_trading(
    curves,
    run,
    guess,
    held.with_item_at(giver, held[giver] - 1).with_item_at(taker, held[taker] + 1),
    next.with_item_at(taker, bid(curves, run, taker, held[taker] + 1)),
    last.with_item_at(giver, winning_bid(curves, run, giver, held[giver] - 1)),
  )

  unfold is_trading
  prove held[taker] >= guess[taker]
  prove held[giver] <= guess[giver]
}

// If two divisions of the run differ, each has a bundle that the other lacks, and one of those two
// outbids the other.
proof fn only_one_is_settled(curves: [Curve], run: PrintRun, a: [Int], b: [Int]) {
  require bids_fall(curves, run), is_settled(curves, run, a), is_settled(curves, run, b)
  require a.sum() == b.sum()
  claim a == b

  prove every i in 0..a.size {
    every j in 0..a.size { not (a[i] > b[i] and a[j] < b[j]) }
  }
}

proof fn sells_no_better(
  curves: [Curve],
  run: PrintRun,
  held: [Int],
  giver: Int,
  bundle: Int,
  taker: Int,
) {
  require bids_fall(curves, run), is_settled(curves, run, held)
  require 0 <= giver < held.size, 0 <= taker < held.size, 0 <= bundle < held[giver]
  claim sales_of_bundle(curves[taker], held[taker], run.bundle_size)
    <= sales_of_bundle(curves[giver], bundle, run.bundle_size)

  prove not beats(
    bid(curves, run, taker, held[taker]),
    winning_bid(curves, run, giver, held[giver]),
  )
  prove not beats(bid(curves, run, giver, held[giver] - 1), bid(curves, run, giver, bundle))
}
