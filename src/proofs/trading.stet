// Why trading from a guess ends where nobody outbids anybody.
part of trading

// `offer` and `last_bid`, in terms of `bid`.
spec fn offered_bid(
  curves: [Curve],
  quotas: [Quota],
  run: PrintRun,
  agent: Int,
  held: Int,
) -> Bid? {
  require 0 <= agent < curves.size, agent < quotas.size, 0 <= held <= run.bundles

  if held < quotas[agent].most { bid(curves, run, agent, held) } else { none }
}

spec fn winning_bid(
  curves: [Curve],
  quotas: [Quota],
  run: PrintRun,
  agent: Int,
  held: Int,
) -> Bid? {
  require 0 <= agent < curves.size, agent < quotas.size, 0 <= held <= run.bundles

  if held > quotas[agent].least { bid(curves, run, agent, held - 1) } else { none }
}

// Whether both are bids, and the first beats the second.
spec fn is_above(a: Bid?, b: Bid?) -> Bool {
  a is some(high) and b is some(low) and beats(high, low)
}

// What's true between trades. `next` and `last` are the takers' and the givers' bids. An agent with
// fewer bundles than it was guessed has given some up, and one with more has taken some.
spec fn is_trading(
  curves: [Curve],
  quotas: [Quota],
  run: PrintRun,
  guess: [Int],
  held: [Int],
  next: [Bid?],
  last: [Bid?],
) -> Bool {
  opaque
  is_division(curves, quotas, run, guess)
    and is_division(curves, quotas, run, held)
    and next.size == curves.size
    and last.size == curves.size
    // Each heap knows only of its own side of the trades.
    and (every at in 0..curves.size {
      next[at] == offered_bid(curves, quotas, run, at, max(held[at], guess[at]))
    })
    and (every at in 0..curves.size {
      last[at] == winning_bid(curves, quotas, run, at, min(held[at], guess[at]))
    })
    // No trade would be undone.
    and (every giver in 0..curves.size {
      every at in 0..curves.size {
        if held[giver] < guess[giver] {
          not is_above(bid(curves, run, giver, held[giver]), last[at])
            and not is_above(
              bid(curves, run, giver, held[giver]),
              winning_bid(curves, quotas, run, at, held[at]),
            )
        }
      }
    })
    and every taker in 0..curves.size {
      every at in 0..curves.size {
        if held[taker] > guess[taker] {
          not is_above(next[at], winning_bid(curves, quotas, run, taker, held[taker]))
        }
      }
    }
}

proof fn trading_begins(
  curves: [Curve],
  quotas: [Quota],
  run: PrintRun,
  guess: [Int],
  next: [Bid?],
  last: [Bid?],
) {
  require is_division(curves, quotas, run, guess),
    next.size == curves.size,
    last.size == curves.size
  require every at in 0..curves.size { next[at] == offered_bid(curves, quotas, run, at, guess[at]) }
  require every at in 0..curves.size { last[at] == winning_bid(curves, quotas, run, at, guess[at]) }
  claim is_trading(curves, quotas, run, guess, guess, next, last)
}

proof fn spare_bundle_is_taken(
  curves: [Curve],
  quotas: [Quota],
  run: PrintRun,
  guess: [Int],
  held: [Int],
  next: [Bid?],
  last: [Bid?],
  taker: Int,
) {
  require bids_fall(curves, run), is_trading(curves, quotas, run, guess, held, next, last)
  require held.size == curves.size, guess.size == curves.size, next.size == curves.size
  require every at in 0..curves.size { held[at] >= guess[at] }
  require 0 <= taker < curves.size, 0 <= held[taker] < run.bundles
  require quotas.size == curves.size, held[taker] < quotas[taker].most
  require every other in next { not is_above(other, next[taker]) }
  claim is_trading(
    curves,
    quotas,
    run,
    guess,
    held.with_item_at(taker, held[taker] + 1),
    next.with_item_at(taker, offered_bid(curves, quotas, run, taker, held[taker] + 1)),
    last,
  )
}

proof fn bundle_is_traded(
  curves: [Curve],
  quotas: [Quota],
  run: PrintRun,
  guess: [Int],
  held: [Int],
  next: [Bid?],
  last: [Bid?],
  taker: Int,
  giver: Int,
) {
  require bids_fall(curves, run), is_trading(curves, quotas, run, guess, held, next, last)
  require held.size == curves.size, next.size == curves.size, last.size == curves.size
  require 0 <= taker < curves.size, 0 <= giver < curves.size, 0 < held[giver] <= run.bundles
  require taker == giver or 0 <= held[taker] < run.bundles
  require every other in next { not is_above(other, next[taker]) }
  require every other in last { not is_above(last[giver], other) }
  require is_above(next[taker], last[giver])
  claim taker != giver
  claim is_trading(
    curves,
    quotas,
    run,
    guess,
    held.with_item_at(giver, held[giver] - 1).with_item_at(taker, held[taker] + 1),
    next.with_item_at(taker, offered_bid(curves, quotas, run, taker, held[taker] + 1)),
    last.with_item_at(giver, winning_bid(curves, quotas, run, giver, held[giver] - 1)),
  )

  prove held[giver] <= guess[giver]
}

proof fn trading_ends(
  curves: [Curve],
  quotas: [Quota],
  run: PrintRun,
  guess: [Int],
  held: [Int],
  next: [Bid?],
  last: [Bid?],
) {
  require bids_fall(curves, run), is_trading(curves, quotas, run, guess, held, next, last)
  require every offered in next {
    every won in last { not is_above(offered, won) }
  }

  claim is_settled(curves, quotas, run, held)
}
