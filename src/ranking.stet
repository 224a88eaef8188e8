// Keeps the agents' bids in order, as they change.
import ./bids { Bid, beats }

pub type Order = best_first | worst_first

pub fn Order.puts_before(self, a: Bid, b: Bid) -> Bool {
  if self is :best_first { beats(a, b) } else { beats(b, a) }
}

// One bid from each agent. `bids` lists them by agent.
pub type Ranking {
  pub readonly order: Order,
  pub readonly bids: ProofOnly<List<Bid>>,
  heap: Heap<Bid>,
}
  claim every agent, bid in @bids { bid.agent == agent }
  claim is_permutation(@heap.items(), @bids)
  claim is_heap(@heap.items(), (a, b) => @order.puts_before(a, b))

pub fn Ranking.new(take bids: List<Bid>, order: Order) -> Ranking {
  proved require every agent, bid in bids { bid.agent == agent }
  claim result.order == order and result.bids == old bids

  Ranking { order, bids: proof_only(bids), heap: Heap.of(bids, (a, b) => order.puts_before(a, b)) }
}

pub fn Ranking.first(self) -> Bid {
  claim result == @heap.items()[0]
  claim 0 <= result.agent < @bids.size and result == @bids[result.agent]
  claim every bid in @bids { not @order.puts_before(bid, result) }

  @heap.peek() else panic("every agent always has a bid")
}

// The agent that's first changes its bid.
pub fn Ranking.replace_first(edit self, bid: Bid) {
  proved require @heap.items().first()?.agent == bid.agent
  claim @order == old @order and @bids == (old @bids).with_item_at(bid.agent, bid)

  order = @order
  @heap.replace_first(bid, (a, b) => order.puts_before(a, b))
  @bids = proof_only(@bids.with_item_at(bid.agent, bid))
}
