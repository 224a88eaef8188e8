// Keeps the agents' bids in order, as they change.
import ./bids { Bid, beats }

pub type Order = best_first | worst_first

pub fn Order.puts_before(self, a: Bid, b: Bid) -> Bool {
  if self is :best_first { beats(a, b) } else { beats(b, a) }
}

// `bids` lists each agent's bid, or none if it isn't bidding. `heap` has each of those bids once.
pub type Ranking {
  pub readonly order: Order,
  pub readonly bids: ProofOnly<List<Bid?>>,
  heap: Heap<Bid>,
}
  claim are_by_agent(@bids)
  claim has_each_once(@heap.items(), @bids)
  claim is_heap(@heap.items(), (a, b) => @order.puts_before(a, b))

spec fn are_by_agent(bids: [Bid?]) -> Bool {
  every agent, entry in bids {
    if entry is some(bid) { bid.agent == agent }
  }
}

spec fn is_listed(bid: Bid, bids: [Bid?]) -> Bool {
  0 <= bid.agent < bids.size and bids[bid.agent] == bid
}

spec fn has_each_once(items: [Bid], bids: [Bid?]) -> Bool {
  every bid: Bid {
    items.count(item => item == bid) == Int(is_listed(bid, bids))
  }
}

pub fn Ranking.new(bids: [Bid?], order: Order) -> Ranking {
  proved require are_by_agent(bids)
  claim result.order == order and result.bids == bids

  var made = List<Bid>()
  made.reserve_exact(bids.size)
  for agent, entry in bids {
    invariant has_each_once(made, bids[..agent])

    if entry is some(bid) { made.push(bid) }
  }

  Ranking { order, bids: proof_only(bids), heap: Heap.of(made, (a, b) => order.puts_before(a, b)) }
}

// Returns none if nobody is bidding.
pub fn Ranking.first(self) -> Bid? {
  claim result == @heap.items().first()
  claim if result is some(first) { is_listed(first, @bids) }
  claim every entry in @bids {
    if entry is some(bid) { result is some(first) and not @order.puts_before(bid, first) }
  }

  @heap.peek()
}

// The agent that's first changes its bid, or stops bidding.
pub fn Ranking.replace_first(edit self, agent: Int, next: Bid?) {
  proved require @heap.items().first()?.agent == agent, (next?.agent else agent) == agent
  claim @order == old @order and @bids == (old @bids).with_item_at(agent, next)

  order = @order
  if next is some(bid) {
    @heap.replace_first(bid, (a, b) => order.puts_before(a, b))
  } else {
    @heap.pop((a, b) => order.puts_before(a, b))
  }

  @bids = proof_only(@bids.with_item_at(agent, next))
}
