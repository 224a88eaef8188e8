// Every agent's history, in the form that its reader left it.
import ./batch { stripe_size }
import ./history { DayKind, Figure, History }
import ./stripe { Stripe }

// Tallies take much less room than a `History` for each agent would, so those are made as needed.
pub type Histories = listed(List<History>) | tallied(agents: Size, stripes: List<Stripe>)

pub fn Histories.count(self) -> Size {
  match self {
    :listed(all) => all.size
    :tallied(agents, _) => agents
  }
}

pub spec fn Histories.figure(self, agent: Int, kind: DayKind, figure: Figure) -> Int {
  match self {
    :listed(all) => if all.get(agent) is some(past) { past.figure(kind, figure) } else { 0 }
    :tallied(_, stripes) => if stripes.get(agent / stripe_size) is some(stripe)
        and stripe.holds(agent) {
      stripe.answer(agent, :figure(kind, figure))
    } else {
      0
    }
  }
}

// Whether that's the agent's history as the books have it, with any shut days.
spec fn Histories.has_booked(self, agent: Int, past: History) -> Bool {
  opaque

  every kind: DayKind {
    every figure: Figure { past.figure(kind, figure) == @figure(agent, kind, figure) }
  }
}

// Whether that's the history of the agent's counted days.
pub spec fn Histories.has(self, agent: Int, past: History) -> Bool {
  opaque

  any booked: History { @has_booked(agent, booked) and past.is_counted_from(booked) }
}

pub proof fn Histories.has_only_one(self, agent: Int, a: History, b: History) {
  require @has(agent, a), @has(agent, b)
  claim a == b

  prove every x: History {
    every y: History {
      if @has_booked(agent, x) and @has_booked(agent, y) { x == y }
    }
  } by {
    history.figures_are_all(x, y)
  }
}

// About how many different sellouts the agent has had.
pub fn Histories.sellout_sizes(self, agent: Int) -> Int {
  match self {
    :listed(all) => all[agent].sellout_sizes()
    :tallied(_, stripes) => stripes[agent / stripe_size].sellout_sizes(agent)
  }
}

// Replaces `past` with the agent's history as the books have it.
pub fn Histories.load_booked(self, agent: Int, edit past: History) {
  claim @has_booked(agent, past)

  match self {
    :listed(all) => past = all[agent]
    :tallied(_, stripes) => stripes[agent / stripe_size].load(agent, edit past)
  }
}

// Replaces `past` with the history of the agent's counted days.
pub fn Histories.load(self, agent: Int, edit past: History) {
  claim @has(agent, past)

  @load_booked(agent, edit past)
  past.leave_out_shut_days()
}
