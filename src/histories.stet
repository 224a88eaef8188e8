// Every agent's history, in the form that its reader left it.
import ./batch { stripe_size }
import ./history { History }
import ./stripe { Stripe }

// Tallies take much less room than a `History` for each agent would, so those are made as needed.
pub type Histories = listed(List<History>) | tallied(agents: Size, stripes: List<Stripe>)

pub fn Histories.count(self) -> Size {
  match self {
    :listed(all) => all.size
    :tallied(agents, _) => agents
  }
}

// About how many different sellouts the agent has had.
pub fn Histories.sellout_sizes(self, agent: Int) -> Int {
  match self {
    :listed(all) => all[agent].sellout_sizes()
    :tallied(_, stripes) => stripes[agent / stripe_size].sellout_sizes(agent)
  }
}

// Replaces `past` with the agent's history.
pub fn Histories.load(self, agent: Int, edit past: History) {
  match self {
    :listed(all) => past = all[agent]
    :tallied(_, stripes) => stripes[agent / stripe_size].load(agent, edit past)
  }
}
