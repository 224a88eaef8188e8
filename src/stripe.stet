// The days so far of a run of agents. Each core adds its batches to every stripe.
import time { Date }
import ./batch { Batch, stripe_size }
import ./history { History }
import ./pieces { GaveUp }
import ./row { Question, Row }
import ./tally { Tally }

const tallies_in_stripe = stripe_size / tally.width

// A bit for each of a stripe's agents.
type AgentSet = [u64; tallies_in_stripe]

// Who has had a row on each date. On most dates that's everyone, which takes one bit of `complete`.
type Register {
  everyone: AgentSet,
  complete: Map<Int, u64> = Map(),
  partial: Map<Int, AgentSet> = Map(),
}

// Gives up if one of these agents already has a row for the date.
fn Register.add(edit self, date: Date, agents: AgentSet) {
  if agents.all(bits => bits == 0) { return }
  day = date.day_number()
  (word, bit) = (day >> 6, u64(1) << (day & 63))
  if (@complete.get(word) else 0) & bit != 0 { fail GaveUp {} }

  edit seen = @partial.get_or_insert(day, [0; tallies_in_stripe])
  for at, bits in agents {
    if seen[at] & bits != 0 { fail GaveUp {} }
    seen[at] |= bits
  }

  if seen == @everyone {
    @partial.swap_remove(day)
    @complete.get_or_insert(word, 0) |= bit
  }
}

// `strays` has a history for each agent, but is empty until the first stray comes. The first batch
// makes the tallies, so that the cores share that work.
pub type Stripe {
  first_agent: Size,
  agents: Size,
  tallies: List<Tally> = [],
  pages_added: Int = 0,
  strays: List<History> = [],
  register: Register,
}

pub fn Stripe.new(number: Size, all_agents: Size) -> Stripe {
  first_agent = number * stripe_size
  agents = min(all_agents - first_agent, stripe_size)
  var everyone = [u64(0); tallies_in_stripe]
  for at in 0..agents { everyone[at / tally.width] |= u64(1) << (at % tally.width) }
  Stripe { first_agent, agents, register: Register { everyone } }
}

fn Stripe.add_stray(edit self, stray: Row) {
  at = stray.agent - @first_agent
  var alone = [u64(0); tallies_in_stripe]
  alone[at / tally.width] = u64(1) << (at % tally.width)
  @register.add(stray.date, alone)
  @strays.grow_to(@agents, History())
  @strays[at].on(stray.kind).add(stray.readers)
}

// Adds this stripe's share of the batch.
pub fn Stripe.add(edit self, rows: Batch) {
  pages = rows.pages()
  @pages_added += pages.count
  if @pages_added > tally.most_pages { fail GaveUp {} }

  @tallies.reserve_exact(@agents.ceil_div(tally.width) - @tallies.size)
  @tallies.grow_to(@agents.ceil_div(tally.width), Tally())
  var present = [[u64(0); tallies_in_stripe]; tally.most_pages_at_once]
  for at, edit counts in @tallies {
    for page, lanes in counts.add(pages, @first_agent + at * tally.width) {
      present[page][at] = lanes
    }
  }

  for page, date in rows.dates { @register.add(date, present[page]) }
  for stray in rows.strays[@first_agent / stripe_size] { @add_stray(stray) }
}

// A size counts twice if it came both on a page and as a stray.
pub fn Stripe.sellout_sizes(self, agent: Int) -> Int {
  at = agent - @first_agent
  @tallies[at / tally.width].sellout_sizes(at % tally.width)
    + (@strays.get(at)?.sellout_sizes() else 0)
}

// Replaces `past` with the agent's history.
pub fn Stripe.load(self, agent: Int, edit past: History) {
  at = agent - @first_agent
  if @strays.is_empty() { past.clear() } else { past = @strays[at] }
  @tallies[at / tally.width].add_to(at % tally.width, edit past)
}
