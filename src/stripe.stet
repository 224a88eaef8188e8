// The days so far of a run of agents. Each core adds its batches to every stripe.
// The top of quick.stet says where this fits in.
part proofs/stripe

import time { Date }
import ./batch { Batch, stripe_size }
import ./cell
import ./history { DayKind, Figure, History }
import ./pieces { GaveUp }
import ./row { Question, Row }
import ./tally { Pages, Tally }

const tallies_in_stripe = stripe_size / tally.width

// A bit for each of a stripe's agents.
type AgentSet = [u64; tallies_in_stripe]

spec fn is_in(agents: AgentSet, at: Int) -> Bool {
  0 <= at < stripe_size and has_bit(agents[at / tally.width], at % tally.width)
}

// Who has had a row on each date. On most dates that's everyone, which takes one bit of `complete`.
type Register {
  everyone: AgentSet,
  complete: Map<Int, u64> = Map(),
  partial: Map<Int, AgentSet> = Map(),
}

spec fn Register.has(self, day: Int, at: Int) -> Bool {
  has_bit(@complete.get(day >> 6) else 0, day & 63)
    or (@partial.get(day) is some(seen) and is_in(seen, at))
}

// Gives up if one of these agents already has a row for the date.
fn Register.add(edit self, date: Date, agents: AgentSet) {
  claim @everyone == old @everyone
  claim if succeeds {
    every day: Int {
      every at in 0..stripe_size {
        if is_in(@everyone, at) {
          Int(@has(day, at))
            == Int((old self).has(day, at)) + Int(day == date.day_number() and is_in(agents, at))
        }
      }
    }
  }

  if agents.all(bits => bits == 0) { return }
  day = date.day_number()
  (word, bit) = (day >> 6, u64(1) << (day & 63))
  if (@complete.get(word) else 0) & bit != 0 { fail GaveUp {} }

  edit seen = @partial.get_or_insert(day, [0; tallies_in_stripe])
  spec was = seen
  for at, bits in agents {
    if seen[at] & bits != 0 { fail GaveUp {} }
    seen[at] |= bits
  }

  prove every at in 0..stripe_size {
    Int(is_in(seen, at)) == Int(is_in(was, at)) + Int(is_in(agents, at))
  }

  if seen == @everyone {
    proof tally.sets_bit(@complete.get(word) else 0, day & 63)
    @partial.swap_remove(day)
    @complete.get_or_insert(word, 0) |= bit
  }
}

// `strays` has a history for each agent, but is empty until the first stray comes. The first batch
// makes the tallies, so that the cores share that work.
pub type Stripe {
  pub readonly first_agent: Size,
  pub readonly agents: Size,
  tallies: List<Tally> = [],
  pages_added: Int = 0,
  strays: List<History> = [],
  register: Register,
}
  claim @first_agent % stripe_size == 0 and @agents <= stripe_size
  claim @tallies.size <= tallies_in_stripe
  claim @strays.is_empty() or @strays.size == @agents
  claim every at in 0..@agents { is_in(@register.everyone, at) }

spec fn tallied(tallies: [Tally], at: Int, kind: DayKind, figure: Figure) -> Int {
  if at >= 0 and tallies.get(at / tally.width) is some(counts) {
    counts.figure(at % tally.width, kind, figure)
  } else {
    0
  }
}

pub spec fn Stripe.holds(self, agent: Int) -> Bool {
  @first_agent <= agent < @first_agent + @agents
}

// An agent has one row for a day, or none. So a stripe can't have taken a repeated day, if its
// answers are the sums of its batches'.
pub spec fn Stripe.answer(self, agent: Int, question: Question) -> Int {
  require @holds(agent)
  claim if question is :rows_on(_) { 0 <= result <= 1 }

  at = agent - @first_agent
  match question {
    :figure(kind, figure) => tallied(@tallies, at, kind, figure)
      + if @strays.get(at) is some(past) { past.figure(kind, figure) } else { 0 }
    :rows_on(day) => Int(@register.has(day, at))
  }
}

pub fn Stripe.new(number: Size, all_agents: Size) -> Stripe {
  claim result.first_agent == number * stripe_size
  claim result.agents == min(all_agents - number * stripe_size, stripe_size)
  claim every agent in result.first_agent..result.first_agent + result.agents {
    every question: Question { result.answer(agent, question) == 0 }
  }

  first_agent = number * stripe_size
  agents = min(all_agents - first_agent, stripe_size)
  var everyone = [u64(0); tallies_in_stripe]
  for at in 0..agents { everyone[at / tally.width] |= u64(1) << (at % tally.width) }

  Stripe { first_agent, agents, register: Register { everyone } }
}

fn Stripe.add_stray(edit self, stray: Row) {
  claim @first_agent == old @first_agent and @agents == old @agents
  claim if succeeds {
    every agent in @first_agent..@first_agent + @agents {
      every question: Question {
        @answer(agent, question)
          == (old self).answer(agent, question) + stray.answer(agent, question)
      }
    }
  }

  at = stray.agent - @first_agent
  var alone = [u64(0); tallies_in_stripe]
  alone[at / tally.width] = u64(1) << (at % tally.width)
  prove every other in 0..stripe_size { is_in(alone, other) == (other == at) }
  @register.add(stray.date, alone)
  @strays.grow_to(@agents, History())
  @strays[at].on(stray.kind).add(stray.readers)
}

// Whether each page's set has the agents before `end` that have a row on it.
spec fn are_present(present: [AgentSet], pages: Pages, first: Int, end: Int) -> Bool {
  pages.count <= present.size and every page in 0..pages.count {
    every at in 0..end {
      is_in(present[page], at) == (pages.cell(page, first + at) >= cell.first_filled)
    }
  }
}

// Returns who had a row on each page.
fn add_pages(
  edit tallies: [Tally],
  pages: Pages,
  first: Size,
) -> [AgentSet; tally.most_pages_at_once] {
  proved require tallies.size <= tallies_in_stripe
  claim are_present(result, pages, first, tallies.size * tally.width)
  claim every at in 0..tallies.size * tally.width {
    every kind: DayKind {
      every figure: Figure {
        tallied(tallies, at, kind, figure)
          == tallied(old tallies, at, kind, figure) + pages.figure(first + at, kind, figure)
      }
    }
  }

  var present = [[u64(0); tallies_in_stripe]; tally.most_pages_at_once]
  for number in 0..tallies.size {
    filled = tallies[number].add(pages, first + number * tally.width)
    for page, lanes in filled { present[page][number] = lanes }
  }

  present
}

// Gives up if an agent has two rows for a date, counting those that it had already.
fn Register.add_pages(edit self, batch: Batch, present: [AgentSet], first: Size, agents: Size) {
  proved require are_present(present, batch.pages(), first, agents), agents <= stripe_size
  proved require every at in 0..agents { is_in(@everyone, at) }
  claim @everyone == old @everyone
  claim if succeeds {
    every day: Int {
      every at in 0..agents {
        Int(@has(day, at))
          == Int((old self).has(day, at))
            + batch.paged_answer(batch.dates.size, first + at, :rows_on(day))
      }
    }
  }

  for page, date in batch.dates {
    invariant @everyone == old @everyone

    @add(date, present[page])
  }
}

// Adds this stripe's share of the batch.
pub fn Stripe.add(edit self, batch: Batch) {
  claim @first_agent == old @first_agent and @agents == old @agents
  claim if succeeds {
    every agent in @first_agent..@first_agent + @agents {
      every question: Question {
        @answer(agent, question)
          == (old self).answer(agent, question) + batch.answer(agent, question)
      }
    }
  }

  pages = batch.pages()
  @pages_added += pages.count
  if @pages_added > tally.most_pages { fail GaveUp {} }

  @tallies.reserve_exact(@agents.ceil_div(tally.width) - @tallies.size)
  @tallies.grow_to(@agents.ceil_div(tally.width), Tally())

  present = add_pages(edit @tallies, pages, @first_agent)
  @register.add_pages(batch, present, @first_agent, @agents)
  prove every agent in @first_agent..@first_agent + @agents {
    every question: Question {
      @answer(agent, question)
        == (old self).answer(agent, question)
          + batch.paged_answer(batch.dates.size, agent, question)
    }
  } by {
    if question is :figure(kind, figure) {
      figures_of_pages(batch, pages, pages.count, agent, kind, figure)
    }
  }

  strays = batch.strays[@first_agent / stripe_size]
  for done, stray in strays {
    invariant every agent in @first_agent..@first_agent + @agents {
      every question: Question {
        @answer(agent, question)
          == (old self).answer(agent, question)
            + batch.paged_answer(batch.dates.size, agent, question)
            + strays[..done].sum(one => one.answer(agent, question))
      }
    }

    @add_stray(stray)
  }
}

// A size counts twice if it came both on a page and as a stray.
pub fn Stripe.sellout_sizes(self, agent: Int) -> Int {
  at = agent - @first_agent
  @tallies[at / tally.width].sellout_sizes(at % tally.width)
    + (@strays.get(at)?.sellout_sizes() else 0)
}

// Replaces `past` with the agent's history.
pub fn Stripe.load(self, agent: Int, edit past: History) {
  require @first_agent <= agent < @first_agent + @agents
  claim every kind: DayKind {
    every figure: Figure {
      past.figure(kind, figure) == @answer(agent, :figure(kind, figure))
    }
  }

  at = agent - @first_agent
  if @strays.is_empty() { past.clear() } else { past = @strays[at] }
  @tallies[at / tally.width].add_to(at % tally.width, edit past)
}
