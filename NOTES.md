# Notes

## Open questions about the spec
- **What if the print run less the reserve isn't a whole number of bundles?** "The stated reserve" is
  taken to be the one that the user states, so it's never adjusted. The command refuses, and names the
  nearest reserves that work. The reserve itself may be loose copies.
- **How do the books show that a van never arrived?** The spec gives no format. Here the day's row
  says `no` under `arrived`, or has 0 delivered, or is left out.
- **Which average is demand never below?** It's taken to be the average for the same kind of day. The
  `average_sold` that's printed is over both kinds, so it can be above an agent's ordinary demand.
- **Is every agent owed a bundle?** The spec says that bundles go where they're most likely to sell, so
  an agent can get none. It still appears on its van's list, with 0. A shortage falls on small stands
  first: of 800 copies for demands of 1,000 and 30, the large one gets all. The alternative is a
  minimum for each agent.
- **Should a new agent that sells out keep its district's demand?** It doesn't: its own books take over
  from its first usable day. So where the middle agent's demand is 200, one that sells out of 10 drops
  from 200 to 13, and may never get a second bundle. Keeping the 200 until it has returns would flood
  every tiny stand that always sells out.

## Rules that must always hold
1. The copies on the vans plus the reserve equal the print run exactly, and every agent gets whole
   bundles.
2. A sellout means that at least that many readers came. An agent's demand is never put below its
   average sales on its counted days of that kind. Unless market days had returns, their demand isn't
   put below the ordinary one. The market's demand is a floor for the ordinary one only while the agent
   has fewer than seven counted ordinary days, all sellouts. From seven on, the ordinary fit stands.
3. A day when the van never arrived doesn't count against an agent, whatever the books say of it. Like
   it, a shut day (README.md says which those are) changes no figure and no list.
4. No bundle goes to one agent when it would sell better at another.
5. The fast code hands out the same bundles as a plain version, and an agent's fit doesn't depend on
   who is in the lanes beside it.
6. The quick readers find just what the plain ones do, on any number of cores, or else leave the books
   to them.
7. Books that can't be right are refused, with the place of the mistake, and no list is printed.

## Other rules
- If an agent never had returns on a kind of day, its sales give no upper limit. The fit adds one
  imaginary day on which it sold a quarter more than its largest sellout, and the output says "always
  sold out".
- An agent that has days of only one kind has that demand on both.
- An agent with no usable day gets the demand of its district's middle agent, or failing that, of the
  middle one of all, and the output says "no history". If no agent has one, the books are refused.
- A fit that's still moving after 100,000 rounds is used as it is, and the output says "did not settle".
- Bundles that are equally likely to sell go first to the one that's lowest against its agent's demand,
  measured in spreads, and then in the order of agents.csv.
- One more sellout can lower an estimate by a few percent, because it can narrow the spread.
- Spaces around a cell, including no-break ones, are ignored. The two ways to type a nukta are the same
  id, district or van, which is printed in NFC.
- Thursday may be गुरुवार, गुरूवार, बृहस्पतिवार or वीरवार, and Sunday रविवार or इतवार.
- A heading may be repeated unless its column is read.
- A day that's entered twice is reported by its agent and date, and not by its line.
- `--date` only decides which districts have a market. Rows on or after it count like any other.
- On a row whose van never arrived, `delivered` and `returned` aren't read.
- An agent or a district that isn't in agents.csv is refused, since it's likely a typing mistake. When
  an agent closes, remove its rows from deliveries.csv too.
- A number of copies is written in the digits 0 to 9, and is at most 1,000,000,000.
