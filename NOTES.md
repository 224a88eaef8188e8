# Notes

## Rules that must always hold

### The lists
1. The copies on the vans plus the reserve equal the print run exactly, and every agent gets whole
   bundles.
2. No list puts an agent outside its limits or overloads a van. Limits are refused as unmeetable only
   when no such list exists.
3. No bundle could move to another agent, within the limits, and sell better there, except as rule 4
   requires.
4. With `--serve-all`, no agent goes without while another has an extra bundle that could move to it
   within the limits. So an agent's only bundle doesn't move to be another's extra one. The option never
   causes a refusal: what a full van can't take goes on other vans, even as extra bundles.
5. The fast code hands out the same bundles as a plain version.

### The demand
6. A sellout means that at least that many readers came. An agent's demand is never put below its
   average sales on its counted days of that kind. Unless market days had returns, their demand isn't
   put below the ordinary one. The market's demand is a floor for the ordinary one only while the agent
   has fewer than seven counted ordinary days, all sellouts. So an agent that has days of only one kind
   has that demand on both.
7. A day when the van never arrived doesn't count against an agent, whatever the books say of it. Like
   it, a shut day (README.md says which those are) changes no figure and no list.
8. No fitted spread is above its limit: a quarter of the agent's average sales on its counted days of
   that kind, or 5 copies if that's more.
9. No estimate depends on limits.csv, vans.csv, a plan's options or which agents are fitted beside it.

### The books
10. Books that can't be right are refused, with the place of the mistake, and no list is printed. For a
    repeated day, the place is its agent and date. A ditto mark never silently loses a row.
11. The quick readers find just what the plain ones do, on any number of cores, or else leave the books
    to them.

## Other rules

### Cells and names
- Spaces around a cell, including no-break ones, are ignored.
- A heading may be repeated unless its column is read.
- A number of copies is written in the digits 0 to 9, and is at most 1,000,000,000.
- The two ways to type a nukta are the same id, district or van, which is printed in NFC.
- A row that has only invisible characters, in its district or van, is skipped like any empty row.
- Thursday may be गुरुवार, गुरूवार, बृहस्पतिवार or वीरवार, and Sunday रविवार or इतवार.

### Refusals
- If the print run less the reserve isn't whole bundles, the command refuses, and names the nearest
  reserves that make it so. That comes before the books are read, so the limits may still rule those
  out. The reserve is never adjusted, and may itself be loose copies.
- An agent or a district that isn't in agents.csv is refused, since it's likely a typing mistake. When
  an agent is taken out of it, remove its rows from deliveries.csv and limits.csv too.
- A quote that's never closed, such as a lone ditto mark, is reported at the line where its row begins.
- An empty limits.csv or vans.csv is refused, since it needs its header. So is a link to nothing.
- `plan` has to be able to list the folder. It reports a name such as Limits.csv or Vans.csv when it comes
  to that file, so a mistake in a book that it reads earlier comes first.

### Which days count
- A day with 0 delivered, or with no row, counts as one that's marked `no` under `arrived`. On a row
  that's marked `no`, `delivered` and `returned` aren't read.
- `--date` only decides which districts have a market, and which limits hold. Deliveries on or after it
  count like any other.

### Estimates
- If an agent never had returns on a kind of day, its sales give no upper bound. The fit adds one
  imaginary day on which it sold a quarter more than its largest sellout, and the output says "always
  sold out", unless another warning replaces that.
- The two kinds of day share one spread, up to each one's limit, so uneven fairs can raise the ordinary
  demand. A stand that sold out of 50 on fourteen ordinary days is put at 65 after a fair of 300, but at
  74 after fairs of 300 and 60.
- A further sellout can lower a demand, sometimes by a lot. It can narrow the spread or its limit, be the
  seventh ordinary one (rule 6), or make shut days count again. A stand that sold 21 on ten days, and was
  shut on four, drops from 21 to 15 when it sells out of 5.
- A stand that stops selling gets no warning, and keeps its demand until half its days are empty. Close
  it in limits.csv.
- A fit that's still moving after 100,000 rounds is used as it is, and the output says "did not settle".
  If its spread is then held at the limit, it gets as many rounds again. The warning is for either stage.

### Stand-ins
- An agent with no counted day gets the demand of its district's middle agent, or failing that, of the
  middle one of all, and the output says "no history". If no agent has one, the books are refused.
- A new agent's own books take over from its first counted day. So where the middle agent's demand is
  200, one that sells out of 10 drops from 200 to 13.
- A stand-in, like a floor (rule 6), brings its spread along with its demand. That spread was fitted to
  other days, and keeps to their limit.

### Dividing the run
- An agent with no minimum may get no bundle, and is still on its van's list, with 0. Unless rule 4
  applies, a shortage falls on small stands first: of 800 copies for demands of 1,000 and 30, the large
  one gets all.
- Bundles that are equally likely to sell go first to the one that's lowest against its agent's demand,
  measured in spreads, and then in the order of agents.csv.

### What's printed
- A maximum of less than a bundle rounds to 0, and the line says `(maximum)` and not `(closed)`. A van
  with room for less than a bundle is `(full)`, even if it's empty.
- `average_sold` is over both kinds of day, so it can be above an agent's ordinary demand.
- In a printed name, a character that could disturb the list, such as U+200E or U+200F, is shown as �.
