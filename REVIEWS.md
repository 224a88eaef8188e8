# Reviews

## 2027-01-07, at cebac62

### Bugs
**1. One very good day can cost a stand all its papers on a short night.** Ten stands each sell 90 to 110
copies on each of 30 days. A then has a rush, and sells 975. In an empty folder, with bash:

    echo district,day > markets.csv
    { echo agent,name,district,van; for a in {A..J}; do echo $a,,D,V; done; } > agents.csv
    { echo date,agent,delivered,returned,arrived
      for d in {01..30}; do for a in {A..J}; do echo 2026-12-$d,$a,125,$((15 + 10#$d % 5 * 5)),; done; done
      echo 2026-12-31,A,1000,25,
    } > deliveries.csv
    copies plan . --date 2027-01-08 --print-run 900 --bundle 25

- Right: A gets at least 75. SPEC.md hands out bundles "where they're most likely to sell". A sold all of
  its first three bundles on every day, and the others all of their fourth on only three days in five.
  That's so whether the 975 was real or a slip.
- Seen: A gets 0, beside a demand of 128, the highest on the list. The other nine get 100 each. Without
  the last row, A gets 100. With `--serve-all`, it gets 25.
- The line does say `uneven sales`, but README.md only shows a slip raising a demand. In longer books
  there's no warning: after 365 such days and one sellout of 700, A gets 50, and the others 75 or 100.

**2. A sellout can lower an estimate by much more than NOTES.md says (minor).** A stand sold out of 25 on
eight ordinary days. Of 125 delivered on market days, it sold 100 twenty times and 20 twenty times. Add a
market day on which it sold out of 200.

- Right: its ordinary demand falls by "a few percent" at most. NOTES.md's only exception is the seventh
  ordinary sellout.
- Seen: it falls by 21%, from 64.3 to 50.6. Likewise, a stand with 90 sellouts of 20, one of 10 and a day
  of no sales falls from 52.6 to 38.5 when it sells out of 30.

### For the owner to decide
These follow the written rules, or no rule covers them, but each could hurt. All were seen, and the hurt
stand's line has no warning.
- **One bad day doubles a demand.** A year of selling out of 50 gives 69, marked `always sold out`. If
  one of those days sold 5 instead, it gives 148, unmarked. A small stand's shut day does much the same:
  90 sellouts of 15 give 24, but 40 with a day of no sales.
- **One shut day can put a demand at 0.** A stand that sells 100 daily, and was shut on its only market
  day, has a market demand of 0. A new stand that's shut on its first day has 0 on both kinds. It then
  gets no papers, and so no new rows, unless the run has copies to spare or serves all.
- **A stand that has closed keeps its demand.** After 30 days of 100 and 29 of nothing, it's still 100.
- **A standing order cancels a holiday that's above it** in limits.csv. So adding one at the end of the
  file sends papers to a closed stand.
- **`Limits.csv`, with a capital, is ignored** on Linux, along with every closure in it.
- **A mistyped year counts.** A row dated 2072 moves the demand like any other.
- **A repeated option isn't refused.** `--bundle 25 --bundle 50` packs in 50s.
- **With `--serve-all`, a full van's stands go without while others get a surplus.** In the sample, with
  a capacity of 34 for UP34-1021 and a run of 550, S2 gets 0 for a demand of 125, and H1 200 for one of
  79. The van does say `(full)`. A vans.csv that's cut short inside `340` is read as that 34.

### Tried, with no bug found
- 4,000 random books against a Python model, of which 33 were skipped for a tie between stand-ins. The
  demands, the warnings, 9,809 plans with their marks and 1,468 refusals with their figures all matched.
  They mixed limits, vans, `--serve-all`, fairs, shut days, missed vans, CR LF, BOMs, quotes, shuffled
  rows and columns, and notes that look like rows.
- 20,000 agents and two years of books: in order, reversed, by agent, repeated, cut short, and replaced or
  truncated during a run. `--serve-all` with no bundles, one too few, just enough, one over and a billion
  took 50 ms each. The slowest sound books, of nearly all sellouts in 40 sizes, took 5 s.
- 30,000 agents with sales from 0 to 1,000,000,000: no panic, and every fit settled.
- Joiners and control characters in names, odd numbers and dates, linked files and folders, odd folder
  names, misspelled options, and a full or closed output.
