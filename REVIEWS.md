# Reviews

## 2027-01-07, at cebac62

### Bugs
**1. One very good day can cost a stand all its papers on a short night.** Ten stands each sell 90 to 110
copies on each of 30 days. A then has a rush, and sells 975. In an empty folder, with bash:

    echo district,day > markets.csv
    { echo agent,name,district,van; for a in {A..J}; do echo $a,,D,V; done; } > agents.csv
    { echo date,agent,delivered,returned,arrived
      for d in {01..30}; do for a in {A..J}; do echo 2026-12-$d,$a,125,$((15 + 10#$d % 5 * 5)),; done; done
      echo 2026-12-31,A,1000,25,
    } > deliveries.csv
    copies plan . --date 2027-01-08 --print-run 900 --bundle 25

- Right: A gets at least 75. SPEC.md hands out bundles "where they're most likely to sell". A sold all of
  its first three bundles on every day, and the others all of their fourth on only three days in five.
  That's so whether the 975 was real or a slip.
- Seen: A gets 0, beside a demand of 128, the highest on the list. The other nine get 100 each. Without
  the last row, A gets 100. With `--serve-all`, it gets 25.
- The line does say `uneven sales`, but README.md only shows a slip raising a demand. In longer books
  there's no warning: after 365 such days and one sellout of 700, A gets 50, and the others 75 or 100.

**2. A sellout can lower an estimate by much more than NOTES.md says (minor).** A stand sold out of 25 on
eight ordinary days. Of 125 delivered on market days, it sold 100 twenty times and 20 twenty times. Add a
market day on which it sold out of 200.

- Right: its ordinary demand falls by "a few percent" at most. NOTES.md's only exception is the seventh
  ordinary sellout.
- Seen: it falls by 21%, from 64.3 to 50.6. Likewise, a stand with 90 sellouts of 20, one of 10 and a day
  of no sales falls from 52.6 to 38.5 when it sells out of 30.

### For the owner to decide
These follow the written rules, or no rule covers them, but each could hurt. All were seen, and the hurt
stand's line has no warning.
- **One bad day doubles a demand.** A year of selling out of 50 gives 69, marked `always sold out`. If
  one of those days sold 5 instead, it gives 148, unmarked. A small stand's shut day does much the same:
  90 sellouts of 15 give 24, but 40 with a day of no sales.
- **One shut day can put a demand at 0.** A stand that sells 100 daily, and was shut on its only market
  day, has a market demand of 0. A new stand that's shut on its first day has 0 on both kinds. It then
  gets no papers, and so no new rows, unless the run has copies to spare or serves all.
- **A stand that has closed keeps its demand.** After 30 days of 100 and 29 of nothing, it's still 100.
- **A standing order cancels a holiday that's above it** in limits.csv. So adding one at the end of the
  file sends papers to a closed stand.
- **`Limits.csv`, with a capital, is ignored** on Linux, along with every closure in it.
- **A mistyped year counts.** A row dated 2072 moves the demand like any other.
- **A repeated option isn't refused.** `--bundle 25 --bundle 50` packs in 50s.
- **With `--serve-all`, a full van's stands go without while others get a surplus.** In the sample, with
  a capacity of 34 for UP34-1021 and a run of 550, S2 gets 0 for a demand of 125, and H1 200 for one of
  79. The van does say `(full)`. A vans.csv that's cut short inside `340` is read as that 34.

### Tried, with no bug found
- 4,000 random books against a Python model, of which 33 were skipped for a tie between stand-ins. The
  demands, the warnings, 9,809 plans with their marks and 1,468 refusals with their figures all matched.
  They mixed limits, vans, `--serve-all`, fairs, shut days, missed vans, CR LF, BOMs, quotes, shuffled
  rows and columns, and notes that look like rows.
- 20,000 agents and two years of books: in order, reversed, by agent, repeated, cut short, and replaced or
  truncated during a run. `--serve-all` with no bundles, one too few, just enough, one over and a billion
  took 50 ms each. The slowest sound books, of nearly all sellouts in 40 sizes, took 5 s.
- 30,000 agents with sales from 0 to 1,000,000,000: no panic, and every fit settled.
- Joiners and control characters in names, odd numbers and dates, linked files and folders, odd folder
  names, misspelled options, and a full or closed output.

## 2027-01-07, a second review, at 4cea260

### Bugs
Each resembles one above, but is reached another way, so a fix for those should be tried on these too.

**3. Uneven ordinary days can cost a steady stand most of its market-day papers, with no warning.** On
every market day A sells 100, and nine others sell 90 or 110. On ordinary days all ten average 18, but A
does so by selling 50 on two days a week and 2 on the rest. In an empty folder, with bash:

    printf 'district,day\nD,tuesday\n' > markets.csv
    { echo agent,name,district,van; for a in {A..J}; do echo $a,,D,V; done; } > agents.csv
    { echo date,agent,delivered,returned,arrived
      for d in {01..28}; do n=$((10#$d))
        echo 2026-12-$d,A,125,$((n % 7 == 1 ? 25 : n % 7 < 3 ? 75 : 123)),
        for a in {B..J}; do echo 2026-12-$d,$a,125,$((n % 7 == 1 ? 15 + n % 2 * 20 : 107)),; done
      done
    } > deliveries.csv
    copies plan . --date 2027-01-12 --print-run 900 --bundle 25

- Right: A gets at least 75. SPEC.md hands out bundles "where they're most likely to sell". A sold all of
  four bundles on every market day, and the others all of their fourth on only half of them.
- Seen: A gets 25, beside a demand of 100. Eight of the others get 100, and one 75. NOTES.md says that the
  two kinds of day share a spread, but only that this can raise a demand.

**4. One small sellout can lower a demand by 28%, with no warning (minor).** A and B each sell 21 on five
days a week, and are shut on the other two. On a short night A gets one bundle of 5, and sells out.

    echo district,day > markets.csv
    printf 'agent,name,district,van\nA,,D,V\nB,,D,V\n' > agents.csv
    { echo date,agent,delivered,returned,arrived
      for d in {01..14}; do for a in A B; do echo 2026-12-$d,$a,25,$((10#$d % 7 < 5 ? 4 : 25)),; done; done
      echo 2026-12-15,A,5,0,
    } > deliveries.csv
    copies demand .

- Right: A stays at about 21. SPEC.md makes a sellout a lower bound, and "at least 5" says nothing against
  21. NOTES.md allows a fall of "a few percent".
- Seen: A is put at 15.1 on 15 days, and B at 21.0 on 10. That does follow README.md's rule for shut days,
  so the two rules disagree, and the owner may have to choose.

### For the owner to decide
All were seen, and exit 0.
- **Two ditto marks lose a row.** In a limits.csv with a `note` column, the rows `A,,,,0,holiday`,
  `B,,,,0,"` and `C,,,,0,"` close A and B, but C gets 100, unmarked. As CSV, C's row is part of B's note.
- **An invisible character makes a second van or district** that looks like the first. With U+200B after
  one `V` in agents.csv, a van of capacity 200 gets two lists of 200. With U+200C after one `सीतापुर`, that
  stand loses its market days, and is put at 114 where it sells 200.
- **A new stand takes on the middle agent's oddities.** If that one is shut on market days, the new one
  has a market demand of 0 and gets no papers, though the district's other two sell 120 and 180 and get
  150 and 200. It says only `no history`.
- **A yearly fair is planned as a weekly market.** A stand sells 150 at each of 52 markets, and 950 at a
  fair. On the next fair's date, which is in markets.csv too, its demand is 165. It does say `uneven sales`.
- **Moving a market changes the past.** A stand sold 180 on a year's Mondays, and 100 otherwise. Once
  markets.csv says `friday` for `monday`, its market demand is 100 and its ordinary one 113, unmarked.
- **The worse its bad days, the higher a stand's demand.** This widens "One bad day doubles a demand",
  above. A stand sells out of 100 on 90 days. If it sells 99 on ten others it's put at 108, but if 60 at
  168, and if 1 at 267, all unmarked.

### Tried, with no bug found
- 24,000 books with up to three small corruptions, such as stray quotes, CRs, NULs, BOMs and bad UTF-8,
  including at a piece's edge. The quick and plain readers gave the same output and exit code each time,
  and accepted 2,523.
- 1,500 random plans with limits and vans, without `--serve-all`, against a build from before that ticket
  (0e84348). Every list and refusal was the same. So was a 20,000-agent plan on one, two, three and four cores.
- Each night's lists fed back into the books for a year, for 300 simulated stands with runs of 70 to 105%
  of their demand, with and without `--serve-all`. Sales were within 0.5% of those from sharing loose
  copies by the true demands, and no ordinary demand ended more than about a fifth from the truth.
- Nearly all sellouts, of a different size each day: 7 s for 20,000 agents and two years, and 10 s for
  3,000 and ten years, with every fit settled. 20,000 districts with 240,000 fairs took 0.6 s.
- 200,000 agents, each on a van of its own with a capacity, and one nine-digit slip. A run of 50,000,000
  took 1.2 s in bundles of 25, and 20 s in bundles of 1.
- Books in UTF-16, with CR endings, semicolons, a second header or a tail of NULs, and a folder, a pipe or
  a looped link for limits.csv or vans.csv. All were refused, as was a value for `--serve-all`.
