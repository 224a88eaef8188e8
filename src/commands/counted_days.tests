// Days that don't count against an agent, and agents that have no day that counts.
import csv
import random
import server/scenarios { run_command }
import ../fixtures { books_of, daily_rows, deliveries_header, sample_books, sold_out, steady_rows }
import ../main { demand_table, extend_book, with_books, write_book }
import ../plain { Day }

test "days when the van never arrived don't change the lists" with scenarios {
  plan = "plan books --date 2027-01-08 --print-run 500 --bundle 5"
  missed = "2026-12-01,S1,150,150,no\n2026-12-04,S1,0,0,\n2026-12-01,H3,50,50,no\n"
  with_books(sample_books(), () => {
    before = run_command(plan)
    extend_book("deliveries.csv", missed)
    expect before.exit_code == 0 and run_command(plan) == before
  })
}

test "a day with no returns yet, no copies or no van isn't counted" with scenarios {
  counted = "100,11, 100,10, 100,9,"
  rows = [daily_rows("A", counted), daily_rows("B", "{counted} 100,, 0,0, lost,,no")]
  with_books(books_of("A,Sitapur,V1 B,Sitapur,V1", "", rows), () => {
    expect run_command("demand books")
      == demand_table(["A,3,0,90.0,90.0,90.0,", "B,3,0,90.0,90.0,90.0,"])
  })
}

test "a day when the shop was shut counts as a missed van does" with scenarios {
  stands = "A,Sitapur,V1 B,Sitapur,V1 C,Sitapur,V1 D,Sitapur,V1"
  rows = [
    daily_rows("A", sold_out(29, 50) + "50,50,"),
    daily_rows("B", sold_out(29, 50) + "50,50,no"),
    daily_rows("C", "125,25, 125,125, 125,15, 125,35, 125,125,"),
    daily_rows("D", "50,50, 50,50, 50,50,"),
  ]

  with_books(books_of(stands, "", rows), () => {
    expect run_command("demand books") == demand_table([
      "A,29,29,50.0,66.0,66.0,always sold out",
      "B,29,29,50.0,66.0,66.0,always sold out",
      "C,3,0,100.0,100.0,100.0,",
      "D,3,0,0.0,0.0,0.0,",
    ])
  })
}

test "a shut day needs more other days of its kind, which average 20" with scenarios {
  stands = "A,Sitapur,V1 B,Sitapur,V1 C,Sitapur,V1 D,Sitapur,V1 E,Sitapur,V1"
  rows = [
    daily_rows("A", "25,6, 25,4, 25,25,"),
    daily_rows("B", "25,6, 25,5, 25,25,"),
    daily_rows("C", "50,20, 50,50, 50,20, 50,50,"),
    daily_rows("D", "125,25, 125,25, 125,25,") + daily_rows("D", "125,125,", from: "2026-12-21"),
    daily_rows("E", sold_out(7, 50) + "50,50,") + daily_rows("E", "350,50,", from: "2026-12-21"),
  ]

  with_books(books_of(stands, "Sitapur,2026-12-21", rows), () => {
    expect run_command("demand books") == demand_table([
      "A,2,0,20.0,20.0,20.0,",
      "B,3,0,13.0,13.0,13.0,",
      "C,4,0,15.0,15.0,15.0,",
      "D,4,0,75.0,100.0,0.0,",
      "E,8,7,81.3,63.9,300.0,always sold out on ordinary days",
    ])
  })
}

// A stand's December, in which Fridays are market days. Many average about 20 copies, and on up to
// half of their days nothing is sold.
fn any_december(edit rng: random.Rng) -> List<Day> {
  usual = [3, 19, 20, 21, 100, 20_000][rng.below(6)]
  (unsold_share, sellout_share) = (rng.float() * 0.6, [0.0, 0.5, 1.0][rng.below(3)])
  List.filled_by(rng.between(1, 31), at => {
    is_market = at % 7 == 3
    if rng.chance(unsold_share) { return Day { is_market, sold: 0 } }
    Day { is_market, sold: usual + rng.between(-1, 1), is_sellout: rng.chance(sellout_share) }
  })
}

test "shut days are as if marked no, and any other day of no sales counts" (seed: u32)
    with scenarios {
  var rng = random.new(seed), rows = List<Text>(), marked = List<Text>(), counted = List<Text>()
  for agent in ["A", "B", "C", "D"] {
    days = any_december(edit rng)
    rows.push(daily_rows(agent, days.map(day => day.cells()).join(" ")))
    marks = days.map(day => day.cells() + if plain.is_shut(day, days) { "no" } else { "" })
    marked.push(daily_rows(agent, marks.join(" ")))
    counted.push("{days.count(day => not plain.is_shut(day, days))}")
  }

  plan = "plan books --date 2027-01-0{rng.between(7, 8)} --print-run 300 --bundle 5"
  with_books(books_of("A,D,V B,D,V C,D,V D,D,V New,D,V", "D,friday", rows), () => {
    (demands, lists) = (run_command("demand books"), run_command(plan))
    expect csv.rows(demands.stdout, ',')[1..5].map(row => row[1]) == counted
    write_book("deliveries.csv", deliveries_header + marked.join(""))
    expect run_command("demand books") == demands
    expect lists.exit_code == 0 and run_command(plan) == lists
  })
}

test "an agent with no counted day takes the larger of the two middle demands" with scenarios {
  stands = "A,Sitapur,V1 B,Sitapur,V1 C,Hardoi,V2 D,Hardoi,V2 E,Sitapur,V1 F,Lakhimpur,V3"
  rows = [steady_rows("A", 40), steady_rows("B", 60), steady_rows("C", 100), steady_rows("D", 200)]
  with_books(books_of(stands, "", rows), () => {
    expect run_command("demand books") == demand_table([
      "A,3,0,40.0,40.0,40.0,",
      "B,3,0,60.0,60.0,60.0,",
      "C,3,0,100.0,100.0,100.0,",
      "D,3,0,200.0,200.0,200.0,",
      "E,0,0,,60.0,60.0,no history",
      "F,0,0,,100.0,100.0,no history",
    ])
  })
}
