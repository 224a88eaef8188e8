// Compares the printed lists with those of the plain version, on drawn books.
import random
import server/scenarios { run_command }
import ../fixtures { books_of }
import ../main { with_books, write_limits_and_vans }
import ../plain { Day }

// Adds an agent's rows for January, and returns the days that say something. Both kinds of day
// begin with returns, so that no gap has to be filled.
fn add_any_month(edit rng: random.Rng, edit rows: Text, agent: Int) -> List<Day> {
  usual = rng.between(5, 120)
  var days = List<Day>()
  for day in 1..=rng.between(2, 20) {
    is_market = day % 7 == 1  // a Friday
    readers = usual + rng.below(15) + if is_market { 20 } else { 0 }
    delivered = if day <= 2 { readers + 3 } else { usual + 10 * rng.below(3) }
    sold = min(readers, delivered)
    rows.add("2027-01-{day.zero_pad(2)},A{agent},{delivered},")
    if day > 2 and rng.chance(0.1) {
      rows.add("{delivered},no\n")
    } else {
      rows.add("{delivered - sold},\n")
      days.push(Day { is_market, sold, is_sellout: sold == delivered })
    }
  }

  days
}

// What a line of a packing list gives to a van or an agent.
fn load_on(line: Str) -> Text? {
  match line.words().list() {
    ["Van", van, _, bundles, ..] => "{van} {bundles}"
    [bundles, copies, _, agent, "D", ..] => "{agent} {bundles} {copies}"
    else => none
  }
}

fn expect_plain_lists(seed: u32, is_market: Bool, has_limits: Bool, serves_all: Bool = false) {
  var rng = random.new(seed), stands = "", rows = ""
  (count, size, reserve) = (rng.between(1, 20), rng.between(5, 30), rng.below(40))
  is_short = serves_all and rng.chance(0.7)
  bundles = rng.below(if is_short { 3 * count } else { 150 * count / size })
  curves = List.filled_by(count, agent => {
    stands.add("A{agent},D,V{agent % 3} ")
    fitted = plain.fit_one(add_any_month(edit rng, edit rows, agent))
    (if is_market { fitted.market } else { fitted.ordinary }) else panic("it has both kinds")
  })

  vans = min(count, 3)
  promised = if has_limits {
    plain.any_limits(edit rng, count, vans, 200)
  } else {
    plain.no_limits(count)
  }

  with_books(books_of(stands, "D,friday", [rows], names: List<Str>.filled(count, "")), () => {
    if has_limits { write_limits_and_vans(promised) }
    date = if is_market { "2027-01-22" } else { "2027-01-23" }
    total = bundles * size + reserve
    found = run_command(
      "plan books --date {date} --print-run {total} --bundle {size} --reserve {reserve}"
        + if serves_all { " --serve-all" } else { "" }
    )

    held = plain.hand_out(curves, promised, bundles, size, serves_all) else {
      expect has_limits and found.exit_code == 2 and found.stdout == ""
      return
    }

    var expected = List<Text>()
    for van in 0..vans {
      stops = List.filled_by(count, agent => agent).filter(agent => agent % 3 == van)
      expected.push("V{van}, {stops.sum(agent => held[agent])}")
      for agent in stops { expected.push("A{agent} {held[agent]} {held[agent] * size}") }
    }

    printed = found.stdout
    expect printed.ends_with("Allocated {bundles * size} + reserve {reserve} = print run {total}\n")
    expect printed.lines().filter_map(line => load_on(line)) == expected
  })
}

test "the printed lists match the plain version" (seed: u32, is_market: Bool) with scenarios {
  expect_plain_lists(seed, is_market, has_limits: false)
}

test "lists with limits match the plain version, or both refuse" (seed: u32, is_market: Bool)
    with scenarios {
  expect_plain_lists(seed, is_market, has_limits: true)
}

test "lists that serve all match the plain version" (seed: u32, has_limits: Bool) with scenarios {
  expect_plain_lists(seed, is_market: false, has_limits: has_limits, serves_all: true)
}
