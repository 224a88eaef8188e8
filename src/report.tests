import ./fit { Curve }
import ./fixtures { date_of }
import ./limits { Limit }
import ./plain
import ./sheet

fn quoted(cell: Str) -> Text { "\"{cell.replace("\"", "\"\"")}\"" }

// The quick table and the library's, for two agents of which the first has this id and name.
fn tables(id: Str, name: Str, bundles: Int, mean: F64) -> (Text?, Text) {
  two = network.read_agents(
    "agent,name,district,van\n{quoted(id)},{quoted(name)},हरदोई,V\nB,,D,V\n"
  )
  curve = Curve { mean, spread: 1.0 }
  demands = [Demand { ordinary: curve, market: curve, basis: :no_history }; 2]
  date = date_of("2027-01-08")
  promised = plain.on_one_van([Limit { maximum: 0 }, Limit {}])
  night = Night { network: two, demands, limits: promised, date, run: PrintRun(100, 0, 10) }
  lines = [night.line(Stop { agent: 0, bundles }), night.line(Stop { agent: 1, bundles: 3 })]
  (night.quick_table(lines), night.table(lines))
}

test "the quick table is the library's, at any width" {
  (id, bundles) = (each("A", "AGENT", "LUCKNOW 12"), each(0, 9, 99_999, 100_000, 100_000_000))
  (quick, plain) = tables(id, each("", "गुप्ता न्यूज़"), bundles, each(0.4, 999_999.5))
  expect quick == plain
}

test "the quick table is the library's or none, whatever is in an id or a name" (
  id: Text,
  name: Text,
) {
  (quick, plain) = tables("A{id}", name, 1, 5.0) catch sheet.Mistake(mistake) {
    expect name.has('\n') and mistake.message.contains("ditto mark")  // No agent has that name.
    return
  }

  expect quick is none or quick == plain
}

test "the quick table leaves unsafe names and wide ids to the library" {
  (id, name) =
    each(("A", "x\u{1b}y"), ("A", "x\ny"), ("A", "x\u{202e}"), ("A\u{7f}", ""), ("एज", ""))
  expect tables(id, name, 1, 5.0).0 is none
}

test "the library changes no character that's called safe" {
  for code in 0..0x2100 {
    text = "x{Char.of(u32(code)) else panic("it's below the surrogates")}"
    if is_safe(text) {
      expect unicode.format_table([[text + "y"]], []) == "{text}y\n"
    }
  }
}
