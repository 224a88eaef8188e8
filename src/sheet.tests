import random

type Heading = agent | van | phone
type Headings = List<Heading> where 1 <= it.size <= 6

// The first row's agent, or none if the sheet is refused.
fn first_agent(text: Str) -> Text? {
  {
    var sheet = Sheet(text)
    column = sheet.column("agent")
    if sheet.next() { "{sheet.cell(column)}" } else { none }
  } catch _ {
    none
  }
}

test "a column is read just when it's there once, whatever the others are" (headings: Headings) {
  header = headings.map(heading => heading.name).join(",")
  row = headings.map(heading => "{heading.name} 1").join(",")
  is_clear = headings.count(heading => heading is :agent) == 1
  expect first_agent("{header}\n{row}\n") == if is_clear { "agent 1" } else { none }
}

test "a row with too few or too many cells is refused" {
  var sheet = Sheet("agent,van\n\n{each("A", "A,V,", "A,V,x,y", ",,")}\n")
  expect sheet.next() fails Mistake {
    line: 3,
    message: "a row has a different number of cells than the header",
  }
}

// The line on which each row begins.
fn row_lines(text: Str) -> List<Int?> {
  var sheet = Sheet(text), lines = List<Int?>()
  while sheet.next() { lines.push(sheet.mistake("").line) }
  lines
}

const dittos: List<Text> = ["\"", "\" ", "\"\t\u{a0}"]

// Cells that are near to being ditto marks, and aren't.
const notes: List<Text> = [
  "x",
  "\"x\"",
  "\" , x\"",
  "\"rain,\nall day\"",
  "\" x\n\n,\"",
  "\"\"\"\n\"",
  "\"ठीक\n\"",
]

test "every row is read, or else the first with a ditto mark is refused" (seed: u32) {
  var rng = random.new(seed), text = "a,b,c\n", starts = List<Int?>(), ditto: (Int, Int)? = none
  share = [0.0, 0.1, 0.4][rng.below(3)]
  for _ in 0..rng.between(1, 6) {
    if rng.chance(0.2) { text.add("\n") }
    start = text.count("\n") + 1
    starts.push(start)
    for ending in [",", ",", "\n"] {
      is_ditto = rng.chance(share)
      if is_ditto and ditto is none { ditto = (start, text.size) }
      text.add(if is_ditto { dittos[rng.below(3)] } else { notes[rng.below(notes.size)] })
      text.add(ending)
    }
  }

  typed = text.replace("\n", if rng.chance(0.5) { "\r\n" } else { "\n" })
  found = row_lines(typed) catch mistake {
    expect ditto is not none
    (start, at) = ditto else return

    // If another quote on its line closes it, it's a mistake of another kind.
    if not text[at + 1..].cut('\n').0.has('"') { expect mistake.line == start }
    return
  }

  expect ditto is none and found == starts
}
