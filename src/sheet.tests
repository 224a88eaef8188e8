type Heading = agent | van | phone
type Headings = List<Heading> where 1 <= it.size <= 6

// The first row's agent, or none if the sheet is refused.
fn first_agent(text: Str) -> Text? {
  {
    var rows = Sheet(text)
    column = rows.column("agent")
    if rows.next() { "{rows.cell(column)}" } else { none }
  } catch _ {
    none
  }
}

test "a column is read just when it's there once, whatever the others are" (headings: Headings) {
  header = headings.map(heading => heading.name).join(",")
  row = headings.map(heading => "{heading.name} 1").join(",")
  is_clear = headings.count(heading => heading is :agent) == 1
  expect first_agent("{header}\n{row}\n") == if is_clear { "agent 1" } else { none }
}

test "a row with too few or too many cells is refused" {
  var rows = Sheet("agent,van\n\n{each("A", "A,V,", "A,V,x,y", ",,")}\n")
  expect rows.next() fails Mistake {
    line: 3,
    message: "a row has a different number of cells than the header",
  }
}
