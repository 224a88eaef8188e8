// The names of districts and vans, which are the groups that an agent belongs to.
//
// Two spellings name the same group if they differ only in the case of A to Z, in invisible
// characters, in the spaces around them or in how a nukta is typed. A name that has nothing else is
// blank. A group is printed in its first spelling, in NFC.
import unicode
import ./labels { Index }
import ./sheet { Sheet }

// A name is read as if these characters weren't there.
fn without_invisibles(name: Str) -> Text {
  var visible = ""
  for c in name.chars {
    if c is not '\u{ad}' | '\u{200b}'..='\u{200f}' | '\u{2060}' | '\u{feff}' {
      visible.push_char(c)
    }
  }

  visible
}

// Two spellings name the same group if their keys are equal.
// An invisible character may have kept a space from being trimmed, or a letter from its nukta.
pub fn key_of(name: Str) -> Text {
  if name.is_ascii() { return name.lower_ascii() }
  unicode.nfc(unicode.trim(without_invisibles(name))).lower_ascii()
}

fn looks_blank(cell: Str) -> Bool { without_invisibles(cell).is_blank() }

// A sheet's column of districts or vans. `heading` is "district" or "van".
pub type GroupColumn { position: Int, heading: Text }

// From now on the sheet skips a row that has nothing but invisible characters in this column.
pub fn GroupColumn.new(edit sheet: Sheet, heading: Str) -> GroupColumn {
  position = sheet.column(heading)
  sheet.set_blank_test(position, looks_blank)
  GroupColumn { position, heading }
}

// The name in the sheet's current row. A blank one is a mistake.
pub fn GroupColumn.name_in(self, sheet: Sheet) -> Text {
  name = unicode.nfc(sheet.cell(@position))
  if key_of(name).is_empty() { fail sheet.mistake("the {@heading} is blank") }
  name
}

// The districts or the vans. `names` has the first spelling of each of the `keys`. Working out a
// name is slow, so `positions` has the answer for each of the `spellings` that have been seen.
pub type Groups {
  pub readonly names: List<Text> = [],
  pub readonly keys: Index = Index(),
  spellings: Index = Index(),
  positions: List<u32> = [],
}

pub fn Groups.new() -> Groups { Groups {} }

// Returns the group's position, which is the next one if it's new.
fn Groups.add(edit self, name: Str) -> u32 {
  at = @keys.add(key_of(name))
  if at == @names.size { @names.push(name) }
  u32(at)
}

// Adds the group that the sheet's current row names, and returns its position.
pub fn Groups.add_from(edit self, sheet: Sheet, column: GroupColumn) -> u32 {
  spelling = @spellings.add(sheet.cell(column.position))
  if spelling == @positions.size { @positions.push(@add(column.name_in(sheet))) }

  @positions[spelling]
}

// Adds the other's groups, and returns their positions here.
pub fn Groups.join(edit self, other: Groups) -> List<u32> { other.names.map(name => @add(name)) }
