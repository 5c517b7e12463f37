// Flights are connected by the names of their planes and crews, so each needs just one spelling.
import unicode

// Case, extra spaces and characters that can't be seen don't matter.
pub fn standard_spelling(written: Str) -> Text {
  unicode.nfc(unicode.upper(unicode.words(visible_part(written)).join(" ")))
}

pub fn visible_part(written: Str) -> Text {
  var visible = ""
  for letter in written.chars {
    if not unicode.is_default_ignorable(letter) { visible.push_char(letter) }
  }

  visible
}

// Returns none for a dash or another mark for nothing, which would connect all the flights that
// have it.
pub fn read_name(written: Str) -> Text? {
  claim if result is some(it) { it is not "" | "N/A" | "#N/A" | "NULL" }

  name = standard_spelling(written)
  if name is "N/A" | "#N/A" | "NULL" { return none }
  for letter in name.chars {
    if unicode.is_letter(letter) or unicode.is_digit(letter) { return name }
  }

  none
}

// Also returns none for an aircraft or a crew that's still to be decided. An airport's code may be
// the same three letters.
pub fn read_assignment(written: Str) -> Text? {
  name = try read_name(written)
  if name is "TBD" | "TBA" | "TBC" { none } else { name }
}

pub spec fn names_nothing(name: Str) -> Bool {
  name is "" | "N/A" | "#N/A" | "NULL" | "TBD" | "TBA" | "TBC"
}

// Returns the crews that a cell names, once each and in its order.
pub fn read_crews(cell: Str) -> List<Text> {
  claim every name in result { not names_nothing(name) }
  claim result.all_distinct(name => name)

  var crews = Set<Text>()
  for part in cell.split('+') {
    invariant every name in crews { not names_nothing(name) }

    pieces = part.split('/').list()
    for at, piece in pieces {
      if at > 0 and spell_a_mark(pieces[at - 1], piece) { continue }
      if at + 1 < pieces.size and spell_a_mark(piece, pieces[at + 1]) { continue }
      if read_assignment(piece) is some(name) { crews.add(name) }
    }
  }

  crews.into_list()
}

// Writes crews as a cell that's read back as the same ones, even if they're called N and A.
pub fn join_crews(crews: [Text]) -> Text {
  var cell = ""
  for at, name in crews {
    if at > 0 {
      cell += if spell_a_mark(crews[at - 1], name) { " / " } else { "/" }
    }

    cell += name
  }

  cell
}

// The slash in N/A isn't a separator, or crews called N and A would connect all that have it.
fn spell_a_mark(before: Str, after: Str) -> Bool {
  standard_spelling("{before}/{after}") is "N/A" | "#N/A"
}
