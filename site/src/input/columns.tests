import unicode

// What a heading may have around and between its letters, and whether a reader sees it part them.
table Filler     | parts: Bool | written: Str {
  nothing        | false       | ""
  digit          | false       | "1"
  zero_width     | false       | "\u{200b}"
  soft_hyphen    | false       | "\u{ad}"
  space          | true        | " "
  no_break_space | true        | "\u{a0}"
  line_break     | true        | "\n"
  slash          | true        | "/"
  wide_slash     | true        | "\u{ff0f}"
  dot            | true        | "."
  dot_and_space  | true        | ". "
  hyphen         | true        | "-"
  dash           | true        | "–"
  underscore     | true        | "_"
  plus           | true        | "+"
}

pub fn names_for(column: Column) -> List<Text> {
  "{column.name.replace("_", "")} {column.other_names}".words().list().map(name => "{name}")
}

test "a name means its column however it's written, but T and O apart mean nothing" (
  before: Filler,
  after: Filler,
  has_capitals: Bool,
) {
  for column in Column.all {
    for name in names_for(column) {
      for between in Filler.all {
        letters = List.filled_by(name.size, at => name[at..at + 1])
        heading = "{before.written}{letters.join(between.written)}{after.written}"
        meant = column_headed(if has_capitals { unicode.upper(heading) } else { heading })
        expect meant == if name == "to" and between.parts { none } else { some(column) }
      }
    }
  }
}
