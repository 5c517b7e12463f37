import unicode
import ./input/invented { invent_week }
import ./input/reader { read_sheet }
import ./rules/examples { hop, morning }
import ./rules/flight { Flight }
import ./rules/week { Turns }
import ./input/sheet { Sheet }

test "a saved report reads back as the same flights, and holds no formula" (is_utc: Bool) {
  var flights = invent_week(:fog)
  flights[0].note = `=1+1, "or so"`
  week = Week(flights, Turns {})
  text = to_csv(week, is_utc)
  expect text.contains("'=1+1")
  expect read_sheet(text) == Sheet { flights: week.legs.map(leg => leg.flight), is_utc }
}

test "each result is saved under its own heading" {
  rows = csv.rows(to_csv(Week(morning(), Turns {}), false), ',')
  expect rows.map(row => "{row[0]}|{row[10..].join("|")}") == [
    "flight|delay|inherited|new|absorbed|inherited via|inherited from",
    "B10|5|0|5|0||",
    "A0|60|0|60|0||",
    "B110|35|35|0|25|crew|A0, Thu 1 00:00",
    "A100|60|50|10|10|plane|A0, Thu 1 00:00",
    "A220|45|45|0|30|plane|A100, Thu 1 01:40",
    "B300|8|0|8|35||",
  ]
}

// What a note may have in it that could be taken for the sheet's own layout, or for a formula.
table Piece  | written: Str                | saved: Str {
  lf         | "\n"                        | " "
  cr         | "\rx"                       | " x"
  cr_lf      | "\r\n"                      | " "
  cr_cr_lf   | "\r\r\n"                    | "  "
  lf_cr      | "\n\rx"                     | "  x"
  numbers    | "101, 204, 315, 422, 530"   | "101, 204, 315, 422, 530"
  row        | "F,A,06:00,0700,06:10,0710" | "F,A,06:00,0700,06:10,0710"
  comma      | ","                         | ","
  semicolons | ";a;b;"                     | ";a;b;"
  tabs       | "\ta\tb\t"                  | "\ta\tb\t"
  bar        | "|"                         | "|"
  quote      | `"`                         | `"`
  apostrophe | "'"                         | "'"
  backslash  | `\`                         | `\`
  formula    | "=1"                        | "=1"
  minus      | "-"                         | "-"
  space      | " "                         | " "
}

// Downloads flights that have these notes, and checks that they open again. Returns each note as
// it's written in the file, and as it's read back.
fn download_and_open(notes: [Text]) -> List<(Text, Text)> {
  flights = List.filled_by(notes.size, at => Flight { ..hop("A", "X", 90 * at), note: notes[at] })
  text = to_csv(Week(flights, Turns {}), false)
  (rows, sheet) = (csv.rows(text, ','), read_sheet(text))
  expect sheet.problems == []
  expect sheet.flights.map(it => Flight { ..it, note: "" })
    == flights.map(it => Flight { ..it, note: "" })
  List.filled_by(notes.size, at => (csv.unescape_formula(rows[at + 1][9]), sheet.flights[at].note))
}

test "a download opens again whatever its notes are, with a space for each line break" (
  drawn: List<List<Piece>>,
) {
  notes = drawn.map(pieces => pieces.map(it => it.written).join(""))
  for at, (in_file, read) in download_and_open(notes) {
    expect in_file == drawn[at].map(it => it.saved).join("")

    // The reader trims a cell before it looks for a spreadsheet's ' marks, and so may misjudge one
    // in a note that has space at an end.
    if in_file == unicode.trim(in_file) {
      expect read == in_file
    } else {
      expect unicode.trim(read.replace("'", "")) == unicode.trim(in_file.replace("'", ""))
    }
  }
}

// The separator is guessed from the first twenty rows, which a note in each of them could sway.
test "no text gets a download refused, even as the note of every row" (
  pieces: List<Piece>,
  text: Text,
) {
  note = "{pieces.map(it => it.written).join("")}{text}"
  for (in_file, _) in download_and_open(List.filled(each(1, 25), note)) {
    expect not in_file.has('\n') and not in_file.has('\r')
  }
}

test "the ranking's download guards a name just as the flights' download guards a note" (
  pieces: List<Piece>,
) {
  name = pieces.map(it => it.saved).join("")
  row = CauseRow {
    id: "",
    choice: :flight(0),
    name,
    detail: "",
    own: 1,
    knock_on: 2,
    total: 3,
    delays: 4,
    flights_hit: 5,
  }

  text = ranking_to_csv([row], Period { start: 0, end: 60 }, :felt, true)
  flights = to_csv(Week([Flight { ..hop("A", "X", 0), note: name }], Turns {}), true)
  expect text.starts_with("\u{feff}name,")
  expect csv.rows(text, ',')[1][0] == csv.rows(flights, ',')[1][9]
  expect csv.rows(text, ',')[1][1..].join("|")
    == "1|2|3|4|5|1970-01-01 00:00Z|1970-01-01 01:00Z|felt"
}

// Names that could run together into a mark for nothing, or be taken for a formula or two cells.
table Crew | written: Str {
  n        | "N"
  hash_n   | "#N"
  a        | "A"
  minus    | "-1"
  formula  | "=X"
  guarded  | "'=X"
  comma    | `LEE, "AL"`
}

test "a download opens again with the same crews, in the same order" (drawn: List<List<Crew>>) {
  flights = List.filled_by(drawn.size, at => {
    Flight { ..hop("A", "", 90 * at), crews: Set.of(drawn[at]).map(it => "{it.written}") }
  })

  expect read_sheet(to_csv(Week(flights, Turns {}), false)) == Sheet { flights }
}

test "crews called N and A aren't written as N/A" {
  week = Week([hop("A", "X N A", 0), hop("A", "A N", 90)], Turns {})
  expect csv.rows(to_csv(week, false), ',').map(row => row[2]) == ["crew", "X/N / A", "A/N"]
}
