import unicode
import ../rules/flight { Flight, Times }
import ../rules/week { Turns, Week }
import ./samples { good_row, headings, problems_in }
import ./reader { read_sheet }
import ./sheet { Problem, Sheet }

// What a heading may have around and between its letters, and whether a reader sees it part them.
table Filler     | parts: Bool | written: Str {
  nothing        | false       | ""
  digit          | false       | "1"
  zero_width     | false       | "\u{200b}"
  soft_hyphen    | false       | "\u{ad}"
  space          | true        | " "
  no_break_space | true        | "\u{a0}"
  line_break     | true        | "\n"
  slash          | true        | "/"
  wide_slash     | true        | "\u{ff0f}"
  dot            | true        | "."
  dot_and_space  | true        | ". "
  hyphen         | true        | "-"
  dash           | true        | "–"
  underscore     | true        | "_"
  plus           | true        | "+"
}

fn names_for(column: Column) -> List<Text> {
  "{column.name.replace("_", "")} {column.other_names}".words().list().map(name => "{name}")
}

test "a name means its column however it's written, but T and O apart mean nothing" (
  before: Filler,
  after: Filler,
  has_capitals: Bool,
) {
  for column in Column.all {
    for name in names_for(column) {
      for between in Filler.all {
        letters = List.filled_by(name.size, at => name[at..at + 1])
        heading = "{before.written}{letters.join(between.written)}{after.written}"
        meant = column_headed(if has_capitals { unicode.upper(heading) } else { heading })
        expect meant == if name == "to" and between.parts { none } else { some(column) }
      }
    }
  }
}

test "columns are found by their usual names, in any order and with any separator" {
  text = "Date,Tail #,ATD,ATA,STD,STA,Gate,Flt,Origin,Dest,Crew ID,Reason\r\n"
    + "1970-01-02, g-abc ,0010,0115,2350,0050,7,F1,edi,bhd,c1,Fog\r\n,,,\r\n"
  flight = Flight {
    number: "F1",
    aircraft: "G-ABC",
    crews: ["C1"],
    from: "EDI",
    to: "BHD",
    note: "Fog",
    planned: Times { departure: 2870, arrival: 2930 },
    actual: Times { departure: 2890, arrival: 2955 },
  }

  expect read_sheet(text.replace(",", each(",", "\t", ";"))) == Sheet { flights: [flight] }
}

test "headings that can't be used are reported on their own line" {
  expect problems_in("\n\n{headings},tail")
    == ["3: More than one heading means “aircraft”: “aircraft” and “tail”."]
}

test "a sheet with missing or clashing headings says why" {
  expect problems_in("flight,tail,std,sta")
    == ["1: The first row has no heading for: actual departure, actual arrival."]
  expect problems_in("{headings},tail")
    == ["1: More than one heading means “aircraft”: “aircraft” and “tail”."]
}

const first_export = "date,flight,aircraft,std,sta,atd,ata\n2027-03-01,A,N,06:00,08:00,06:05,08:05"

const other_headings =
  "Its headings differ from the first row's. Give every export the same columns, in the same order."

test "a second export whose columns are in another order gets the sheet refused" {
  sheet = read_sheet("""
    {first_export}
    date,flight,aircraft,std,atd,sta,ata
    2027-03-02,B,N,06:00,06:10,08:00,08:10
    """)
  expect sheet.flights.map(it => it.delay()) == []
  expect sheet.problems == [Problem { line: 3, message: other_headings }]
}

test "a second export with other names for the same columns only loses its headings" {
  sheet = read_sheet("""
    {first_export}
    Date,Flt,Tail,STD,STA,ATD,ATA
    2027-03-02,B,N,06:00,08:00,06:10,08:10
    """)
  expect Week(sheet.flights, Turns {}).legs.map(it => (it.flight.number[..], it.split.new))
    == [("A", 5), ("B", 10)]
  expect sheet.problems.map(it => Int(it.line)) == [3]
}

// How one export's columns may differ from another's. A column that's none is of no use here.
type Rearrangement = swap(u8, u8) | insert(u8, Column?) | replace(u8, Column?) | pad | drop_last

fn rearranged(take columns: List<Column?>, changes: [Rearrangement]) -> List<Column?> {
  for change in changes {
    match change {
      :swap(one, other) => columns.swap(Int(one) % columns.size, Int(other) % columns.size)
      :insert(at, column) => columns.insert(Int(at) % (columns.size + 1), column)
      :replace(at, column) => columns[Int(at) % columns.size] = column
      :pad => columns.push(none)
      :drop_last => columns.truncate(max(1, columns.size - 1))
    }
  }

  columns
}

table cell_under(column: Column) -> Str {
  :flight            => "#"
  :aircraft          => "N"
  :crew              => "X"
  :from              => "EDI"
  :to                => "LHR"
  :date              => "2027-03-01"
  :planned_departure => "2027-03-01 06:00"
  :planned_arrival   => "08:00"
  :actual_departure  => "06:10"
  :actual_arrival    => "08:15"
  :note              => "Fog"
}

// Headings, in one of their spellings, and a flight under them.
fn export_of(columns: [Column?], number: Str, spelling: u8) -> Text {
  names = columns.map(it => {
    column = it else return if spelling % 2 == 0 { "Gate" } else { "" }
    spellings = names_for(column)
    name = spellings[Int(spelling) % spellings.size]
    if spelling % 3 == 0 { name.upper_ascii() } else { name }
  })

  cells = columns.map(it => if it is some(column) { cell_under(column) } else { "7" })
  "{names.join(",")}\n{cells.join(",").replace("#", number)}"
}

test "a later export's flights are read as they would be alone, or the sheet is refused" (
  swaps: List<(u8, u8)>,
  extras: List<Column?>,
  changes: (Rearrangement?, Rearrangement?),
  spellings: (u8, u8),
) {
  needed = Column.all.filter(it => it.is_needed).map(it => some(it))
  first = rearranged(
    Set.of(needed + copy extras).into_list(),
    swaps.map(((one, other)) => Rearrangement.swap(one, other)),
  )
  last = rearranged(first, [changes.0, changes.1].filter_map(it => it))
  exports = [
    export_of(first, "A", spellings.0),
    export_of(first, "B", spellings.1),
    export_of(last, "C", spellings.1),
  ]

  sheet = read_sheet(exports.join("\n\n"))
  place_of = Column.all.map(it => (first.find(it), last.find(it), last.count(other => other == it)))
  if not needed.all(it => last.has(it)) {
    expect sheet.flights.size >= 2
  } else if place_of.all(((was, now, count)) => was == now and count <= 1) {
    alone = exports.flat_map(it => read_sheet(it).flights)
    expect alone.size == 3

    // A row can't be longer than the first, even by cells that are of no use.
    expect sheet.flights == alone[..if last.size > first.size { 2 } else { 3 }]
    expect sheet.problems.map(it => Int(it.line))[..2] == [4, 7]
  } else {
    expect sheet == Sheet { problems: [Problem { line: 7, message: other_headings }] }
  }
}

test "two headings for the destination are both named" {
  expect problems_in("date,flight,aircraft,from,destination,std,sta,atd,To,ata")
    == ["1: More than one heading means “to”: “destination” and “To”."]
}

test "each heading that clashes is named as it's written, and no other is" (
  extras: List<(Column, u8)>,
) {
  var written = Column.all.map(it => (it, "{it.label()} 0"))
  for at, (column, spelling) in extras {
    spellings = names_for(column)
    written.push((column, "{spellings[Int(spelling) % spellings.size].upper_ascii()} #{at}"))
  }

  refusal = problems_in(written.map(it => it.1).join(",")).join("")
  for (column, heading) in written {
    expect refusal.contains("“{heading}”") == extras.any(it => it.0 == column)
  }
}
