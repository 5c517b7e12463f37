import ../rules/week { Leg, Turns, Week }
import ./reader { read_sheet }
import ./samples { good_row, headings, problems_in }

test "a cell's crews are read once each, in its order" {
  for (cell, crews) in [
    ("X/Y", "X,Y"),
    ("w + y", "W,Y"),
    ("Y/X/y/", "Y,X"),
    ("+Z//X + ann  lee/", "Z,X,ANN LEE"),
    ("Zoë/ZOE\u{308}\u{200b}+Zoe", "ZOË,ZOE"),
    ("X&Y, Z", "X&Y, Z"),
    ("/ + /", ""),
    ("X/tbd+-/NULL/TBD1", "X,TBD1"),
  ] {
    expect read_crews(cell).join(",") == crews
  }
}

test "N/A is no crew wherever it stands, but N and A can be crews" {
  for (cell, crews) in [
    ("n/a", ""),
    ("X/N/A", "X"),
    ("#N/A/X", "X"),
    ("X / n/a + Y", "X,Y"),
    ("N/A/N/A", ""),
    ("N/\u{200b}A", ""),
    ("ANN/A", "ANN,A"),
    ("N/AL", "N,AL"),
    ("A/N", "A,N"),
    ("N+A", "N,A"),
    ("N / A", "N,A"),
  ] {
    expect read_crews(cell).join(",") == crews
  }
}

table Entry | written: Str | name: Str {
  x         | "X"          | "X"
  small_x   | " x"         | "X"
  ann       | "Ann  Lee"   | "ANN LEE"
  al        | "al "        | "AL"
  blank     | ""           | ""
  dash      | "-"          | ""
  tbd       | "tbd"        | ""
  n_a       | "n/a"        | ""
  no_value  | "#N/A"       | ""
}

table Separator | written: Str {
  slash         | "/"
  plus          | "+"
  spaced_slash  | " / "
  spaced_plus   | " + "
}

test "a cell gives just the names in it, whatever is between them" (
  drawn: List<(Entry, Separator)>,
) {
  var cell = "", expected = List<Text>()
  for (entry, separator) in drawn {
    cell += "{entry.written}{separator.written}"
    if entry.name != "" and not expected.has(entry.name) { expected.push(entry.name) }
  }

  expect read_crews(cell) == expected
}

test "a cell with no separator is read as one name" (text: Text) {
  cell = text.replace("/", "").replace("+", "")
  expect read_crews(cell) == if read_assignment(cell) is some(name) { [name] } else { [] }
}

// The tests from here on read names as a part of a whole sheet.

test "a no-break space or an accented capital doesn't make another plane or crew" {
  sheet = read_sheet("""
    {headings}
    F1,G-ABC,Müller,1970-01-01 06:00,07:00,06:50,07:50
    F2,G-ABC\u{a0},MÜLLER,1970-01-01 07:30,08:30,08:20,09:20
    """)
  expect sheet.flights.map(it => "{it.aircraft}/{it.crews.join(",")}")
    == ["G-ABC/MÜLLER", "G-ABC/MÜLLER"]
}

// Ways to write a name that a reader wouldn't take for another.
table Respelling | usual: Str | written: Str {
  small_letter   | "Z"        | "z"
  small_accent   | "Ë"        | "ë"
  split_accent   | "Ë"        | "E\u{308}"
  two_spaces     | "7"        | " 7"
  no_break_space | " "        | "\u{a0}"
  space_before   | "Z"        | "\u{2009}Z"
  space_after    | "7"        | "7\u{a0}"
  zero_width     | "7"        | "7\u{200b}"
  direction_mark | "O"        | "\u{200e}O"
}

test "a name is the same however it's spelled, in each column that has one" (
  respellings: List<Respelling>,
) {
  var name = "ZOË 7"
  for it in respellings { name = name.replace(it.usual, it.written) }

  row = "{name},{name},{name},1970-01-01 06:00,07:00,06:10,07:05,{name},{name}"
  flight = read_sheet("{headings},from,to\n{row}").flights[0]
  for read in [flight.number, flight.aircraft, flight.crews.join(","), flight.from, flight.to] {
    expect read == "ZOË 7"
  }
}

test "a dash isn't a crew" {
  expect read_sheet("{headings}\n{good_row.replace("X", "-")}").flights[0].crews == []
}

test "a mark for nothing is read as an empty cell, in each column that connects flights" {
  mark = each("-", "--", "—", "?", ".", "n/a", "#N/A", "NULL", "\u{200e}")
  cell = each("G-ABC", "ANN", "EDI", "AMS")
  text = "{headings},from,to\nF1,G-ABC,ANN,1970-01-01 06:00,07:00,06:10,07:05,EDI,AMS"
  expect read_sheet(text.replace(cell, mark)) == read_sheet(text.replace(cell, ""))
}

test "one letter or digit makes a name, and a flight's number can be a mere mark" {
  crew = each("7", "李", "NA", "-A")
  row = "-,A,{crew},1970-01-01 06:00,07:00,06:10,07:05"
  expect read_sheet("{headings}\n{row}").flights.map(it => it.crews) == [[crew]]
}

fn legs_of(text: Str) -> List<Leg> { Week(read_sheet(text).flights, Turns {}).legs }

test "flights with TBD for a crew pass no delay to each other, though TBD1 is a crew" {
  (first, second, crews, by_crew, new) =
    each(("TBD", "tbd", ["", ""], 0, 60), ("TBD1", "TBD1", ["TBD1", "TBD1"], 55, 5))
  legs = legs_of("""
    {headings}
    A,N,{first},2027-03-01 08:00,09:00,09:00,10:00
    B,M,{second},2027-03-01 09:30,10:30,10:30,11:30
    """)
  expect (legs[1].split.inherited_by(:crew), legs[1].split.new) == (by_crew, new)
  expect legs.map(leg => leg.flight.crews.join(",")) == crews.map(it => "{it}")
}

test "a crew's cell is split, and an aircraft's isn't" {
  flight = read_sheet("{headings}\n{good_row.replace("A,X", "A/B+C,A/B+C")}").flights[0]
  expect flight.aircraft == "A/B+C" and flight.crews == ["A", "B", "C"]
}

test "TBA is no aircraft, but TBC and TBD are airports" {
  text = """
    {headings},from,to
    A,TBA,X,2027-03-01 08:00,09:00,09:00,10:00,EDI,LHR
    B,M,Y,2027-03-01 09:30,10:30,10:30,11:30,TBC,TBD
    """
  expect problems_in(text) == ["2: It has no aircraft."]
  expect read_sheet(text).flights.map(it => "{it.number} {it.from} {it.to}") == ["B TBC TBD"]
}

fn capitalized(word: Str, capitals: u8) -> Text {
  List
    .filled_by(word.size, at => {
      letter = word[at..at + 1]
      if (capitals >> at) & 1 == 1 { letter.upper_ascii() } else { letter.lower_ascii() }
    })
    .join("")
}

table Mark | written: Str {
  dash     | "-"
  n_a      | "N/A"
  no_value | "#N/A"
  null     | "NULL"
  tbd      | "TBD"
  tba      | "TBA"
  tbc      | "TBC"
}

type Assignment = name(Bool) | mark(Mark, u8)

// Returns a cell, and the same cell with any mark for nothing rubbed out.
fn cell_and_blank(assignment: Assignment) -> (Text, Text) {
  match assignment {
    :name(true) => ("TBD1", "TBD1")
    :name(false) => ("TBA 2", "TBA 2")
    :mark(mark, capitals) => (capitalized(mark.written, capitals), "")
  }
}

test "a mark for no aircraft or no crew is as good as a blank, and a name that has one in it isn't" (
  drawn: List<(Assignment, Assignment)>,
) {
  var marked = "{headings}", blanked = "{headings}"
  for at, (aircraft, crew) in drawn {
    (by_plane, by_crew) = (cell_and_blank(aircraft), cell_and_blank(crew))
    times = "2027-03-01 {at % 20}:00,{at % 20}:30,{at % 20}:20,{at % 20}:50"
    marked += "\nF{at},{by_plane.0},{by_crew.0},{times}"
    blanked += "\nF{at},{by_plane.1},{by_crew.1},{times}"
  }

  sheet = read_sheet(marked)
  expect sheet == read_sheet(blanked)
  expect sheet.flights.size == drawn.count(it => it.0 is :name(_))
  expect sheet.flights.count(it => it.crews != []) == drawn.count(it => it is (:name(_), :name(_)))
}

test "an airport or a flight's number may be TBD, TBA or TBC" (capitals: u8) {
  word = each("TBD", "TBA", "TBC")
  cell = capitalized(word, capitals)
  sheet = read_sheet("{headings},from,to\n{good_row.replace("F1", cell)},{cell},{cell}")
  expect sheet.flights.map(it => "{it.number} {it.from} {it.to}") == ["{word} {word} {word}"]
}
