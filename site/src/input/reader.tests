import ./samples { good_row, headings, problems_in }

test "a bad row is left out with a reason, and the others are kept" {
  (row, why) = each(
    ("F2,,X,1970-01-01 08:00,09:00,08:00,09:00", "It has no aircraft."),
    ("F2,A,X,1970-01-01 08:00,09:00,,", "It has no actual times, so it's taken as canceled."),
    ("F2,A,X,1970-01-01 08:00,09:00,08:00", "It has no actual arrival."),
    ("F2,A,X,1970-01-01 08:00,09:00,08:00,07:55", "Its actual arrival isn't after its departure."),
    ("F2,A,X,08:00,09:00,08:00,09:00", "Its planned departure needs a date, such as 2027-01-05."),
    (
      "F2,A,X,1970-01-01 08:00,soon,08:00,09:00",
      "Its planned arrival, “soon”, isn't a time such as 2027-01-05 06:30 or 06:30.",
    ),
    (
      "F2,A,X,1970-01-01 08:00,09:00Z,08:00,09:00",
      "Only some of its times have an offset from UTC.",
    ),
    (
      "F2,A,X,1970-01-01 08:00Z,09:00Z,08:00Z,09:00Z",
      "Either all the rows need offsets from UTC, or none.",
    ),
    (
      "F2,A,X,1970-01-01 08:00,09:00,08:00,1971-01-01 09:00",
      "It has a time that's over 31 days from the middle of the other flights.",
    ),
    ("F2,A,X,1970-01-01 08:00,09:00,08:00,09:00,5", "It has more cells than there are headings."),
    (good_row, "It repeats an earlier row's flight."),
  )
  text = "{headings}\n{good_row}\n\n{row}"
  expect problems_in(text) == ["4: {why}"]
  expect read_sheet(text).flights.map(it => it.number) == ["F1"]
}

test "no text makes the reader panic" (text: Text) {
  _ = read_sheet(text)
  _ = read_sheet("{headings}\n{good_row}{text}")
}

type Fate = kept | left_out | skipped

// The kinds of line that a sheet may have. A # stands for the flight's number.
table Kind      | fate: Fate | written: Str {
  plain         | :kept      | "#,A,X,1970-01-02 08:00,09:00,08:10,09:10,Fog"
  short         | :kept      | "#,A,,1970-01-02 08:00,0900,0810,0910"
  quoted        | :kept      | `"#", "A" ,X,1970-01-02 08:00,09:00,08:10,09:10,5" of snow,,`
  two_lines     | :kept      | "#,A,X,1970-01-02 08:00,09:00,08:10,09:10,\"Fog,\nthen ice\""
  canceled      | :left_out  | "#,A,X,1970-01-02 08:00,09:00,,,"
  misspelled    | :left_out  | "#,A,X,1970-01-02 08:00,09:00,soon,09:10,"
  too_long      | :left_out  | "#,A,X,1970-01-02 08:00,09:00,08:10,09:10,Fog,ice"
  far_away      | :left_out  | "#,A,X,1971-01-02 08:00,09:00,08:10,09:10,"
  other_clock   | :left_out  | "#,A,X,1970-01-02 08:00Z,09:00Z,08:10Z,09:10Z,"
  only_a_note   | :left_out  | ",,,,,,,#"
  only_a_number | :left_out  | "#"
  empty         | :skipped   | ""
  empty_cells   | :skipped   | ", ,,"
}

test "each pasted row is in the week, or is listed by the line that it starts on" (
  kinds_above: List<Kind>,
  drawn: List<(Kind, u8)>,
  has_tabs: Bool,
  has_returns: Bool,
) {
  // Most of the rows are plain, since it's the majority that sets the sheet's clock and its middle.
  rows = drawn.map(((kind, number)) => (kind, "F{number % 8}"))
    + List.filled_by(drawn.size + 1, at => (Kind.plain, "P{at}"))

  above = kinds_above.filter(it => it.fate == :skipped).map(it => "{it.written}\n").join("")
  var text = "{above}{headings},note", kept = List<Text>(), listed = List<Int>()
  for (kind, number) in rows {
    text += "\n"
    if kind.fate == :kept and not kept.has(number) {
      kept.push(number)
    } else if kind.fate != :skipped {
      listed.push(text.bytes.count(it => it == '\n') + 1)
    }

    text += kind.written.replace("#", number)
  }

  if has_tabs { text = text.replace(",", "\t") }
  if has_returns { text = text.replace("\n", "\r\n") }
  sheet = read_sheet(text)
  expect sheet.flights.map(it => it.number) == kept
  expect sheet.problems.map(it => Int(it.line)) == listed
}
