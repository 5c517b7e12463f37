import ./reader { read_sheet }
import ./samples { good_row, headings, problems_in }

const runs_on = "A quote here runs on into other rows, and would hide them. If it's a note of several lines, put the note on one line."

test "rows can't vanish between two ditto marks" {
  times = "1970-01-01 08:00,09:00,08:00,09:00"
  text = each(
    "{headings},note\n{good_row},Fog\nF2,B,X,{times},\"\nF3,C,X,{times},\"",
    "note,{headings}\nFog,{good_row}\n\",F2,B,X,{times}\n\",F3,C,X,{times}",
    "{headings}\n{good_row}\nF2,B,\",{times}\nF3,C,Y,{times}\nF4,D,\",{times}",
    "{headings}\n{good_row}\nF2,B,\",1970-01-01 08:00,09:00,,\nF3,C,\",{times}",
  )
  written = text.replace(",", each(",", "\t")).replace("\n", each("\n", "\r\n", "\r"))
  expect problems_in(written) == ["3: {runs_on}"]
}

test "nor after a quote in the headings, or one that's closed in an earlier column" {
  times = "1970-01-01 08:00,09:00,08:00,09:00"
  (text, line) = each(
    ("{headings},\"note\n{good_row},Snow 5\"\nF2,B,X,{times},", 1),
    ("{headings},note\n{good_row},Fog\nF2,B,X,{times},\"\nF3,\",X,{times},", 3),
  )
  expect problems_in(text) == ["{line}: {runs_on}"]
}

test "wherever a quote opens and a later row closes it, the sheet is refused at the first" (
  has_ditto_marks: Bool,
) {
  rows = List.filled_by(4, n => "F{n},A,X,1970-01-01 06:00,07:00,06:10,07:05,Fog")
  first_column = each(0..8)
  grid = csv.rows("{headings},note\n{rows.join("\n")}", ',')
    .map(row => row[first_column..] + row[..first_column])

  (opens, closes) = each((0, 1), (0, 2), (1, 2), (1, 3), (3, 4))
  for from in 0..8 {
    for to in 0..8 {
      var cells = copy grid
      cells[opens][from] = if has_ditto_marks { "\"" } else { "\"{grid[opens][from]}" }
      cells[closes][to] = if has_ditto_marks { "\"" } else { "{grid[closes][to]}\"" }
      sheet = read_sheet(cells.map(row => row.join(",")).join("\n"))
      expect sheet.flights.is_empty() and sheet.problems.map(it => Int(it.line)) == [opens + 1]
    }
  }
}

test "a heading can have several lines" {
  wrapped = headings.replace("planned departure", "\"Planned\ndeparture\"")
  expect read_sheet("{wrapped},\"Seats,\n2027\"\n{good_row}")
    == read_sheet("{headings}\n{good_row}")
}

test "a quoted note can have several lines, with commas and times in them" {
  note = each("Fog, ice,\nwind, snow, hail, rain", "Slots:\n06:05, 06:10", "a,b,c,d,06:05,06:10")
  sheet = read_sheet("{headings},note\n{good_row},\"{note}\"")
  expect sheet.flights.map(it => it.note) == [note] and sheet.problems.is_empty()
}

test "a note of two lines that lists numbers is kept between tabs, and refused between commas" {
  note = "Held for passengers from\n101, 204, 315, 422, 530"
  cells = "{headings},note\nA,N,X,2027-03-01 08:00,09:00,08:10,09:10,"
  expect read_sheet("{cells.replace(",", "\t")}\"{note}\"").flights.map(it => it.note[..]) == [note]
  expect problems_in("{cells}\"{note}\"") == ["2: {runs_on}"]
}
