const headings =
  "flight,aircraft,crew,planned departure,planned arrival,actual departure,actual arrival"

const good_row = "F1,A,X,1970-01-01 06:00,07:00,06:10,07:05"

fn problems_in(text: Str) -> List<Text> {
  read_sheet(text).problems.map(it => "{it.line}: {it.message}")
}

test "columns are found by their usual names, in any order and with any separator" {
  text = "Date,Tail #,ATD,ATA,STD,STA,Gate,Flt,Origin,Dest,Crew ID,Reason\r\n"
    + "1970-01-02, g-abc ,0010,0115,2350,0050,7,F1,edi,bhd,c1,Fog\r\n,,,\r\n"
  flight = Flight {
    number: "F1",
    aircraft: "G-ABC",
    crew: "C1",
    from: "EDI",
    to: "BHD",
    note: "Fog",
    planned: Times { departure: 2870, arrival: 2930 },
    actual: Times { departure: 2890, arrival: 2955 },
  }

  expect read_sheet(text.replace(",", each(",", "\t", ";"))) == Sheet { flights: [flight] }
}

test "empty cells keep their place between tabs" {
  sheet = read_sheet("{headings}\nF1,A,,1970-01-01 06:00,07:00,06:10,07:05".replace(",", "\t"))
  expect sheet.flights.map(it => (it.crew, it.delay())) == [("", 10)]
}

test "local times with offsets are moved to UTC" {
  sheet = read_sheet("{headings}\nF1,A,X,1970-01-01T10:00+01:00,09:55Z,10:20+01:00,10:15Z")
  expect sheet.is_utc and sheet.flights[0].actual == Times { departure: 560, arrival: 615 }
}

test "a bad row is left out with a reason, and the others are kept" {
  (row, why) = each(
    ("F2,,X,1970-01-01 08:00,09:00,08:00,09:00", "It has no aircraft."),
    ("F2,A,X,1970-01-01 08:00,09:00,,", "It has no actual times, so it's taken as canceled."),
    ("F2,A,X,1970-01-01 08:00,09:00,08:00", "It has no actual arrival."),
    ("F2,A,X,1970-01-01 08:00,09:00,08:00,07:55", "Its actual arrival isn't after its departure."),
    ("F2,A,X,08:00,09:00,08:00,09:00", "Its planned departure needs a date, such as 2027-01-05."),
    (
      "F2,A,X,1970-01-01 08:00,soon,08:00,09:00",
      "Its planned arrival, “soon”, isn't a time such as 2027-01-05 06:30 or 06:30.",
    ),
    (
      "F2,A,X,1970-01-01 08:00,09:00Z,08:00,09:00",
      "Only some of its times have an offset from UTC.",
    ),
    (
      "F2,A,X,1970-01-01 08:00Z,09:00Z,08:00Z,09:00Z",
      "Either all the rows need offsets from UTC, or none.",
    ),
    (
      "F2,A,X,1970-01-01 08:00,09:00,08:00,1971-01-01 09:00",
      "It has a time that's over 31 days from the middle of the other flights.",
    ),
    ("F2,A,X,1970-01-01 08:00,09:00,08:00,09:00,5", "It has more cells than there are headings."),
    (good_row, "It repeats an earlier row's flight."),
  )
  text = "{headings}\n{good_row}\n\n{row}"
  expect problems_in(text) == ["4: {why}"]
  expect read_sheet(text).flights.map(it => it.number) == ["F1"]
}

test "a sheet that can't be read at all says why" {
  expect problems_in("flight,tail,std,sta")
    == ["1: The first row has no heading for: actual departure, actual arrival."]
  expect problems_in("{headings},tail") == ["1: More than one heading means “aircraft”."]
  expect problems_in("{headings}\n\"F1,A") == ["2: This isn't valid CSV: a quote isn't closed."]
}

test "headings that can't be used are reported on their own line" {
  expect problems_in("\n\n{headings},tail") == ["3: More than one heading means “aircraft”."]
}

test "rows can't vanish between two ditto marks" {
  times = "1970-01-01 08:00,09:00,08:00,09:00"
  text = each(
    "{headings},note\n{good_row},Fog\nF2,B,X,{times},\"\nF3,C,X,{times},\"",
    "note,{headings}\nFog,{good_row}\n\",F2,B,X,{times}\n\",F3,C,X,{times}",
    "{headings}\n{good_row}\nF2,B,\",{times}\nF3,C,Y,{times}\nF4,D,\",{times}",
    "{headings}\n{good_row}\nF2,B,\",1970-01-01 08:00,09:00,,\nF3,C,\",{times}",
  )
  written = text.replace(",", each(",", "\t")).replace("\n", each("\n", "\r\n", "\r"))
  expect problems_in(written) == ["3: A quote here runs on into other rows, and would hide them."]
}

test "a quoted note can have several lines, with commas and times in them" {
  note = each("Fog, ice,\nwind, snow, hail, rain", "Slots:\n06:05, 06:10", "a,b,c,d,06:05,06:10")
  sheet = read_sheet("{headings},note\n{good_row},\"{note}\"")
  expect sheet.flights.map(it => it.note) == [note] and sheet.problems.is_empty()
}

test "no text makes the reader panic" (text: Text) {
  _ = read_sheet(text)
  _ = read_sheet("{headings}\n{good_row}{text}")
}

test "a flight that would run off the end of the calendar is refused" {
  expect problems_in("{headings}\nF1,A,X,9999-12-31 23:00,00:30,23:00,00:30")
    == ["2: Its year is out of range."]
  expect problems_in("{headings}\nF1,A,X,0000-01-01 00:00,01:00,23:55,01:00")
    == ["2: Its year is out of range."]
}
