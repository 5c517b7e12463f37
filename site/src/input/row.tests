import ./reader { read_sheet }
import ./samples { good_row, headings, problems_in }

test "local times with offsets are moved to UTC" {
  sheet = read_sheet("{headings}\nF1,A,X,1970-01-01T10:00+01:00,09:55Z,10:20+01:00,10:15Z")
  expect sheet.is_utc and sheet.flights[0].actual == Times { departure: 560, arrival: 615 }
}

test "no kind of space around a cell changes it" {
  space = each(" ", "\u{a0}", "\u{202f}", "\u{3000}")
  text = "{headings},note\n{good_row},Fog"
  expect read_sheet(text.replace(",", "{space},{space}")) == read_sheet(text)
}

test "a flight that would run off the end of the calendar is refused" {
  expect problems_in("{headings}\nF1,A,X,9999-12-31 23:00,00:30,23:00,00:30")
    == ["2: Its year is out of range."]
  expect problems_in("{headings}\nF1,A,X,0000-01-01 00:00,01:00,23:55,01:00")
    == ["2: Its year is out of range."]
}
