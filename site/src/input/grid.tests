import ./reader { read_sheet }
import ./samples { good_row, headings, problems_in }

test "empty cells keep their place between tabs" {
  sheet = read_sheet("{headings}\nF1,A,,1970-01-01 06:00,07:00,06:10,07:05".replace(",", "\t"))
  expect sheet.flights.map(it => (it.crews.size, it.delay())) == [(0, 10)]
}

test "an empty row of a spreadsheet can be copied along above the headings" {
  expect problems_in(",,,,,,\n{headings}\n{good_row}".replace(",", "\t")).is_empty()
}

test "a sheet that isn't valid CSV says why" {
  expect problems_in("{headings}\n\"F1,A") == ["2: This isn't valid CSV: a quote isn't closed."]
}
