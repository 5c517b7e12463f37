import ./reader { read_sheet }
import ./samples { good_row, headings, problems_in }

test "a row is a repeat only if its number, aircraft and planned departure all are" {
  rows = [
    good_row,
    "F2,A,X,1970-01-01 06:00,07:00,06:10,07:05",
    "F1,B,X,1970-01-01 06:00,07:00,06:10,07:05",
    "F1,A,X,1970-01-01 06:01,07:00,06:10,07:05",
    "F1,a,Y,1970-01-01 06:00,07:30,06:20,07:45",
  ]
  expect problems_in("{headings}\n{rows.join("\n")}") == ["6: It repeats an earlier row's flight."]
}

test "a flight may be 31 days from the middle, on either side, and not a minute more" {
  (times, is_kept) = each(
    ("1969-12-01 06:00,07:00,06:00,07:00", true),
    ("1969-12-01 05:59,07:00,06:00,07:00", false),
    ("1969-12-01 06:00,07:00,05:59,07:00", false),
    ("1970-02-01 05:00,06:00,05:00,06:00", true),
    ("1970-02-01 05:00,06:01,05:00,06:00", false),
  )
  sheet = read_sheet("{headings}\nF0,A,X,{times}\n{good_row}\n{good_row.replace("F1", "F2")}")
  expect sheet.flights.map(it => it.number).join(" ") == if is_kept { "F0 F1 F2" } else { "F1 F2" }
}
