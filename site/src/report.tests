import ./input/invented { invent_week }
import ./input/sheet { Sheet, read_sheet }
import ./rules/examples { morning }
import ./rules/week { Turns }

test "a saved report reads back as the same flights, and holds no formula" (is_utc: Bool) {
  var flights = invent_week(:fog)
  flights[0].note = `=1+1, "or so"`
  week = Week(flights, Turns {})
  text = to_csv(week, is_utc)
  expect text.contains("'=1+1")
  expect read_sheet(text) == Sheet { flights: week.legs.map(leg => leg.flight), is_utc }
}

test "each result is saved under its own heading" {
  rows = csv.rows(to_csv(Week(morning(), Turns {}), false), ',')
  expect rows.map(row => "{row[0]}|{row[10..].join("|")}") == [
    "flight|delay|inherited|new|absorbed|inherited via|inherited from",
    "B10|5|0|5|0||",
    "A0|60|0|60|0||",
    "B110|35|35|0|25|crew|A0, Thu 1 00:00",
    "A100|60|50|10|10|plane|A0, Thu 1 00:00",
    "A220|45|45|0|30|plane|A100, Thu 1 01:40",
    "B300|8|0|8|35||",
  ]
}
