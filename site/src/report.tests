import ./input/invented { invent_week }
import ./input/sheet { Sheet, read_sheet }
import ./rules/week { Turns }

test "a saved report reads back as the same flights, and holds no formula" (is_utc: Bool) {
  var flights = invent_week(:fog)
  flights[0].note = `=1+1, "or so"`
  week = Week(flights, Turns {})
  text = to_csv(week, is_utc)
  expect text.contains("'=1+1")
  expect read_sheet(text) == Sheet { flights: week.legs.map(leg => leg.flight), is_utc }
}
