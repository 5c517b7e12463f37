import ./examples { hop, morning }
import ./week { Turns }

test "a flight counts in the period and the hour that it was due to leave" {
  week = Week(morning(), Turns {})
  expect totals_in(week, Period { start: 10, end: 300 })
    == Totals { flights: 4, late_flights: 3, new: 15, by_plane: 95, by_crew: 35, absorbed: 65 }
  expect totals_by_hour(week).map(it => it.delay()) == [65, 95, 0, 45, 0, 8] + List.filled(18, 0)
}

test "a departure is late from 15 minutes on" {
  week = Week([hop("A", "x", 0, late: 14), hop("B", "y", 0, late: 15)], Turns {})
  expect totals_in(week, whole_days(week)).late_flights == 1
}

test "the days stretch to a flight that crosses midnight" {
  week = Week([hop("A", "x", 0, late: -5), hop("A", "x", 1380, late: 1)], Turns {})
  expect whole_days(week) == Period { start: -day, end: 2 * day }
}
