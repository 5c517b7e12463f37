// Chooses what the timeline shows when the page, and not the analyst, moves it.
import ./axis { Axis }
import ./flight { Flight }
import ./period { Period, covering, day }
import ./ranking { rank }
import ./totals { whole_days }
import ./week { Week }

const margin = 20

// The position of the flight whose delay cost the week the most.
pub fn worst_origin(week: Week) -> Size? { rank(week, whole_days(week), :started).first()?.origin }

pub fn opening_frame(week: Week) -> Axis {
  worst = worst_origin(week) else return Axis.over(whole_days(week))
  due = week.legs[worst].flight.planned.departure
  frame_days(week, covering(due, due, day))
}

// Shows all the flights of the days that a period touches, without the empty night at either end.
pub fn frame_days(week: Week, period: Period) -> Axis {
  days = covering(period.start, period.end - 1, day)
  flights = week.legs.filter(leg => days.has(leg.flight)).map(leg => leg.flight)
  start =
    flights.map(it => min(it.planned.departure, it.actual.departure) - margin).min() else days.start
  end = flights.map(it => it.actual.arrival + margin).max() else days.end
  Axis.over(Period { start, end }).within(whole_days(week))
}

// Stays put if the flight is already in view, and large enough to see.
pub fn frame_flight(week: Week, flight: Flight, current: Axis) -> Axis {
  (due, left) = (flight.planned.departure, flight.actual.departure)
  is_in_view = current.place(left) >= 0.0 and current.place(flight.actual.arrival) <= 100.0
  if is_in_view and current.length <= F64(2 * day) { return current }
  frame_days(week, covering(due, due, day))
}
