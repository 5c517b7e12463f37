import ./examples { hop }

// Splits a departure planned for minute 200. A turn takes 30 minutes, so an inbound flight that was
// planned for minute 110 has no slack.
fn outcome(late: Int, plane: Flight? = none, crew: Flight? = none) -> (Int, Int, Int, Resource?) {
  flight = hop("A", "x", 200, late: late)
  parts = split(flight, plane.map(previous => inbound(:plane, "A", 0, previous, flight, 30)), [
    crew.map(previous => inbound(:crew, "x", 1, previous, flight, 30)),
  ])
  (parts.inherited, parts.new, parts.absorbed, parts.source?.resource)
}

test "a first flight's delay is all new, and an early one has none" {
  expect outcome(25) == (0, 25, 0, none)
  expect outcome(-5) == (0, 0, 0, none)
}

test "slack on the ground absorbs a late arrival, and the rest is inherited" {
  expect outcome(45, plane: hop("A", "x", 90, late: 50)) == (30, 15, 20, :plane)
  expect outcome(7, plane: hop("A", "x", 90, late: 20)) == (0, 7, 20, none)
}

test "a quick turn inherits no more than the flight was late" {
  expect outcome(42, plane: hop("A", "x", 110, late: 50)) == (42, 0, 8, :plane)
}

test "the one that was ready last is credited, even if the other arrived later against its plan" {
  (slack, tight) = (hop("A", "y", 60, late: 60), hop("B", "x", 110, late: 25))
  expect outcome(40, plane: slack, crew: tight) == (25, 15, 35, :crew)
  expect outcome(40, plane: tight, crew: slack) == (25, 15, 35, :plane)
}

test "a tie goes to the plane" {
  both = hop("A", "x", 110, late: 25)
  expect outcome(25, plane: both, crew: both) == (25, 0, 0, :plane)
}

test "a flight that arrived on time passes nothing on, however tight the timetable" {
  expect outcome(20, plane: hop("A", "x", 130)) == (0, 20, 0, none)
  expect outcome(60, plane: hop("A", "x", 170)) == (0, 60, 0, none)
  expect outcome(60, plane: hop("A", "x", 170, late: 5)) == (5, 55, 0, :plane)
}

test "a turn takes the usual time, or as little as the timetable allowed" {
  (planned_turn, needed) = each((31, 30), (30, 30), (29, 29), (1, 1), (0, 0), (-10, 0))
  (previous, next) = (hop("A", "x", 0, late: 40), hop("A", "x", 60 + planned_turn, late: 90))
  expect inbound(:plane, "A", 0, previous, next, 30).ready == 100 + needed
}
