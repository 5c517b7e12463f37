import ./examples { Drawn, hop, morning }

test "a delay is followed through planes and crews" {
  legs = Week(morning().reversed(), Turns {}).legs
  expect legs.map(leg => leg.flight) == morning()
  expect legs.map(leg => leg.parent()) == [none, none, 1, 1, 3, none]
  expect legs.map(leg => leg.split.inherited_by(:plane)) == [0, 0, 0, 50, 45, 0]
  expect legs.map(leg => leg.split.inherited_by(:crew)) == [0, 0, 35, 0, 0, 0]
  expect legs.map(leg => leg.split.new) == [5, 60, 0, 10, 0, 8]
  expect legs.map(leg => leg.split.absorbed) == [0, 0, 25, 10, 30, 35]
  expect legs[4].shares == [Share { origin: 1, minutes: 30 }, Share { origin: 3, minutes: 15 }]
}

test "minutes lost on the way belong to the flight that lost them" {
  legs = Week([hop("A", "x", 0, en_route: 40), hop("A", "x", 90, late: 40)], Turns {}).legs
  expect legs[1].shares == [Share { origin: 0, minutes: 40 }]
}

// Returns the last flight's minutes: via its plane, via its crew, new and absorbed.
fn last_split(flights: [Flight], turns: Turns = Turns {}) -> (Int, Int, Int, Int) {
  parts = Week(flights, turns).legs[flights.size - 1].split
  (parts.inherited_by(:plane), parts.inherited_by(:crew), parts.new, parts.absorbed)
}

test "a plane and a crew that land together each take their own turn" {
  flights = [hop("A", "x", 0, late: 50), hop("A", "x", 120, late: 45)]
  expect last_split(flights, Turns { plane: 40, crew: 20 }) == (30, 0, 15, 20)
  expect last_split(flights, Turns { plane: 20, crew: 35 }) == (0, 25, 20, 25)
}

test "a plane that was due in after its next flight was due out is blamed for just its lateness" {
  (crew, plane) = (hop("B", "x", 0, late: 50), hop("A", "y", 80, late: 5))
  expect last_split([crew, plane, hop("A", "x", 85, late: 60)]) == (5, 0, 55, 0)
}

test "a late crew that had no slack has nothing absorbed, even if the plane is credited" {
  (crew, plane) = (hop("B", "x", 0, late: 50), hop("A", "y", 80, late: each(0, 5)))
  expect Week([crew, plane, hop("A", "x", 85, late: 60)], Turns {}).legs[2].split.absorbed == 0
}

fn inherits_nothing(flights: [Flight]) -> Bool {
  Week(flights, Turns {}).legs.all(leg => leg.split.inherited == 0)
}

test "nothing is inherited from a flight that was planned later, or was still in the air" {
  expect inherits_nothing([hop("A", "x", 0, late: 300), hop("A", "x", 100, late: 20)])
  expect inherits_nothing([hop("A", "x", 0, late: 60), hop("A", "x", 100, late: 10)])
}

test "flights whose crews aren't known don't share one" {
  expect inherits_nothing([hop("A", "", 0, late: 60), hop("B", "", 90, late: 60)])
  expect not inherits_nothing([hop("A", "x", 0, late: 60), hop("B", "x", 90, late: 60)])
}

test "a plane or a crew comes from the last flight that it flew" (drawn: List<Drawn>) {
  legs = Week(drawn.map(it => it.flight()), Turns {}).legs
  for at, leg in legs {
    flight = leg.flight
    expect legs[..at].all(it => it.flight.actual.departure <= flight.actual.departure)
    by_plane = legs[..at].find_last_where(it => it.flight.aircraft == flight.aircraft)
    by_crew = legs[..at].find_last_where(it => it.flight.crew == flight.crew and flight.crew != "")
    for (found, expected) in [(leg.plane, by_plane), (leg.crew, by_crew)] {
      is_connected = expected is some(previous) and legs[previous].flight.precedes(flight)
      expect found?.leg == if is_connected { expected } else { none }
    }
  }
}
