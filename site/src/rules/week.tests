import ./examples { Drawn, hop, morning }

test "a delay is followed through planes and crews" {
  legs = Week(morning().reversed(), Turns {}).legs
  expect legs.map(leg => leg.flight) == morning()
  expect legs.map(leg => leg.parent()) == [none, none, 1, 1, 3, none]
  expect legs.map(leg => leg.split.inherited_by(:plane)) == [0, 0, 0, 50, 45, 0]
  expect legs.map(leg => leg.split.inherited_by(:crew)) == [0, 0, 35, 0, 0, 0]
  expect legs.map(leg => leg.split.new) == [5, 60, 0, 10, 0, 8]
  expect legs.map(leg => leg.split.absorbed) == [0, 0, 25, 10, 30, 35]
  expect legs[4].shares == [Share { origin: 1, minutes: 30 }, Share { origin: 3, minutes: 15 }]
}

test "minutes lost on the way belong to the flight that lost them" {
  legs = Week([hop("A", "x", 0, en_route: 40), hop("A", "x", 90, late: 40)], Turns {}).legs
  expect legs[1].shares == [Share { origin: 0, minutes: 40 }]
}

// Returns the last flight's minutes: via its plane, via its crew, new and absorbed.
fn last_split(flights: [Flight], turns: Turns = Turns {}) -> (Int, Int, Int, Int) {
  parts = Week(flights, turns).legs[flights.size - 1].split
  (parts.inherited_by(:plane), parts.inherited_by(:crew), parts.new, parts.absorbed)
}

test "a plane and a crew that land together each take their own turn" {
  flights = [hop("A", "x", 0, late: 50), hop("A", "x", 120, late: 45)]
  expect last_split(flights, Turns { plane: 40, crew: 20 }) == (30, 0, 15, 20)
  expect last_split(flights, Turns { plane: 20, crew: 35 }) == (0, 25, 20, 25)
}

test "a plane that was due in after its next flight was due out is blamed for just its lateness" {
  (crew, plane) = (hop("B", "x", 0, late: 50), hop("A", "y", 80, late: 5))
  expect last_split([crew, plane, hop("A", "x", 85, late: 60)]) == (5, 0, 55, 0)
}

test "a late crew that had no slack has nothing absorbed, even if the plane is credited" {
  (crew, plane) = (hop("B", "x", 0, late: 50), hop("A", "y", 80, late: each(0, 5)))
  expect Week([crew, plane, hop("A", "x", 85, late: 60)], Turns {}).legs[2].split.absorbed == 0
}

fn inherits_nothing(flights: [Flight]) -> Bool {
  Week(flights, Turns {}).legs.all(leg => leg.split.inherited == 0)
}

test "nothing is inherited from a flight that was planned later, or was still in the air" {
  expect inherits_nothing([hop("A", "x", 0, late: 300), hop("A", "x", 100, late: 20)])
  expect inherits_nothing([hop("A", "x", 0, late: 60), hop("A", "x", 100, late: 10)])
}

test "flights whose crews aren't known don't share one" {
  expect inherits_nothing([hop("A", "", 0, late: 60), hop("B", "", 90, late: 60)])
  expect not inherits_nothing([hop("A", "x", 0, late: 60), hop("B", "x", 90, late: 60)])
}

test "a plane or a crew comes from the last flight that it flew" (drawn: List<Drawn>) {
  legs = Week(drawn.map(it => it.flight()), Turns {}).legs
  for at, leg in legs {
    flight = leg.flight
    expect legs[..at].all(it => it.flight.actual.departure <= flight.actual.departure)
    by_plane = legs[..at].find_last_where(it => it.flight.aircraft == flight.aircraft)
    expect leg.crews.size == flight.crews.size
    by_crews = List.filled_by(leg.crews.size, nth => {
      (leg.crews[nth], legs[..at].find_last_where(it => it.flight.crews.has(flight.crews[nth])))
    })

    for (found, expected) in [(leg.plane, by_plane)] + by_crews {
      is_connected = expected is some(previous) and legs[previous].flight.precedes(flight)
      expect found?.leg == if is_connected { expected } else { none }
    }
  }
}

test "crews that part ways each take their delay along" {
  flights = [
    hop("A", "x y", 0, late: 60),
    hop("B", "x z", 90, late: 55),
    hop("C", "w y", 120, late: 35),
    hop("D", "z", 180, late: 50),
  ]
  legs = Week(flights, Turns {}).legs
  expect legs.map(leg => leg.split.source?.name else "") == ["", "x", "y", "z"]
  expect legs.map(leg => leg.split.inherited_by(:crew)) == [0, 55, 25, 50]
  expect legs[3].shares == [Share { origin: 0, minutes: 50 }]
}

// x lands 90 late and is ready at 175, with 20 to pass on. y lands 40 late and is ready at 185.
test "of two late crews, the one that was ready last is credited, and the worse one absorbs" {
  (x, y) = (hop("A", "x", 0, late: 90), hop("B", "y", 60, late: 40))
  expect last_split([x, y, hop("C", each("x y", "y x"), 155, late: 35)]) == (0, 30, 5, 60)
}

fn credited(flights: [Flight]) -> Text? {
  Week(flights, Turns {}).legs[flights.size - 1].split.source?.name
}

test "crews that are ready together go by lateness and then by name, and after the plane" {
  next = hop("C", each("x y", "y x"), 150, late: 60)
  expect credited([hop("A", "x", 30, late: 60), hop("B", "y", 0, late: 90), next]) == "y"
  expect credited([hop("A", "y", 0, late: 90), hop("B", "x", 0, late: 90), next]) == "x"
  expect credited([hop("A", "y x", 0, late: 90), next]) == "x"
  expect credited([hop("A", "y x", 0, late: 90), hop("C", "", 25, late: 60), next]) == "C"
}

fn figures(leg: Leg) -> (Flight, Split, List<Share>) {
  (Flight { ..leg.flight, crews: [] }, leg.split, leg.shares)
}

test "the order of a flight's crews changes no figure" (drawn: List<(Drawn, u8, Bool)>) {
  shuffled = drawn.map(((one, places, is_reversed)) => {
    var flight = one.flight()
    flight.crews.rotate_left(Int(places) % (flight.crews.size + 1))
    if is_reversed { flight.crews.reverse() }
    flight
  })

  expect Week(shuffled, Turns {}).legs.map(figures)
    == Week(drawn.map(it => it.0.flight()), Turns {}).legs.map(figures)
}

test "a crew's connections are the same as if it flew alone" (drawn: List<Drawn>) {
  crew = each("a", "b", "c")
  flights = drawn.map(it => it.flight())
  alone = flights.map(it => Flight { ..it, crews: it.crews.filter(name => name == crew) })
  expect Week(flights, Turns {}).legs.map(leg => leg.crews.filter(it => it?.name == crew))
    == Week(alone, Turns {}).legs.map(leg => leg.crews.filter(it => it is not none))
}
