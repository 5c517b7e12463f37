import ./flight { Flight, Times }

// A flight that's planned to take an hour. It leaves `late`, and loses `en_route` more on the way.
// Its crews have spaces between them.
pub fn hop(aircraft: Str, crews: Str, departure: Int, late: Int = 0, en_route: Int = 0) -> Flight {
  Flight {
    number: "{aircraft}{departure}",
    aircraft,
    crews: crews.words().list().map(name => "{name}"),
    planned: Times { departure, arrival: departure + 60 },
    actual: Times { departure: departure + late, arrival: departure + 60 + late + en_route },
  }
}

// Two planes that swap crews, in the order that they left. With the usual turns:
//   0. B10   leaves 5 late, which its next turn absorbs.
//   1. A0    leaves 60 late.
//   2. B110  waits 35 for crew x from A0.
//   3. A100  waits 50 for its plane from A0, adds 10, and loses 15 on the way.
//   4. A220  waits 45 for its plane: 30 that started with A0, and 15 with A100.
//   5. B300  has time to recover, and then leaves 8 late.
pub fn morning() -> List<Flight> {
  [
    hop("B", "y", 10, late: 5),
    hop("A", "x", 0, late: 60),
    hop("B", "x", 110, late: 35),
    hop("A", "y", 100, late: 60, en_route: 15),
    hop("A", "y", 220, late: 45),
    hop("B", "x", 300, late: 8),
  ]
}

type Name = a | b | c
type Lateness = Int where -20 <= it <= 150

// There are few names and hours to draw from, so that flights connect, overlap and tie.
pub data Drawn {
  aircraft: Name,
  crews: (Name?, Name?, Name?),
  slot: u8,
  late: Lateness,
  en_route: Lateness,
}

pub fn Drawn.flight(self) -> Flight {
  crews = Set.of([@crews.0, @crews.1, @crews.2].filter_map(it => it?.name))
  hop(
    @aircraft.name,
    crews.map(name => "{name}").join(" "),
    Int(@slot) % 16 * 50,
    late: @late,
    en_route: @en_route / 4,
  )
}

table Airport | code: Str {
  unknown     | ""
  ams         | "AMS"
  edi         | "EDI"
}

table Note | written: Str {
  blank    | ""
  dash     | "-"
  fog      | "Fog"
  loud_fog | "FOG"
  bags     | "bags"
}

// A drawn flight that also has a route and a note.
pub data Labeled { drawn: Drawn, from: Airport, to: Airport, note: Note }

pub fn Labeled.flight(self) -> Flight {
  Flight { ..@drawn.flight(), from: @from.code, to: @to.code, note: @note.written }
}
