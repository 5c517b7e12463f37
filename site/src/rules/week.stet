// Follows every plane and crew through the week, and traces each delay to where it started.
import json { Json }
import ./flight { Flight }
import ./shares { Share, shrink }
import ./split { Inbound, Resource, Split, inbound, is_fair, split }

pub type TurnMinutes = Int where 0 <= it <= 600, "Enter from 0 to 600 minutes."

// The least time that a plane and a crew need between one flight's arrival and the next's
// departure.
pub data Turns { plane: TurnMinutes = 30, crew: TurnMinutes = 25 }
pub Turns is Json

// A flight, and what's been worked out about it. `shares` says whose minutes it inherited.
pub type Leg {
  pub readonly flight: Flight,
  pub readonly plane: Inbound?,
  pub readonly crew: Inbound?,
  pub readonly split: Split,
  pub readonly shares: List<Share>,
}
  claim is_fair(@split, @flight, @plane, @crew)
  claim @shares.sum(it => it.minutes) == @split.inherited

// The position of the flight that this one inherited its delay from.
pub fn Leg.parent(self) -> Size? { @split.source?.leg }

// The legs are in the order that they left.
pub type Week { pub readonly legs: List<Leg> }
  claim every at in 0..@legs.size { looks_back(@legs, at, @legs[at]) }

// No flight inherits from a later one, either directly or through others.
spec fn looks_back(legs: [Leg], at: Int, leg: Leg) -> Bool {
  is_parent_earlier = if leg.split.source is some(parent) {
    parent.leg < at and is_earlier(legs[parent.leg].flight, leg.flight)
  } else {
    true
  }

  is_parent_earlier and every share in leg.shares {
    share.origin < at and is_earlier(legs[share.origin].flight, leg.flight)
  }
}

spec fn is_earlier(first: Flight, second: Flight) -> Bool {
  first.planned.departure < second.planned.departure
    and first.actual.departure < first.actual.arrival <= second.actual.departure
}

pub fn Week.new(flights: [Flight], turns: Turns) -> Week {
  claim is_permutation(result.legs.map(leg => leg.flight), flights)

  flown = flights.sorted_by(flight => (flight.actual.departure, flight.planned.departure))
  var legs = List<Leg>()
  var last_of_plane = Map<Text, Size>(), last_of_crew = Map<Text, Size>()
  for at, flight in flown {
    invariant identical(legs.map(leg => leg.flight), flown[..at])
    invariant every done in 0..at { looks_back(legs, done, legs[done]) }

    plane = connect(:plane, legs, last_of_plane.get(flight.aircraft), flight, turns.plane)
    crew = connect(:crew, legs, last_of_crew.get(flight.crew), flight, turns.crew)
    legs.push(next_leg(legs, flight, plane, crew))
    last_of_plane[flight.aircraft] = at
    if not flight.crew.is_empty() { last_of_crew[flight.crew] = at }
  }

  Week { legs }
}

// Flights that overlap, or were flown out of their planned order, aren't connected.
fn connect(resource: Resource, legs: [Leg], last: Size?, flight: Flight, turn: Size) -> Inbound? {
  previous = try last
  if not legs[previous].flight.precedes(flight) { return none }
  inbound(resource, previous, legs[previous].flight, flight, turn)
}

fn next_leg(legs: [Leg], flight: Flight, plane: Inbound?, crew: Inbound?) -> Leg {
  parts = split(flight, plane, crew)
  shares = match parts.source {
    some(source) => shrink(shares_on_arrival(legs[source.leg], source.leg), parts.inherited)
    none => List<Share>()
  }

  Leg { flight, plane, crew, split: parts, shares }
}

// A flight lands with the minutes that it inherited, and those that it lost itself.
fn shares_on_arrival(leg: Leg, at: Size) -> List<Share> {
  leg.shares + [Share { origin: at, minutes: leg.split.new + leg.flight.lost_en_route() }]
}
