// Follows every plane and crew through the week, and traces each delay to where it started.
import json { Json }
import ./flight { Flight }
import ./shares {
  Share, are_oldest_first, is_in_proportion, is_nearest, owed_to, owed_up_to, shrink,
}
import ./split {
  Inbound, Resource, Split, inbound, is_fair, landed_late, order_changes_no_split, ready_at, split,
}

pub type TurnMinutes = Int where 0 <= it <= 600, "Enter from 0 to 600 minutes."

// The least time that a plane and a crew need between one flight's arrival and the next's
// departure.
pub data Turns { plane: TurnMinutes = 30, crew: TurnMinutes = 25 }
pub Turns is Json

// A flight, and what's been worked out about it. `crews` has an entry for each of the flight's, in
// their order, and `shares` says whose minutes it inherited.
pub type Leg {
  pub readonly flight: Flight,
  pub readonly plane: Inbound?,
  pub readonly crews: List<Inbound?>,
  pub readonly split: Split,
  pub readonly shares: List<Share>,
}
  claim is_fair(@split, @flight, @plane, @crews)
  claim @shares.sum(it => it.minutes) == @split.inherited
  claim are_oldest_first(@shares)

// The position of the flight that this one inherited its delay from.
pub fn Leg.parent(self) -> Size? { @split.source?.leg }

pub type Week { pub readonly legs: List<Leg>, pub readonly turns: Turns }
  claim every at in 1..@legs.size { left_in_order(@legs[at - 1].flight, @legs[at].flight) }
  claim every at in 0..@legs.size { is_connected(@legs[..at], @legs[at], @turns) }
  claim every at in 0..@legs.size { looks_back(@legs, at, @legs[at]) }
  claim every leg in @legs { is_handed_down(@legs, leg) }
  claim every leg in @legs { blames_only_lost_minutes(@legs, leg) }

// Of two flights that left together, the one that was due first comes first.
spec fn left_in_order(first: Flight, second: Flight) -> Bool {
  if first.actual.departure == second.actual.departure {
    first.planned.departure <= second.planned.departure
  } else {
    first.actual.departure < second.actual.departure
  }
}

// A leg's plane and each of its crews come from the last flight that they left on before it,
// whoever else was on that one.
spec fn is_connected(before: [Leg], leg: Leg, turns: Turns) -> Bool {
  flight = leg.flight
  by_plane = before.find_last_where(it => it.flight.aircraft == flight.aircraft)

  came_off(leg.plane, :plane, flight.aircraft, before, by_plane, flight, turns.plane)
    and leg.crews.size == flight.crews.size
    and every nth, name in flight.crews {
      came_off(leg.crews[nth], :crew, name, before, last_flown_by(name, before), flight, turns.crew)
    }
}

spec fn last_flown_by(crew: Str, legs: [Leg]) -> Int? {
  legs.find_last_where(it => it.flight.crews.has(crew))
}

// There's a connection just when the last flight is an earlier one, and it has that flight's times.
spec fn came_off(
  found: Inbound?,
  resource: Resource,
  name: Str,
  before: [Leg],
  last: Int?,
  flight: Flight,
  turn: Int,
) -> Bool {
  at = last else return found is none
  previous = before.get(at)?.flight else return false
  came = found else return not is_earlier(previous, flight)

  is_earlier(previous, flight)
    and came.resource == resource
    and came.name == name
    and came.leg == at
    and came.late == landed_late(previous)
    and came.ready == ready_at(previous, flight, turn)
}

// No flight inherits from a later one, either directly or through others.
spec fn looks_back(legs: [Leg], at: Int, leg: Leg) -> Bool {
  is_parent_earlier = if leg.split.source is some(parent) {
    parent.leg < at and is_earlier(legs[parent.leg].flight, leg.flight)
  } else {
    true
  }

  is_parent_earlier and every share in leg.shares {
    share.origin < at and is_earlier(legs[share.origin].flight, leg.flight)
  }
}

spec fn is_earlier(first: Flight, second: Flight) -> Bool {
  first.planned.departure < second.planned.departure
    and first.actual.departure < first.actual.arrival <= second.actual.departure
}

spec fn is_handed_down(legs: [Leg], leg: Leg) -> Bool {
  source = leg.split.source else return leg.shares.is_empty()
  legs.get(source.leg) is some(parent)
    and are_parts_of(parent, source.leg, leg.shares, leg.split.inherited)
}

// Each inherited minute started on the parent or came down through it, and they're divided among
// their origins as the parent's own lateness was.
spec fn are_parts_of(parent: Leg, parent_at: Int, shares: [Share], inherited: Int) -> Bool {
  opaque
  have_come_down = every share in shares {
    share.origin == parent_at or any carried in parent.shares { carried.origin == share.origin }
  }

  whole = parent.split.inherited + original_delay(parent)

  // Wherever the origins are divided into older and newer, rounding moves at most half a minute.
  favors_no_age = every newest: Size {
    own = if parent_at <= newest { original_delay(parent) } else { 0 }
    is_nearest(
      owed_up_to(newest, shares),
      owed_up_to(newest, parent.shares) + own,
      inherited,
      whole,
    )
  }

  have_come_down and favors_no_age and every origin: Size {
    carried = if origin == parent_at {
      original_delay(parent)
    } else {
      owed_to(origin, parent.shares)
    }

    is_in_proportion(owed_to(origin, shares), carried, inherited, whole)
  }
}

// No flight is blamed for more of a later departure's delay than it lost itself.
spec fn blames_only_lost_minutes(legs: [Leg], leg: Leg) -> Bool {
  every share in leg.shares {
    legs.get(share.origin) is some(origin) and 0 < share.minutes <= original_delay(origin)
  }
}

pub spec fn original_delay(leg: Leg) -> Int {
  left_late = leg.split.inherited + leg.split.new
  max(left_late, landed_late(leg.flight)) - leg.split.inherited
}

pub fn Week.new(flights: [Flight], turns: Turns) -> Week {
  claim is_permutation(result.legs.map(leg => leg.flight), flights)
  claim result.turns == turns

  flown = flights.sorted_by(flight => (flight.actual.departure, flight.planned.departure))
  var legs = List<Leg>()
  var last_of_plane = Map<Text, Size>(), last_of_crew = Map<Text, Size>()
  for at, flight in flown {
    invariant identical(legs.map(leg => leg.flight), flown[..at])
    invariant every done in 0..at { looks_back(legs, done, legs[done]) }
    invariant every done in 0..at { is_connected(legs[..done], legs[done], turns) }
    invariant every done in legs { is_handed_down(legs, done) }
    invariant every done in legs { blames_only_lost_minutes(legs, done) }
    invariant every name: Text {
      last_of_plane.get(name) == legs.find_last_where(it => it.flight.aircraft == name)
    }

    invariant every name: Text { last_of_crew.get(name) == last_flown_by(name, legs) }

    plane = connect(:plane, flight.aircraft, legs, last_of_plane, flight, turns.plane)
    crews = flight.crews.map(name => connect(:crew, name, legs, last_of_crew, flight, turns.crew))
    leg = next_leg(legs, flight, plane, crews)
    prove is_connected(legs, leg, turns)
    legs.push(leg)
    last_of_plane[flight.aircraft] = at
    for nth, crew in flight.crews {
      invariant every name: Text {
        last_of_crew.get(name)
          == if flight.crews[..nth].has(name) { some(at) } else { last_flown_by(name, legs[..at]) }
      }

      last_of_crew[crew] = at
    }
  }

  Week { legs, turns }
}

// Flights that overlap, or were flown out of their planned order, aren't connected.
fn connect(
  resource: Resource,
  name: Str,
  legs: [Leg],
  last_of: Map<Text, Size>,
  flight: Flight,
  turn: Size,
) -> Inbound? {
  previous = try last_of.get(name)
  if not legs[previous].flight.precedes(flight) { return none }
  inbound(resource, name, previous, legs[previous].flight, flight, turn)
}

fn next_leg(legs: [Leg], flight: Flight, plane: Inbound?, crews: [Inbound?]) -> Leg {
  proved require every at in 0..legs.size { looks_back(legs, at, legs[at]) }
  proved require every arrival in [plane] + crews {
    if arrival is some(came) {
      legs.get(came.leg) is some(previous)
        and came.late == landed_late(previous.flight)
        and is_earlier(previous.flight, flight)
    }
  }

  proved require every leg in legs { blames_only_lost_minutes(legs, leg) }
  claim result.flight == flight and result.plane == plane and result.crews == crews
  claim looks_back(legs, legs.size, result)
  claim is_handed_down(legs, result) and blames_only_lost_minutes(legs, result)

  parts = split(flight, plane, crews)
  shares = match parts.source {
    some(source) => hand_down(legs[source.leg], source.leg, parts.inherited)
    none => List<Share>()
  }

  Leg { flight, plane, crews, split: parts, shares }
}

// A flight lands with the minutes that it inherited, and those that it lost itself.
fn hand_down(parent: Leg, at: Size, inherited: Int) -> List<Share> {
  proved require every share in parent.shares { share.origin < at }
  proved require 0 < inherited <= landed_late(parent.flight)
  claim are_parts_of(parent, at, result, inherited)
  claim result.sum(it => it.minutes) == inherited

  own = Share { origin: at, minutes: parent.split.new + parent.flight.lost_en_route() }
  on_arrival = parent.shares + [own]
  prove owed_to(at, parent.shares) == 0

  shrink(on_arrival, inherited)
}

// The brief's rule for a late plane and a late crew, in terms of nothing but the flights' times.
// It's for a flight with just one crew. `is_fair` and `no_crew_is_overlooked` cover any number.
pub proof fn the_last_ready_is_credited(
  week: Week,
  at: Size,
  name: Text,
  by_plane: Size,
  by_crew: Size,
) {
  require by_plane < at and by_crew < at and at < week.legs.size

  spec legs = week.legs
  spec (flight, parts) = (legs[at].flight, legs[at].split)
  spec (plane, crew) = (legs[by_plane].flight, legs[by_crew].flight)

  require plane.aircraft == flight.aircraft and crew.crews.has(name) and flight.crews == [name]
  require every between in by_plane + 1..at { legs[between].flight.aircraft != flight.aircraft }
  require every between in by_crew + 1..at { not legs[between].flight.crews.has(name) }
  require is_earlier(plane, flight) and landed_late(plane) > 0
  require is_earlier(crew, flight) and landed_late(crew) > 0

  spec plane_ready = ready_at(plane, flight, week.turns.plane)
  spec crew_ready = ready_at(crew, flight, week.turns.crew)
  claim if parts.source is some(source) {
    if crew_ready > plane_ready {
      source.resource == :crew and source.leg == by_crew
    } else {
      source.resource == :plane and source.leg == by_plane
    }
  }

  // If the timetable could be flown at all, no minute spent waiting for either is called new, and
  // no other minute is called inherited.
  spec waited_until = min(flight.actual.departure, max(plane_ready, crew_ready))
  claim if max(plane.planned.arrival, crew.planned.arrival) <= flight.planned.departure {
    parts.inherited == max(0, waited_until - flight.planned.departure)
  }
}

// However many crews a flight has, and wherever one is listed, no minute spent waiting for it is
// called new, so long as the timetable could be flown at all.
pub proof fn no_crew_is_overlooked(week: Week, at: Size, nth: Size, by_crew: Size) {
  require by_crew < at < week.legs.size and nth < week.legs[at].flight.crews.size

  spec (legs, leg) = (week.legs, week.legs[at])
  spec (flight, previous, name) = (leg.flight, legs[by_crew].flight, leg.flight.crews[nth])

  require previous.crews.has(name) and is_earlier(previous, flight)
  require every between in by_crew + 1..at { not legs[between].flight.crews.has(name) }
  require every arrival in [leg.plane] + leg.crews {
    if arrival is some(came) {
      legs.get(came.leg) is some(it) and it.flight.planned.arrival <= flight.planned.departure
    }
  }

  spec waited_until = min(flight.actual.departure, ready_at(previous, flight, week.turns.crew))
  claim leg.split.inherited >= waited_until - flight.planned.departure

  prove last_flown_by(name, legs[..at]) == by_crew
  prove leg.crews[nth] is some(came) and came.leg == by_crew
}

// If two weeks differ only in the order of their flights' crews, each flight's minutes divide alike
// in both, and are credited to the same plane or crew, off the same flight.
pub proof fn order_of_crews_changes_nothing(one: Week, other: Week, at: Size) {
  require one.turns == other.turns and at < one.legs.size and one.legs.size == other.legs.size
  require every each_at in 0..one.legs.size {
    is_reordered(one.legs[each_at].flight, other.legs[each_at].flight)
  }

  claim one.legs[at].split == other.legs[at].split

  spec (leg, twin) = (one.legs[at], other.legs[at])
  prove every name: Text {
    last_flown_by(name, one.legs[..at]) == last_flown_by(name, other.legs[..at])
  }

  prove one.legs[..at].find_last_where(it => it.flight.aircraft == leg.flight.aircraft)
    == other.legs[..at].find_last_where(it => it.flight.aircraft == leg.flight.aircraft)
  prove leg.plane == twin.plane
  prove every i in 0..leg.crews.size {
    every j in 0..twin.crews.size {
      if leg.flight.crews[i] == twin.flight.crews[j] { leg.crews[i] == twin.crews[j] }
    }
  }

  prove every crew in leg.crews { twin.crews.has(crew) }
  prove every crew in twin.crews { leg.crews.has(crew) }
  order_changes_no_split(leg.split, twin.split, leg.flight, leg.plane, leg.crews, twin.crews)
}

spec fn is_reordered(flight: Flight, twin: Flight) -> Bool {
  flight.aircraft == twin.aircraft
    and flight.planned == twin.planned
    and flight.actual == twin.actual
    and every name: Text { flight.crews.has(name) == twin.crews.has(name) }
}
