// Splits one departure's delay into the minutes that it inherited and those that were new.
import ./flight { Flight, Minute }

pub type Resource = plane | crew

// How a plane or a crew came off its previous flight.
pub data Inbound {
  resource: Resource,
  name: Text,
  leg: Size,      // The previous flight's position in the week.
  late: Int,      // How late that flight arrived.
  ready: Minute,  // The earliest that it could have left again.
} where late >= 0

// A timetable that allows less than the usual turn is taken at its word. Otherwise a flight that
// arrived on time would be blamed for a turn that was too tight from the start.
pub fn inbound(
  resource: Resource,
  name: Str,
  leg: Size,
  previous: Flight,
  next: Flight,
  turn: Size,
) -> Inbound {
  claim result.resource == resource and result.name == name and result.leg == leg
  claim result.late == landed_late(previous) and result.ready == ready_at(previous, next, turn)

  // If the timetable could be flown at all, an arrival holds up the next flight by no more than it
  // was late.
  claim if previous.planned.arrival <= next.planned.departure {
    result.ready - next.planned.departure <= result.late
  }

  planned_ground = max(0, next.planned.departure - previous.planned.arrival)
  ready = previous.actual.arrival + min(turn, planned_ground)
  Inbound { resource, name, leg, late: previous.arrival_delay(), ready }
}

pub spec fn landed_late(flight: Flight) -> Int {
  max(0, flight.actual.arrival - flight.planned.arrival)
}

pub spec fn ready_at(previous: Flight, next: Flight, turn: Int) -> Int {
  planned_turn = next.planned.departure - previous.planned.arrival
  needed = if planned_turn >= turn { turn } else if planned_turn > 0 { planned_turn } else { 0 }
  previous.actual.arrival + needed
}

// All the inherited minutes go to one `source`, so none can be counted twice.
pub data Split { inherited: Int, new: Int, absorbed: Int, source: Inbound? }
  where inherited >= 0 and new >= 0 and absorbed >= 0 and (source is none) == (inherited == 0)

pub fn Split.inherited_by(self, resource: Resource) -> Int {
  if @source?.resource == resource { @inherited } else { 0 }
}

pub fn split(flight: Flight, plane: Inbound?, crews: [Inbound?]) -> Split {
  claim is_fair(result, flight, plane, crews)

  var last = if_late(plane), worst_arrival = plane?.late else 0, felt = passed_on(plane, flight)
  for at, crew in crews {
    invariant worst_arrival == worst_lateness(plane, crews[..at])
    invariant felt == longest_hold(flight, plane, crews[..at])
    invariant if last is some(came) {
      (last == plane or crews[..at].has(last)) and is_ready_last(came, plane, crews[..at])
    } else {
      worst_arrival == 0
    }

    last = ready_last(last, if_late(crew))
    worst_arrival = max(worst_arrival, crew?.late else 0)
    felt = max(felt, passed_on(crew, flight))
  }

  inherited = passed_on(last, flight)
  Split {
    inherited,
    new: flight.delay() - inherited,
    absorbed: worst_arrival - felt,
    source: if inherited > 0 { last } else { none },
  }
}

// How much of an arrival's lateness outlasted the ground time, and held the flight up.
fn passed_on(arrival: Inbound?, flight: Flight) -> Int {
  came = arrival else return 0
  wait = max(0, came.ready - flight.planned.departure)
  min(wait, min(flight.delay(), came.late))
}

// A tie goes to the plane. One between crews mustn't depend on which the sheet listed first.
fn ready_last(first: Inbound?, second: Inbound?) -> Inbound? {
  one = first else return second
  other = second else return first
  if precedence(other) < precedence(one) { second } else { first }
}

// The least comes first.
fn precedence(came: Inbound) -> (Int, Bool, Int, Str) {
  (-came.ready, came.resource == :crew, -came.late, came.name)
}

fn if_late(arrival: Inbound?) -> Inbound? {
  if (try arrival).late > 0 { arrival } else { none }
}

// The rules that every departure's split keeps.
pub spec fn is_fair(parts: Split, flight: Flight, plane: Inbound?, crews: [Inbound?]) -> Bool {
  delay = max(0, flight.actual.departure - flight.planned.departure)
  adds_up = parts.inherited + parts.new == delay
  rest_is_absorbed =
    longest_hold(flight, plane, crews) + parts.absorbed == worst_lateness(plane, crews)
  is_counted_once = if parts.source is some(credited) {
    (plane == credited or crews.has(credited))
      and is_ready_last(credited, plane, crews)
      and parts.inherited == held_up_by(credited, flight)
  } else {
    none_is_owed(flight, plane, crews)
  }

  adds_up and rest_is_absorbed and is_counted_once
}

// Either none arrived late, or the late one that was ready last kept nobody waiting.
spec fn none_is_owed(flight: Flight, plane: Inbound?, crews: [Inbound?]) -> Bool {
  worst_lateness(plane, crews) == 0 or any arrival in [plane] + crews {
    arrival is some(last) and is_ready_last(last, plane, crews) and held_up_by(last, flight) == 0
  }
}

spec fn is_ready_last(came: Inbound, plane: Inbound?, crews: [Inbound?]) -> Bool {
  came.late > 0 and not outranks(plane, came) and every crew in crews { not outranks(crew, came) }
}

spec fn worst_lateness(plane: Inbound?, crews: [Inbound?]) -> Int {
  decreases crews.size
  claim result >= (plane?.late else 0) and every crew in crews { result >= (crew?.late else 0) }
  claim result == (plane?.late else 0) or any crew in crews { result == (crew?.late else 0) }

  last = crews.last() else return plane?.late else 0
  max(worst_lateness(plane, crews[..crews.size - 1]), last?.late else 0)
}

spec fn longest_hold(flight: Flight, plane: Inbound?, crews: [Inbound?]) -> Int {
  decreases crews.size
  claim result >= held_up_by(plane, flight)
  claim every crew in crews { result >= held_up_by(crew, flight) }
  claim result == held_up_by(plane, flight)
    or any crew in crews { result == held_up_by(crew, flight) }

  last = crews.last() else return held_up_by(plane, flight)
  max(longest_hold(flight, plane, crews[..crews.size - 1]), held_up_by(last, flight))
}

// Whether an arrival was late, and is credited ahead of the other.
spec fn outranks(arrival: Inbound?, other: Inbound) -> Bool {
  one = arrival else return false
  if one.late == 0 { return false }
  if one.ready != other.ready { return one.ready > other.ready }
  if one.resource != other.resource { return one.resource == :plane }
  one.late > other.late or (one.late == other.late and one.name < other.name)
}

spec fn held_up_by(arrival: Inbound?, flight: Flight) -> Int {
  came = arrival else return 0
  waited_until = min(came.ready, flight.actual.departure)
  max(0, min(waited_until - flight.planned.departure, came.late))
}

// Nobody is blamed for more minutes than they arrived late, or for any after they were ready.
pub proof fn nobody_is_blamed_unfairly(flight: Flight, plane: Inbound?, crews: [Inbound?]) {
  spec parts = split(flight, plane, crews)
  claim if parts.source is some(blamed) {
    (blamed == plane or crews.has(blamed))
      and 0 < parts.inherited <= blamed.late
      and flight.planned.departure + parts.inherited <= blamed.ready
  }
}

// Minutes are only called absorbed if a plane or a crew landed at least that much later than it
// kept the flight waiting.
pub proof fn no_wait_is_called_absorbed(flight: Flight, plane: Inbound?, crews: [Inbound?]) {
  spec absorbed = split(flight, plane, crews).absorbed
  claim absorbed == 0 or any arrival in [plane] + crews {
    arrival is some(it)
      and min(it.ready, flight.actual.departure) - flight.planned.departure + absorbed <= it.late
  }
}

// Two fair splits of a flight are the same, in whatever order each was given the crews.
pub proof fn order_changes_no_split(
  one: Split,
  other: Split,
  flight: Flight,
  plane: Inbound?,
  crews: [Inbound?],
  reordered: [Inbound?],
) {
  require is_fair(one, flight, plane, crews) and is_fair(other, flight, plane, reordered)
  require every crew in crews { reordered.has(crew) }
  require every crew in reordered { crews.has(crew) }
  require every first in [plane] + crews {
    every second in [plane] + crews {
      if first is some(a) and second is some(b) and a.resource == b.resource and a.name == b.name {
        a == b
      }
    }
  }

  claim one == other

  prove worst_lateness(plane, crews) == worst_lateness(plane, reordered)
  prove longest_hold(flight, plane, crews) == longest_hold(flight, plane, reordered)
}

// With one crew or none, a fair split adds up, and its inherited minutes are the wait for the late
// one that was ready last, which is the plane in a tie. The absorbed minutes are the worse lateness
// of the two, less the longer wait.
pub proof fn one_crew_is_credited_if_ready_after_the_plane(
  parts: Split,
  flight: Flight,
  plane: Inbound?,
  crews: [Inbound?],
) {
  spec crew = if crews.is_empty() { none } else { crews[0] }

  require crews.size <= 1 and is_fair(parts, flight, plane, crews)
  require plane?.resource != :crew and crew?.resource != :plane

  spec felt = max(held_up_by(plane, flight), held_up_by(crew, flight))
  spec credited = if plane is some(p) and p.late > 0 {
    if crew is some(c) and c.late > 0 and c.ready > p.ready { crew } else { plane }
  } else {
    crew
  }

  claim parts.inherited + parts.new == max(0, flight.actual.departure - flight.planned.departure)
  claim felt + parts.absorbed == max(plane?.late else 0, crew?.late else 0)
  claim parts.inherited == held_up_by(credited, flight)
  claim parts.source is none or parts.source == credited
}
