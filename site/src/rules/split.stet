// Splits one departure's delay into the minutes that it inherited and those that were new.
import ./flight { Flight, Minute }

pub type Resource = plane | crew

// How a plane or a crew came off its previous flight.
pub data Inbound {
  resource: Resource,
  leg: Size,      // The previous flight's position in the week.
  late: Int,      // How late that flight arrived.
  ready: Minute,  // The earliest that it could have left again.
} where late >= 0

// A timetable that allows less than the usual turn is taken at its word. Otherwise a flight that
// arrived on time would be blamed for a turn that was too tight from the start.
pub fn inbound(
  resource: Resource,
  leg: Size,
  previous: Flight,
  next: Flight,
  turn: Size,
) -> Inbound {
  claim result.resource == resource and result.leg == leg
  claim result.late == landed_late(previous) and result.ready == ready_at(previous, next, turn)

  // If the timetable could be flown at all, an arrival holds up the next flight by no more than it
  // was late.
  claim if previous.planned.arrival <= next.planned.departure {
    result.ready - next.planned.departure <= result.late
  }

  planned_ground = max(0, next.planned.departure - previous.planned.arrival)
  ready = previous.actual.arrival + min(turn, planned_ground)
  Inbound { resource, leg, late: previous.arrival_delay(), ready }
}

pub spec fn landed_late(flight: Flight) -> Int {
  max(0, flight.actual.arrival - flight.planned.arrival)
}

pub spec fn ready_at(previous: Flight, next: Flight, turn: Int) -> Int {
  planned_turn = next.planned.departure - previous.planned.arrival
  needed = if planned_turn >= turn { turn } else if planned_turn > 0 { planned_turn } else { 0 }
  previous.actual.arrival + needed
}

// All the inherited minutes go to one `source`, so none can be counted twice.
pub data Split { inherited: Int, new: Int, absorbed: Int, source: Inbound? }
  where inherited >= 0 and new >= 0 and absorbed >= 0 and (source is none) == (inherited == 0)

pub fn Split.inherited_by(self, resource: Resource) -> Int {
  if @source?.resource == resource { @inherited } else { 0 }
}

pub fn split(flight: Flight, plane: Inbound?, crew: Inbound?) -> Split {
  claim is_fair(result, flight, plane, crew)

  delay = flight.delay()
  last = ready_last(plane, crew)
    else return Split { inherited: 0, new: delay, absorbed: 0, source: none }
  inherited = passed_on(last, flight)
  worst_arrival = max(plane?.late else 0, crew?.late else 0)

  Split {
    inherited,
    new: delay - inherited,
    absorbed: worst_arrival - max(passed_on(plane, flight), passed_on(crew, flight)),
    source: if inherited > 0 { last } else { none },
  }
}

// How much of an arrival's lateness outlasted the ground time, and held the flight up.
fn passed_on(arrival: Inbound?, flight: Flight) -> Int {
  came = arrival else return 0
  wait = max(0, came.ready - flight.planned.departure)
  min(wait, min(flight.delay(), came.late))
}

// Of those that arrived late, returns the one that was ready last. A tie goes to the plane.
fn ready_last(plane: Inbound?, crew: Inbound?) -> Inbound? {
  late_plane = if_late(plane) else return if_late(crew)
  late_crew = if_late(crew) else return late_plane
  if late_crew.ready > late_plane.ready { late_crew } else { late_plane }
}

fn if_late(arrival: Inbound?) -> Inbound? {
  if (try arrival).late > 0 { arrival } else { none }
}

// The rules that every departure's split keeps.
pub spec fn is_fair(parts: Split, flight: Flight, plane: Inbound?, crew: Inbound?) -> Bool {
  delay = max(0, flight.actual.departure - flight.planned.departure)
  adds_up = parts.inherited + parts.new == delay
  felt = max(held_up_by(plane, flight), held_up_by(crew, flight))
  rest_is_absorbed = felt + parts.absorbed == max(plane?.late else 0, crew?.late else 0)
  credited = if plane is some(p) and p.late > 0 {
    if crew is some(c) and c.late > 0 and c.ready > p.ready { crew } else { plane }
  } else {
    crew
  }

  is_counted_once = parts.inherited == held_up_by(credited, flight)

  adds_up
    and rest_is_absorbed
    and is_counted_once
    and (parts.source is none or parts.source == credited)
}

spec fn held_up_by(arrival: Inbound?, flight: Flight) -> Int {
  came = arrival else return 0
  waited_until = min(came.ready, flight.actual.departure)
  max(0, min(waited_until - flight.planned.departure, came.late))
}

// Nobody is blamed for more minutes than they arrived late, or for any after they were ready.
pub proof fn nobody_is_blamed_unfairly(flight: Flight, plane: Inbound?, crew: Inbound?) {
  spec parts = split(flight, plane, crew)
  claim if parts.source is some(blamed) {
    (blamed == plane or blamed == crew)
      and 0 < parts.inherited <= blamed.late
      and flight.planned.departure + parts.inherited <= blamed.ready
  }
}

// Minutes are only called absorbed if a plane or a crew landed at least that much later than it
// kept the flight waiting.
pub proof fn no_wait_is_called_absorbed(flight: Flight, plane: Inbound?, crew: Inbound?) {
  spec absorbed = split(flight, plane, crew).absorbed
  claim absorbed == 0 or any arrival in [plane, crew] {
    arrival is some(it)
      and min(it.ready, flight.actual.departure) - flight.planned.departure + absorbed <= it.late
  }
}
