import ./week { Week }

// One aircraft's legs, as their positions in the week.
pub data Lane { key aircraft: Text, legs: List<Size> }

pub fn lanes_of(week: Week) -> List<Lane> {
  // Each flight is in its own aircraft's lane, once, and in no other.
  claim result.all_distinct(lane => lane.aircraft)
  claim every leg in week.legs {
    any lane in result { lane.aircraft == leg.flight.aircraft }
  }

  claim every lane in result { lane.legs == flown_by(lane.aircraft, week, week.legs.size) }

  var by_aircraft = Map<Text, List<Size>>()
  for at, leg in week.legs {
    invariant every aircraft, legs in by_aircraft { legs == flown_by(aircraft, week, at) }
    invariant every done in 0..at { by_aircraft.has(week.legs[done].flight.aircraft) }

    prove by_aircraft.has(leg.flight.aircraft) or flown_by(leg.flight.aircraft, week, at).size == 0
    by_aircraft.get_or_insert(leg.flight.aircraft, []).push(at)
  }

  by_aircraft.map((aircraft, legs) => Lane { aircraft, legs }).sorted_by(lane => lane.aircraft[..])
}

spec fn flown_by(aircraft: Str, week: Week, count: Size) -> [Int] {
  range_list(0, count).filter(at => week.legs.get(at)?.flight.aircraft == aircraft)
}
