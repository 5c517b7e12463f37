import ./week { Week }

// One aircraft's legs, as their positions in the week.
pub data Lane { key aircraft: Text, legs: List<Size> }

pub fn lanes_of(week: Week) -> List<Lane> {
  var by_aircraft = Map<Text, List<Size>>()
  for at, leg in week.legs { by_aircraft.get_or_insert(leg.flight.aircraft, []).push(at) }
  by_aircraft.map((aircraft, legs) => Lane { aircraft, legs }).sorted_by(lane => lane.aircraft[..])
}
