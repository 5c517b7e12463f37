import ../rules/week { Turns, Week }

test "an invented week could really have been flown" (story: Story) {
  flights = invent_week(story).sorted_by(it => it.actual.departure)
  expect flights.size > 500

  var last_of = Map<Text, Flight>()
  for flight in flights {
    for name in [flight.aircraft] + flight.crews {
      if last_of.get(name) is some(last) { expect last.precedes(flight) and last.to == flight.from }
      last_of[name] = flight
    }
  }
}

test "the morning's fog is still making flights late at ten at night" {
  legs = Week(invent_week(:fog), Turns {}).legs
  at_night = legs.filter(leg => leg.flight.actual.departure >= monday + day + 22 * hour)
  expect at_night.any(leg => leg.shares.any(it => legs[it.origin].flight.note == "Fog at EDI"))
  expect legs.count(leg => leg.split.inherited_by(:crew) > 0) > 10
}
