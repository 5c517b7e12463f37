// Finds the departures and connections that look wrong. A slip in the data can hide a delay, or
// make an inherited one look new.
import ./rules/flight { Flight }
import ./rules/split { Resource }
import ./rules/week { Week }
import ./words

// A flight that seems to have left more minutes early than this may really have left a day later.
const most_believably_early = 60

pub fn doubts_about(week: Week) -> List<Text> {
  var doubts = List<Text>(), last_of = Map<(Resource, Text), Size>()
  for at, leg in week.legs {
    flight = leg.flight
    early = flight.planned.departure - flight.actual.departure
    if early > most_believably_early {
      doubts.push(
        "{words.name(flight)}: left {early.with_commas()} minutes early, so its actual departure may be on the wrong day."
      )
    }

    crews = flight.crews.map(name => (Resource.crew, name))
    for (resource, name) in [(Resource.plane, flight.aircraft)] + crews {
      if last_of.get((resource, name)) is some(last)
          and doubt(week.legs[last].flight, flight) is some(why) {
        doubts.push("{words.name(flight)}: {resource.name} {name} {why}")
      }

      last_of[(resource, name)] = at
    }
  }

  doubts
}

fn doubt(previous: Flight, next: Flight) -> Text? {
  if previous.actual.arrival > next.actual.departure {
    "was still on {previous.number}, so it passes on no delay."
  } else if not previous.precedes(next) {
    "came off {previous.number}, which wasn't planned to go first, so it passes on no delay."
  } else if previous.to != next.from and not previous.to.is_empty() and not next.from.is_empty() {
    "last landed at {previous.to}, and not {next.from}. A flight may be missing."
  } else if previous.planned.arrival > next.planned.departure {
    "wasn't due in on {previous.number} until after that, so waiting for it may count as new."
  } else {
    none
  }
}
