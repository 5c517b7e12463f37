// Finds the times and connections that look wrong. A slip in the data can hide a delay, make one
// up, or make an inherited one look new.
import ./rules/flight { Flight }
import ./rules/split { Resource }
import ./rules/week { Week }
import ./words

// A flight that seems to have lost more minutes than this, at the gate or en route, may have a time
// on the wrong day.
const most_believably_lost = 720

pub fn doubts_about(week: Week) -> List<Text> {
  var doubts = List<Text>(), last_of = Map<(Resource, Text), Size>()
  for at, leg in week.legs {
    flight = leg.flight
    for (what, time) in odd_times(flight) {
      doubts.push("{words.name(flight)}: {what}, so its actual {time} may be on the wrong day.")
    }

    crews = flight.crews.map(name => (Resource.crew, name))
    for (resource, name) in [(Resource.plane, flight.aircraft)] + crews {
      if last_of.get((resource, name)) is some(last)
          and doubt(week.legs[last].flight, flight) is some(why) {
        doubts.push("{words.name(flight)}: {resource.name} {name} {why}")
      }

      last_of[(resource, name)] = at
    }
  }

  doubts
}

// What's hard to believe of a flight, and which of its actual times says so.
fn odd_times(flight: Flight) -> List<(Text, Text)> {
  var odd = List<(Text, Text)>()
  if flight.is_oddly_early() {
    odd.push(("left {flight.minutes_early().with_commas()} minutes early", "departure"))
  }

  if flight.delay() > most_believably_lost {
    odd.push(("left {flight.delay().with_commas()} minutes late", "departure"))
  }

  if flight.lost_en_route() > most_believably_lost {
    odd.push(("lost {flight.lost_en_route().with_commas()} minutes en route", "arrival"))
  }

  odd
}

fn doubt(previous: Flight, next: Flight) -> Text? {
  if previous.actual.arrival > next.actual.departure {
    "was still on {previous.number}, so it passes on no delay."
  } else if not previous.precedes(next) {
    "came off {previous.number}, which wasn't planned to go first, so it passes on no delay."
  } else if previous.to != next.from and not previous.to.is_empty() and not next.from.is_empty() {
    "last landed at {previous.to}, and not {next.from}. A flight may be missing."
  } else if previous.planned.arrival > next.planned.departure {
    "wasn't due in on {previous.number} until after that, so waiting for it may count as new."
  } else {
    none
  }
}
