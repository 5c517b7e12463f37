// Finds the times and connections that look wrong. A slip in the data can hide a delay, make one
// up, or make an inherited one look new.
import ./rules/flight { Flight }
import ./rules/split { Resource }
import ./rules/week { Week }
import ./words
import ./wrong_days { Oddity, oddities_of }

pub fn doubts_about(week: Week) -> List<Text> {
  var doubts = List<Text>(), last_of = Map<(Resource, Text), Size>()
  for at, leg in week.legs {
    flight = leg.flight
    for oddity in oddities_of(flight) {
      doubts.push("{words.name(flight)}: {doubt_about_day(oddity)}")
    }

    crews = flight.crews.map(name => (Resource.crew, name))
    for (resource, name) in [(Resource.plane, flight.aircraft)] + crews {
      if last_of.get((resource, name)) is some(last)
          and doubt_about_connection(week.legs[last].flight, flight) is some(why) {
        doubts.push("{words.name(flight)}: {resource.name} {name} {why}")
      }

      last_of[(resource, name)] = at
    }
  }

  doubts
}

fn doubt_about_day(oddity: Oddity) -> Text {
  match oddity {
    :left_early(count) =>
      "left {count.with_commas()} minutes early, so its actual departure may be on the wrong day."
    :left_late(count) =>
      "left {count.with_commas()} minutes late, so its actual departure may be on the wrong day."
    :lost_en_route(count) =>
      "lost {count.with_commas()} minutes en route, so its actual arrival may be on the wrong day."
  }
}

// What looks wrong, if anything, in a plane or a crew going from one of these flights to the next.
fn doubt_about_connection(previous: Flight, next: Flight) -> Text? {
  if previous.actual.arrival > next.actual.departure {
    "was still on {previous.number}, so it passes on no delay."
  } else if not previous.precedes(next) {
    "came off {previous.number}, which wasn't planned to go first, so it passes on no delay."
  } else if previous.to != next.from and not previous.to.is_empty() and not next.from.is_empty() {
    "last landed at {previous.to}, and not {next.from}. A flight may be missing."
  } else if previous.planned.arrival > next.planned.departure {
    "wasn't due in on {previous.number} until after that, so waiting for it may count as new."
  } else {
    none
  }
}
