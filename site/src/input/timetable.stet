// Invents a day's timetable for Tern Air, a small airline that flies out and back from Edinburgh.
import random { Rng }
import ../rules/flight { Flight, Minute, Times }
import ../rules/period { hour }

pub const hub = "EDI"
const fleet_letters = "ABCDEFGHJKLM"
const first_departure = 6 * hour
const last_departure = 20 * hour
const most_trips_a_crew = 3

// Each airport, with the minutes that it takes to get there.
const spokes: List<(Text, Int)> = [
  ("AMS", 90), ("BHD", 55), ("BRS", 75), ("CDG", 105), ("DUB", 65), ("KOI", 60),
  ("LCY", 85), ("SOU", 85), ("BGO", 95), ("BHX", 70), ("LSI", 80), ("CPH", 105),
]

data Trip { out: Flight, back: Flight }
data Duty { back_at: Minute, trips: Int }

// The times count from midnight, and every flight is on time.
pub fn invent_timetable(edit rng: Rng) -> List<Flight> {
  var trips = List<Trip>()
  for letter in fleet_letters.chars {
    var departure = first_departure + 5 * rng.below(18)
    while departure <= last_departure {
      trip = invent_trip(edit rng, "G-TRN{letter}", 100 + 2 * trips.size, departure)
      departure = trip.back.planned.arrival + 35 + 5 * rng.below(7)
      trips.push(trip)
    }
  }

  trips.sort_by(trip => trip.out.planned.departure)
  assign_crews(edit trips)
  trips.flat_map(trip => [trip.out, trip.back]).sorted_by(flight => flight.planned.departure)
}

fn invent_trip(edit rng: Rng, aircraft: Str, number: Int, departure: Minute) -> Trip {
  (spoke, minutes) = spokes[rng.below(spokes.size)]
  out = Times { departure, arrival: departure + minutes }
  return_at = out.arrival + 30 + 5 * rng.below(3)
  back = Times { departure: return_at, arrival: return_at + minutes }
  Trip {
    out: Flight { number: "TN{number}", aircraft, from: hub, to: spoke, planned: out, actual: out },
    back: Flight {
      number: "TN{number + 1}",
      aircraft,
      from: spoke,
      to: hub,
      planned: back,
      actual: back,
    },
  }
}

// Each trip gets the crew that has waited least. So crews change planes, and take their delays
// along.
fn assign_crews(edit trips: List<Trip>) {
  var duties = List<Duty>()
  for edit trip in trips {
    latest_return = trip.out.planned.departure - 30
    crew = List
        .filled_by(duties.size, at => at)
        .filter(at => duties[at].back_at <= latest_return and duties[at].trips < most_trips_a_crew)
        .max_by(at => duties[at].back_at)
      else duties.size
    if crew == duties.size { duties.push(Duty { back_at: 0, trips: 0 }) }

    duties[crew] = Duty { back_at: trip.back.planned.arrival, trips: duties[crew].trips + 1 }
    trip.out.crews = ["C{(crew + 1).zero_pad(2)}"]
    trip.back.crews = trip.out.crews
  }
}
