// Notices an actual time that may be on the wrong day. The page can't know the right one, so such a
// time is only pointed out, and the calculation takes it as it's written.
import ./rules/flight { Flight }

// A flight that seems to have left more minutes early than this may really have left a day later.
const most_believably_early = 60

// A flight that seems to have lost more minutes than this, at the gate or en route, may really have
// left or landed a day earlier.
const most_believably_lost = 720

// What's hard to believe of a flight, in minutes.
pub type Oddity = left_early(Int) | left_late(Int) | lost_en_route(Int)

pub fn oddities_of(flight: Flight) -> List<Oddity> {
  var oddities = List<Oddity>()
  if is_oddly_early(flight) { oddities.push(:left_early(flight.minutes_early())) }
  if flight.delay() > most_believably_lost { oddities.push(:left_late(flight.delay())) }
  if flight.lost_en_route() > most_believably_lost {
    oddities.push(:lost_en_route(flight.lost_en_route()))
  }

  oddities
}

pub fn is_oddly_early(flight: Flight) -> Bool { flight.minutes_early() > most_believably_early }
