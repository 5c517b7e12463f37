// A flight as it was planned and as it was flown.

// Minutes since the start of 1970. Every flight of a week is on the same clock.
pub type Minute = Int

pub data Times { departure: Minute, arrival: Minute } where departure < arrival

// The crews, the airports and the note are empty if they aren't known.
pub data Flight {
  number: Text,
  aircraft: Text,
  crews: List<Text> = [],
  from: Text = "",
  to: Text = "",
  planned: Times,
  actual: Times,
  note: Text = "",
}

// Leaving early counts as no delay, so that it can't cancel another flight's in a total.
pub fn Flight.delay(self) -> Int { max(0, @actual.departure - @planned.departure) }

pub fn Flight.minutes_early(self) -> Int { max(0, @planned.departure - @actual.departure) }

pub fn Flight.arrival_delay(self) -> Int { max(0, @actual.arrival - @planned.arrival) }

// The lateness that a flight picked up after it had left, as it does in a holding pattern.
pub fn Flight.lost_en_route(self) -> Int { max(0, @arrival_delay() - @delay()) }

// Whether this flight comes before another in every sense, and so could have delayed it.
pub fn Flight.precedes(self, next: Flight) -> Bool {
  @planned.departure < next.planned.departure and @actual.arrival <= next.actual.departure
}
