// Flies Tern Air's timetable for a week, through some bad weather and everyday mishaps.
import random { Rng }
import time
import ../rules/flight { Flight, Minute, Times }
import ../rules/period { day, hour }
import ./timetable { hub, invent_timetable }

pub table Story | title: Str            | seed: Int {
  fog           | "A foggy Tuesday"     | 3
  storms        | "Storms in the south" | 8
  calm          | "An ordinary week"    | 5
}

const monday = time.Date { year: 2027, month: 1, day: 4 }.day_number() * day

const mishaps: List<Text> = [
  "Technical fault", "Missing passenger", "Late bags", "Air traffic slot", "De-icing",
  "Late fuel truck",
]

// While it lasts, departures wait for it to clear, and arrivals have to hold.
data Weather { name: Text, airports: List<Text>, start: Minute, end: Minute }

fn weather_in(story: Story) -> List<Weather> {
  match story {
    :fog => [
      spell("Fog", hub, day + 5 * hour, 170),
      spell("Gales", "BGO KOI LSI", 4 * day + 12 * hour, 100),
      spell("Snow", "AMS CPH CDG", 5 * day + 12 * hour, 130),
    ]
    :storms => [
      spell("Low cloud", "KOI LSI BHD", 5 * day + 15 * hour, 70),
      spell("Storms", "AMS BRS CDG LCY SOU", 3 * day + 11 * hour, 180),
    ]
    :calm => []
  }
}

fn spell(name: Str, airports: Str, minutes_into_week: Int, length: Int) -> Weather {
  start = monday + minutes_into_week
  Weather { name, airports: airports.words().list().map(it => "{it}"), start, end: start + length }
}

// A story gives the same week every time.
pub fn invent_week(story: Story) -> List<Flight> {
  var rng = random.new(story.seed)
  timetable = invent_timetable(edit rng)
  weather = weather_in(story)

  var flights = List<Flight>(), ready_at = Map<Text, Minute>()
  for midnight in monday..monday + 7 * day by day {
    for usual in timetable {
      planned = Times {
        departure: midnight + usual.planned.departure,
        arrival: midnight + usual.planned.arrival,
      }

      var ready = ready_at.get(usual.aircraft) else 0
      for crew in usual.crews { ready = max(ready, ready_at.get(crew) else 0) }
      flight = fly(edit rng, Flight { ..copy usual, planned }, ready, weather)
      ready_at[flight.aircraft] = flight.actual.arrival + 30
      for crew in flight.crews { ready_at[crew] = flight.actual.arrival + 25 }
      flights.push(flight)
    }
  }

  flights
}

fn fly(edit rng: Rng, flight: Flight, ready: Minute, weather: [Weather]) -> Flight {
  var departure = max(flight.planned.departure - rng.below(4), ready), note = ""
  if weather.first_where(it => it.affects(flight.from, departure)) is some(bad) {
    departure = bad.end + rng.below(50)
    note = "{bad.name} at {flight.from}"
  } else if rng.chance(0.035) {
    departure += rng.between(15, 60)
    note = mishaps[rng.below(mishaps.size)]
  } else if rng.chance(0.2) {
    departure += rng.between(2, 10)
  }

  var arrival = departure + flight.planned.arrival - flight.planned.departure + rng.between(-6, 3)
  if weather.any(it => it.affects(flight.to, arrival)) {
    arrival += rng.between(15, 35)
    if note.is_empty() { note = "Held over {flight.to}" }
  }

  Flight { ..flight, actual: Times { departure, arrival }, note }
}

fn Weather.affects(self, airport: Str, at: Minute) -> Bool {
  @airports.has(airport) and @start <= at < @end
}
