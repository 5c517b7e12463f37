import ./flight { Flight, Times }

// A flight that's planned to take an hour. It leaves `late`, and loses `en_route` more on the way.
pub fn hop(aircraft: Str, crew: Str, departure: Int, late: Int = 0, en_route: Int = 0) -> Flight {
  Flight {
    number: "{aircraft}{departure}",
    aircraft,
    crew,
    planned: Times { departure, arrival: departure + 60 },
    actual: Times { departure: departure + late, arrival: departure + 60 + late + en_route },
  }
}
