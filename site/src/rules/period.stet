import ./flight { Flight, Minute }

pub const hour = 60
pub const day = 24 * hour

// A stretch of time, which includes its start but not its end.
pub data Period { start: Minute, end: Minute } where start < end

pub fn Period.length(self) -> Int { @end - @start }

// A flight belongs to the period in which it was due to leave, however late it left.
pub fn Period.has(self, flight: Flight) -> Bool {
  // The ranking's claims call this, so they'd share a slip in it.
  claim result == any minute in @start..@end { minute == flight.planned.departure }

  @start <= flight.planned.departure < @end
}

// The shortest run of whole hours, or of whole days, that has both of these minutes.
pub fn covering(one: Minute, other: Minute, unit: Int) -> Period {
  require unit > 0

  Period {
    start: min(one, other).floor_div(unit) * unit,
    end: (max(one, other).floor_div(unit) + 1) * unit,
  }
}

expect covering(130, 60, hour) == Period { start: 60, end: 180 }
expect covering(-1, -1, day) == Period { start: -1440, end: 0 }
