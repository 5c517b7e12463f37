// Adds up the delay in a period, as a whole or hour by hour.
import ./period { Period, covering, day, hour }
import ./week { Leg, Week }

// Airlines count a departure as late from this many minutes on.
pub const late_from = 15

pub data Totals {
  flights: Int = 0,
  late_flights: Int = 0,
  new: Int = 0,
  by_plane: Int = 0,
  by_crew: Int = 0,
  absorbed: Int = 0,
}

pub fn Totals.inherited(self) -> Int { @by_plane + @by_crew }

pub fn Totals.delay(self) -> Int { @new + @inherited() }

pub fn Totals.add(edit self, leg: Leg) {
  claim @new + @by_plane + @by_crew - old (@new + @by_plane + @by_crew)
    == max(0, leg.flight.actual.departure - leg.flight.planned.departure)

  @flights += 1
  if leg.flight.delay() >= late_from { @late_flights += 1 }
  @new += leg.split.new
  @by_plane += leg.split.inherited_by(:plane)
  @by_crew += leg.split.inherited_by(:crew)
  @absorbed += leg.split.absorbed
}

pub fn totals_in(week: Week, period: Period) -> Totals {
  var totals = Totals {}
  for leg in week.legs {
    if period.has(leg.flight) { totals.add(leg) }
  }

  totals
}

// Returns the totals for each hour of the week's `whole_days`.
pub fn totals_by_hour(week: Week) -> List<Totals> {
  days = whole_days(week)
  var hours = List.filled(days.length() / hour, Totals {})
  for leg in week.legs {
    hours[(leg.flight.planned.departure - days.start) / hour].add(leg)
  }

  hours
}

// The days on which anything was planned or flown.
pub fn whole_days(week: Week) -> Period {
  times = week.legs.flat_map(leg => [leg.flight.planned, leg.flight.actual])
  first = times.map(it => it.departure).min() else 0
  last = times.map(it => it.arrival - 1).max() else 0
  covering(first, last, day)
}
