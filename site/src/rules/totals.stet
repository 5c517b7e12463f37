// Adds up the delay in a period, as a whole or hour by hour.
import ./period { Period, covering, day, hour }
import ./split { Resource }
import ./week { Leg, Week }

// Airlines count a departure as late from this many minutes on.
pub const late_from = 15

pub data Totals {
  flights: Int = 0,
  late_flights: Int = 0,
  new: Int = 0,
  by_plane: Int = 0,
  by_crew: Int = 0,
  absorbed: Int = 0,
}

pub fn Totals.inherited(self) -> Int { @by_plane + @by_crew }

pub fn Totals.delay(self) -> Int { @new + @inherited() }

pub fn Totals.add(edit self, leg: Leg) {
  claim @new + @by_plane + @by_crew - old (@new + @by_plane + @by_crew)
    == max(0, leg.flight.actual.departure - leg.flight.planned.departure)

  @flights += 1
  if leg.flight.delay() >= late_from { @late_flights += 1 }
  @new += leg.split.new
  @by_plane += leg.split.inherited_by(:plane)
  @by_crew += leg.split.inherited_by(:crew)
  @absorbed += leg.split.absorbed
}

pub fn totals_in(week: Week, period: Period) -> Totals {
  claim are_totals_of(result, week.legs, period.start, period.end)

  var totals = Totals {}
  for at, leg in week.legs {
    invariant are_totals_of(totals, week.legs[..at], period.start, period.end)

    if period.has(leg.flight) { totals.add(leg) }
  }

  totals
}

// Returns the totals for each hour of the week's `whole_days`.
pub fn totals_by_hour(week: Week) -> List<Totals> {
  spec span = whole_days(week)
  claim result.size * 60 == span.end - span.start
  claim are_hourly_totals_of(result, week.legs, span.start)

  days = whole_days(week)
  var hours = List.filled(days.length() / hour, Totals {})
  for at, leg in week.legs {
    invariant are_hourly_totals_of(hours, week.legs[..at], days.start)

    hours[(leg.flight.planned.departure - days.start) / hour].add(leg)
  }

  hours
}

// The days on which anything was planned or flown.
pub fn whole_days(week: Week) -> Period {
  claim result.start % day == 0 and result.end % day == 0
  claim every leg in week.legs { result.has(leg.flight) }
  claim every leg in week.legs {
    result.start <= leg.flight.actual.departure and leg.flight.actual.arrival <= result.end
  }

  times = week.legs.flat_map(leg => [leg.flight.planned, leg.flight.actual])
  first = times.map(it => it.departure).min() else 0
  last = times.map(it => it.arrival - 1).max() else 0
  covering(first, last, day)
}

spec fn are_totals_of(totals: Totals, legs: [Leg], start: Int, end: Int) -> Bool {
  totals.flights == legs.count(it => is_due(it, start, end))
    and totals.late_flights == legs.count(it => is_due(it, start, end) and is_late(it))
    and totals.new == legs.sum(it => if is_due(it, start, end) { it.split.new } else { 0 })
    and totals.by_plane == legs.sum(it => if is_due(it, start, end) { via(:plane, it) } else { 0 })
    and totals.by_crew == legs.sum(it => if is_due(it, start, end) { via(:crew, it) } else { 0 })
    and totals.absorbed
      == legs.sum(it => if is_due(it, start, end) { it.split.absorbed } else { 0 })
}

spec fn are_hourly_totals_of(hours: [Totals], legs: [Leg], start: Int) -> Bool {
  every at in 0..hours.size {
    are_totals_of(hours[at], legs, start + at * 60, start + (at + 1) * 60)
  }
}

spec fn is_due(leg: Leg, start: Int, end: Int) -> Bool {
  start <= leg.flight.planned.departure < end
}

spec fn is_late(leg: Leg) -> Bool {
  leg.flight.actual.departure >= leg.flight.planned.departure + late_from
}

spec fn via(resource: Resource, leg: Leg) -> Int {
  if leg.split.source is some(source) and source.resource == resource {
    leg.split.inherited
  } else {
    0
  }
}
