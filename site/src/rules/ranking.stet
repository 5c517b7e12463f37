// Ranks the original delays by the minutes of departure delay that each one caused.
import ./period { Period }
import ./shares { Share, are_oldest_first, owed_to }
import ./week { Leg, Week }

// There are two things to ask about a period. `started` takes the delays that began in it, and
// follows them to their end. `felt` takes its late departures, and follows them back.
pub type Scope = started | felt

// `own` is the flight's new delay at the gate, and `knock_on` is what others inherited from it.
pub data Cause { origin: Size, own: Int, knock_on: Int = 0, flights_hit: Int = 0 }

pub fn Cause.total(self) -> Int { @own + @knock_on }

pub fn rank(week: Week, period: Period, scope: Scope) -> List<Cause> {
  claim every at in 1..result.size { caused(result[at - 1]) >= caused(result[at]) }
  claim every cause in result { is_exact(cause, week.legs, period, scope) }
  claim every cause in result { scope == :felt or period.has(week.legs[cause.origin].flight) }

  // No flight is listed twice, or for nothing.
  claim result.all_distinct(cause => cause.origin)
  claim every cause in result { caused(cause) > 0 }

  // No flight that caused any delay is left out.
  claim every at, leg in week.legs {
    if (scope == :felt or period.has(leg.flight))
        and new_in(period, leg) + traced_to(at, week.legs, period, scope) > 0 {
      any cause in result { cause.origin == at }
    }
  }

  // Every minute of delay that was felt in the period is put down to a cause, and only once. If the
  // period is the whole week, that holds of what started in it too.
  claim if scope == :felt or week.legs.all(leg => period.has(leg.flight)) {
    result.sum(caused) == week.legs.sum(leg => delay_in(period, leg))
  }

  // The rankings by reason and by airport have these same two sums.
  claim result.sum(it => it.own) == own_in(week.legs, period)
  claim result.sum(it => it.knock_on) == knock_on_in(week.legs, week.legs, period, scope)

  keep_listed(all_causes(week, period, scope), week, period, scope).sorted_by(it => -it.total())
}

fn keep_listed(causes: [Cause], week: Week, period: Period, scope: Scope) -> List<Cause> {
  proved require every cause in causes { is_exact(cause, week.legs, period, scope) }
  proved require every at in 0..causes.size { causes[at].origin == at }
  claim result.all_distinct(cause => cause.origin)
  claim every cause in result {
    caused(cause) > 0
      and causes.has(cause)
      and may_be_listed(cause.origin, week.legs, period, scope)
  }

  claim every cause in causes {
    if caused(cause) > 0 and may_be_listed(cause.origin, week.legs, period, scope) {
      result.has(cause)
    }
  }

  claim if scope == :felt or week.legs.all(leg => period.has(leg.flight)) {
    result.sum(caused) == causes.sum(caused)
  }

  claim result.sum(it => it.own) == causes.sum(it => it.own)
  claim result.sum(it => it.knock_on)
    == causes.sum(it => listed_knock_on(it, week.legs, period, scope))

  prove every cause in causes { cause.own >= 0 and cause.knock_on >= 0 }
  causes.filter(
    it => it.total() != 0 and (scope == :felt or period.has(week.legs[it.origin].flight))
  )
}

// Returns a cause for each leg, including those that caused nothing.
fn all_causes(week: Week, period: Period, scope: Scope) -> List<Cause> {
  claim result.size == week.legs.size and every at in 0..result.size { result[at].origin == at }
  claim every cause in result { is_exact(cause, week.legs, period, scope) }
  claim if scope == :felt or week.legs.all(leg => period.has(leg.flight)) {
    result.sum(caused) == week.legs.sum(leg => delay_in(period, leg))
  }

  claim result.sum(it => it.own) == own_in(week.legs, period)
  claim result.sum(it => listed_knock_on(it, week.legs, period, scope))
    == knock_on_in(week.legs, week.legs, period, scope)

  legs = week.legs
  var causes = List.filled_by(legs.size, origin => Cause { origin, own: 0 })
  for at, leg in legs {
    invariant every i in 0..legs.size {
      causes[i].origin == i
        and causes[i].knock_on == traced_to(i, legs[..at], period, scope)
        and causes[i].flights_hit == hit_by(i, legs[..at], period, scope)
        and causes[i].own == if i < at { new_in(period, legs[i]) } else { 0 }
    }

    invariant if scope == :felt or legs.all(it => period.has(it.flight)) {
      causes.sum(caused) == legs[..at].sum(it => delay_in(period, it))
    }

    invariant causes.sum(it => listed_knock_on(it, legs, period, scope))
      == knock_on_in(legs[..at], legs, period, scope)

    is_inside = period.has(leg.flight)
    if is_inside { causes[at].own = leg.split.new }
    if is_inside or scope == :started { charge(edit causes, leg.shares) }
  }

  causes
}

fn charge(edit causes: List<Cause>, shares: [Share]) {
  proved require are_oldest_first(shares)
  proved require every i in 0..causes.size { causes[i].origin == i }
  claim causes.size == old causes.size
  claim causes.sum(caused) == (old causes).sum(caused) + shares.sum(it => it.minutes)
  claim every i in 0..causes.size { has_grown((old causes)[i], causes[i], i, shares) }

  claim causes.sum(it => it.own) == (old causes).sum(it => it.own)
  claim every week: Week, period: Period, scope: Scope {
    causes.sum(it => listed_knock_on(it, week.legs, period, scope))
      == (old causes).sum(it => listed_knock_on(it, week.legs, period, scope))
        + listed_minutes(shares, week.legs, period, scope)
  }

  for share in shares {
    edit cause = causes[share.origin]
    cause.knock_on += share.minutes
    cause.flights_hit += 1
  }
}

spec fn is_exact(cause: Cause, legs: [Leg], period: Period, scope: Scope) -> Bool {
  cause.origin < legs.size
    and cause.own == new_in(period, legs[cause.origin])
    and cause.knock_on == traced_to(cause.origin, legs, period, scope)
    and cause.flights_hit == hit_by(cause.origin, legs, period, scope)
}

spec fn traced_to(origin: Int, legs: [Leg], period: Period, scope: Scope) -> Int {
  legs.sum(leg => if scope == :started or period.has(leg.flight) {
    owed_to(origin, leg.shares)
  } else {
    0
  })
}

spec fn hit_by(origin: Int, legs: [Leg], period: Period, scope: Scope) -> Int {
  legs.count(
    leg => (scope == :started or period.has(leg.flight))
      and leg.shares.any(it => it.origin == origin)
  )
}

pub spec fn own_in(legs: [Leg], period: Period) -> Int { legs.sum(leg => new_in(period, leg)) }

// The inherited minutes of `some_legs` that a ranking counts.
pub spec fn knock_on_in(some_legs: [Leg], legs: [Leg], period: Period, scope: Scope) -> Int {
  some_legs.sum(leg => if scope == :started or period.has(leg.flight) {
    listed_minutes(leg.shares, legs, period, scope)
  } else {
    0
  })
}

pub spec fn listed_minutes(shares: [Share], legs: [Leg], period: Period, scope: Scope) -> Int {
  shares.sum(it => if may_be_listed(it.origin, legs, period, scope) { it.minutes } else { 0 })
}

spec fn listed_knock_on(cause: Cause, legs: [Leg], period: Period, scope: Scope) -> Int {
  if may_be_listed(cause.origin, legs, period, scope) { cause.knock_on } else { 0 }
}

spec fn may_be_listed(origin: Int, legs: [Leg], period: Period, scope: Scope) -> Bool {
  scope == :felt or (legs.get(origin) is some(leg) and period.has(leg.flight))
}

spec fn caused(cause: Cause) -> Int { cause.own + cause.knock_on }

spec fn new_in(period: Period, leg: Leg) -> Int {
  if period.has(leg.flight) { leg.split.new } else { 0 }
}

spec fn delay_in(period: Period, leg: Leg) -> Int {
  delay = max(0, leg.flight.actual.departure - leg.flight.planned.departure)
  if period.has(leg.flight) { delay } else { 0 }
}

spec fn has_grown(before: Cause, after: Cause, origin: Int, shares: [Share]) -> Bool {
  after.origin == before.origin
    and after.own == before.own
    and after.knock_on == before.knock_on + owed_to(origin, shares)
    and after.flights_hit == before.flights_hit + Int(shares.any(it => it.origin == origin))
}
