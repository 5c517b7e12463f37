// Where the minutes in one row of the ranking started, and where they went.
import ./family { Kin, descends, origins_are_ancestors }
import ./period { Period, hour }
import ./portions { Portion, is_exact }
import ./ranking { Scope }
import ./totals { whole_days }
import ./week { Week }

// The minutes in a row that started on one flight.
pub data Delay { origin: Size, minutes: Int }

// The largest comes first, and of two that tie, the first to leave.
pub fn delays_in(portions: [Portion]) -> List<Delay> {
  claim result.sum(it => it.minutes) == portions.sum(it => it.minutes)
  claim result.all_distinct(it => it.origin)
  claim every delay in result {
    delay.minutes == portions.filter(it => it.origin == delay.origin).sum(it => it.minutes)
  }

  claim every at in 1..result.size { result[at - 1].minutes >= result[at].minutes }

  by_origin = portions.group_by(portion => portion.origin)
  proof sum_by_groups(portions, it => it.origin, by_origin, it => it.minutes)

  var delays = List<Delay>()
  for origin, its_portions in by_origin {
    delays.push(Delay { origin, minutes: its_portions.sum(it => it.minutes) })
  }

  delays.sorted_by(delay => (-delay.minutes, delay.origin))
}

// The legs are in the order that they left.
pub fn last_departure(portions: [Portion]) -> Size? { portions.map(it => it.fell_on).max() }

// Returns the minutes that fell in each hour of the week's `whole_days`.
pub fn minutes_by_hour(week: Week, portions: [Portion]) -> List<Int> {
  spec span = whole_days(week)
  claim result.sum() == portions.sum(it => it.minutes)
  claim every at in 0..result.size {
    result[at] == due_in_hour(span.start + at * 60, portions, week)
  }

  days = whole_days(week)
  var hours = List.filled(days.length() / hour, 0)
  for next, portion in portions {
    invariant hours.sum() == portions[..next].sum(it => it.minutes)

    due = week.legs[portion.fell_on].flight.planned.departure
    hours[(due - days.start) / hour] += portion.minutes
  }

  hours
}

// Returns how each leg is related to these minutes. It's a descendant if it inherited some of them,
// even if only to pass them on, and otherwise an ancestor if some started on it.
pub fn kin_in(week: Week, portions: [Portion]) -> List<Kin> {
  claim result.size == week.legs.size
  claim every at in 0..result.size {
    (result[at] != :stranger)
      == any portion in portions { portion.origin <= at and leads_to(week, at, portion.fell_on) }
  }

  legs = week.legs

  // For each leg, the oldest origin of the minutes that fell on it or on its descendants. Those
  // came through the leg unless they started after it.
  var oldest = List.filled(legs.size, legs.size)
  for portion in portions {
    invariant every at in 0..legs.size {
      oldest[at] == legs.size or any it in portions { it.origin == oldest[at] and it.fell_on == at }
    }

    oldest[portion.fell_on] = min(oldest[portion.fell_on], portion.origin)
  }

  for at in reverse 0..legs.size {
    invariant every it in portions { it.fell_on < legs.size and oldest[it.fell_on] <= it.origin }
    invariant every i in 0..legs.size {
      oldest[i] == legs.size
        or any it in portions { it.origin == oldest[i] and leads_to(week, i, it.fell_on) }
    }

    invariant every done in at..legs.size {
      if legs[done].split.source is some(source) { oldest[source.leg] <= oldest[done] }
    }

    if legs[at].parent() is some(parent) {
      prove every it in portions {
        if leads_to(week, at, it.fell_on) { leads_to(week, parent, it.fell_on) }
      } by {
        parents_lead_on(week, at, parent, it.fell_on)
      }

      oldest[parent] = min(oldest[parent], oldest[at])
    }
  }

  prove every at in 0..legs.size {
    every it in portions {
      if leads_to(week, at, it.fell_on) { oldest[at] <= oldest[it.fell_on] }
    }
  } by {
    oldest_is_passed_up(week, oldest, at, it.fell_on)
  }

  List.filled_by(legs.size, at => {
    if oldest[at] < at { return Kin.descendant }
    if oldest[at] == at { Kin.ancestor } else { Kin.stranger }
  })
}

spec fn due_in_hour(start: Int, portions: [Portion], week: Week) -> Int {
  portions.sum(
    it => if week.legs.get(it.fell_on) is some(leg)
        and start <= leg.flight.planned.departure < start + 60 {
      it.minutes
    } else {
      0
    }
  )
}

// For any of a ranking's portions, a flight is lit just when it's on the way from where one of them
// started to where it fell, both ends included.
pub proof fn just_a_rows_flights_are_lit(
  week: Week,
  period: Period,
  scope: Scope,
  portions: [Portion],
  at: Size,
) {
  require at < week.legs.size
  require every it in portions { is_exact(it, week.legs, period, scope) }
  claim if kin_in(week, portions) returns kin {
    (kin[at] != :stranger) == any it in portions {
      leads_to(week, it.origin, at) and leads_to(week, at, it.fell_on)
    }
  }

  prove every it in portions { leads_to(week, it.origin, it.fell_on) } by {
    origins_are_ancestors(week, it.fell_on)
  }

  prove every it in portions {
    if leads_to(week, at, it.fell_on) { leads_to(week, it.origin, at) == (it.origin <= at) }
  } by {
    ancestors_are_in_line(week, it.origin, at, it.fell_on)
  }
}

proof fn ancestors_are_in_line(week: Week, first: Size, middle: Size, last: Size) {
  decreases last
  claim if first <= middle and leads_to(week, first, last) and leads_to(week, middle, last) {
    leads_to(week, first, middle)
  }

  if week.legs.get(last)?.split.source is some(source) {
    ancestors_are_in_line(week, first, middle, source.leg)
  }
}

// Whether `last` is the leg at `first`, or one of its descendants.
spec fn leads_to(week: Week, first: Size, last: Size) -> Bool {
  last < week.legs.size and (first == last or descends(week, last, first))
}

proof fn parents_lead_on(week: Week, at: Size, parent: Size, last: Size) {
  require at < week.legs.size and week.legs[at].split.source?.leg == parent
  decreases last
  claim if leads_to(week, at, last) { leads_to(week, parent, last) }

  if week.legs.get(last)?.split.source is some(source) {
    parents_lead_on(week, at, parent, source.leg)
  }
}

proof fn oldest_is_passed_up(week: Week, oldest: [Int], at: Size, last: Size) {
  require oldest.size == week.legs.size
  require every child, leg in week.legs {
    if leg.split.source is some(source) { oldest[source.leg] <= oldest[child] }
  }

  decreases last
  claim if leads_to(week, at, last) { oldest[at] <= oldest[last] }

  if week.legs.get(last)?.split.source is some(source) {
    oldest_is_passed_up(week, oldest, at, source.leg)
  }
}
