// Where the minutes in one row of the ranking started, and where they went.
import ./family { Kin }
import ./period { hour }
import ./portions { Portion }
import ./totals { whole_days }
import ./week { Week }

// The minutes in a row that started on one flight.
pub data Delay { origin: Size, minutes: Int }

// The largest comes first, and of two that tie, the first to leave.
pub fn delays_in(portions: [Portion]) -> List<Delay> {
  portions
    .group_by(portion => portion.origin)
    .map((origin, its_portions) => Delay { origin, minutes: its_portions.sum(it => it.minutes) })
    .sorted_by(delay => (-delay.minutes, delay.origin))
}

// The legs are in the order that they left.
pub fn last_departure(portions: [Portion]) -> Size? { portions.map(it => it.fell_on).max() }

// Returns the minutes that fell in each hour of the week's `whole_days`.
pub fn minutes_by_hour(week: Week, portions: [Portion]) -> List<Int> {
  days = whole_days(week)
  var hours = List.filled(days.length() / hour, 0)
  for portion in portions {
    due = week.legs[portion.fell_on].flight.planned.departure
    hours[(due - days.start) / hour] += portion.minutes
  }

  hours
}

// Returns how each leg is related to these minutes. It's a descendant if it inherited some of them,
// even if only to pass them on, and otherwise an ancestor if some started on it.
pub fn kin_in(week: Week, portions: [Portion]) -> List<Kin> {
  legs = week.legs

  // For each leg, the oldest origin of the minutes that fell on it or on its descendants. Those
  // came through the leg unless they started after it.
  var oldest = List.filled(legs.size, legs.size)
  for portion in portions {
    oldest[portion.fell_on] = min(oldest[portion.fell_on], portion.origin)
  }

  for at in reverse 0..legs.size {
    if legs[at].parent() is some(parent) { oldest[parent] = min(oldest[parent], oldest[at]) }
  }

  List.filled_by(legs.size, at => {
    if oldest[at] < at { return Kin.descendant }
    if oldest[at] == at { Kin.ancestor } else { Kin.stranger }
  })
}
