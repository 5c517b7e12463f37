import ../input/invented { invent_week }
import ./culprits { blame_airports, blame_reasons }
import ./examples { Labeled, morning }
import ./groups { rank_groups }
import ./period { Period }
import ./portions { portions_in }
import ./ranking { Scope }
import ./totals { totals_by_hour }
import ./week { Turns }

test "minutes that were felt late in the morning light the flights that they came through" {
  week = Week(morning(), Turns {})
  portions = portions_in(week, Period { start: 200, end: 300 }, :felt).filter(it => it.origin == 1)
  expect kin_in(week, portions).map(it => it.name).join(" ")
    == "stranger ancestor stranger descendant descendant stranger"
  expect delays_in(portions) == [Delay { origin: 1, minutes: 30 }]
  expect minutes_by_hour(week, portions) == [0, 0, 0, 30] + List.filled(20, 0)
  expect last_departure(portions) == 4
}

test "the fog at EDI lights 92 flights, and lasts until TN185" {
  week = Week(invent_week(:fog), Turns {})
  fog = rank_groups(portions_in(week, whole_days(week), :started), blame_reasons(week))[0]
  expect kin_in(week, fog.portions).count(it => it != :stranger) == 92
  expect last_departure(fog.portions).map(at => week.legs[at].flight.number) == "TN185"
}

// Walks back from each flight that the minutes fell on, to the one that they started on.
fn walked(week: Week, portions: [Portion]) -> List<Kin> {
  var kin = List.filled(week.legs.size, Kin.stranger)
  for portion in portions {
    var at = portion.fell_on
    while at != portion.origin {
      kin[at] = :descendant
      at = week.legs[at].parent() else panic("an origin is an ancestor")
    }

    if kin[at] == :stranger { kin[at] = :ancestor }
  }

  kin
}

test "any row's delays and hours add up to its total, and just its flights are lit" (
  drawn: List<Labeled>,
  start: u8,
  length: u8,
  scope: Scope,
  by_airport: Bool,
) {
  week = Week(drawn.map(it => it.flight()), Turns {})
  period = Period { start, end: Int(start) + 3 * Int(length) + 1 }
  blames = if by_airport { blame_airports(week) } else { blame_reasons(week) }
  var unclaimed = totals_by_hour(week).map(it => it.delay())
  for group in rank_groups(portions_in(week, period, scope), blames) {
    (delays, hours) = (delays_in(group.portions), minutes_by_hour(week, group.portions))
    expect (delays.size, delays.sum(it => it.minutes)) == (group.delays, group.total())
    expect hours.sum() == group.total()
    expect kin_in(week, group.portions) == walked(week, group.portions)
    for at, minutes in hours { unclaimed[at] -= minutes }
  }

  expect unclaimed.all(minutes => minutes >= 0)
}
