import ./rules/examples { Drawn, hop }
import ./rules/split { Inbound }
import ./rules/week { Turns }

// The doubts follow each plane and crew for themselves, so they could part ways with the week.
test "just the connections that weren't made, or can't have been planned, are pointed out" (
  drawn: List<Drawn>,
) {
  week = Week(drawn.map(it => it.flight()), Turns {})
  var expected = List<(Text, Text)>()
  for at, leg in week.legs {
    (flight, before) = (leg.flight, week.legs[..at])
    plane_has_flown = before.any(it => it.flight.aircraft == flight.aircraft)
    var followed: List<(Text, Inbound?, Bool)> = [
      ("plane {flight.aircraft}", leg.plane, plane_has_flown),
    ]
    for nth, crew in flight.crews {
      followed.push(("crew {crew}", leg.crews[nth], before.any(it => it.flight.crews.has(crew))))
    }

    for (name, inbound, has_flown) in followed {
      start = "{words.name(flight)}: {name} "
      if inbound is none and has_flown { expected.push((start, "so it passes on no delay.")) }
      if inbound is some(came)
          and before[came.leg].flight.planned.arrival > flight.planned.departure {
        expected.push((start, "so waiting for it may count as new."))
      }
    }
  }

  doubts = doubts_about(week)
  expect doubts.size == expected.size
  for at, (start, end) in expected {
    expect doubts[at].starts_with(start) and doubts[at].ends_with(end)
  }
}

test "a plane may leave in the minute that it landed, but not before" {
  (late, count) = each((0, 0), (1, 1))
  week = Week([hop("A", "", 0, late: late), hop("A", "", 60)], Turns {})
  expect doubts_about(week).size == count
}

test "a jump between airports is only doubted if both are known" {
  (to, from, count) = each(("EDI", "AMS", 1), ("EDI", "EDI", 0), ("", "AMS", 0), ("EDI", "", 0))
  week = Week([Flight { ..hop("A", "", 0), to }, Flight { ..hop("A", "", 90), from }], Turns {})
  expect doubts_about(week).size == count
}

test "a flight that was swapped onto a plane that wasn't due in yet is pointed out" {
  (crew, plane) = (hop("B", "x", 0, late: 50), hop("A", "y", 80, late: 5))
  expect doubts_about(Week([crew, plane, hop("A", "x", 85, late: 60)], Turns {})) == [
    "A85, Thu 1 01:25: plane A wasn't due in on A80 until after that, so waiting for it may count as new.",
  ]
}

test "no wait for a plane or a crew is called new unless it's pointed out" (drawn: List<Drawn>) {
  week = Week(drawn.map(it => it.flight()), Turns {})
  doubts = doubts_about(week)
  for leg in week.legs {
    (due, left) = (leg.flight.planned.departure, leg.flight.actual.departure)
    var ready = leg.plane?.ready else due
    for crew in leg.crews { ready = max(ready, crew?.ready else due) }
    if min(ready, left) - due > leg.split.inherited {
      expect doubts.any(it => it.starts_with("{words.name(leg.flight)}: "))
    }
  }
}
