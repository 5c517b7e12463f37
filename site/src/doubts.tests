import ./input/reader { read_sheet }
import ./rules/examples { Drawn, hop }
import ./rules/period { day }
import ./rules/split { Inbound }
import ./rules/week { Turns }

// The doubts follow each plane and crew for themselves, so they could part ways with the week.
test "just the connections that weren't made, or can't have been planned, are pointed out" (
  drawn: List<Drawn>,
) {
  week = Week(drawn.map(it => it.flight()), Turns {})
  var expected = List<(Text, Text)>()
  for at, leg in week.legs {
    (flight, before) = (leg.flight, week.legs[..at])
    plane_has_flown = before.any(it => it.flight.aircraft == flight.aircraft)
    var followed: List<(Text, Inbound?, Bool)> = [
      ("plane {flight.aircraft}", leg.plane, plane_has_flown),
    ]
    for nth, crew in flight.crews {
      followed.push(("crew {crew}", leg.crews[nth], before.any(it => it.flight.crews.has(crew))))
    }

    for (name, inbound, has_flown) in followed {
      start = "{words.name(flight)}: {name} "
      if inbound is none and has_flown { expected.push((start, "so it passes on no delay.")) }
      if inbound is some(came)
          and before[came.leg].flight.planned.arrival > flight.planned.departure {
        expected.push((start, "so waiting for it may count as new."))
      }
    }
  }

  doubts = doubts_about(week)
  expect doubts.size == expected.size
  for at, (start, end) in expected {
    expect doubts[at].starts_with(start) and doubts[at].ends_with(end)
  }
}

test "a plane may leave in the minute that it landed, but not before" {
  (late, count) = each((0, 0), (1, 1))
  week = Week([hop("A", "", 0, late: late), hop("A", "", 60)], Turns {})
  expect doubts_about(week).size == count
}

test "a jump between airports is only doubted if both are known" {
  (to, from, count) = each(("EDI", "AMS", 1), ("EDI", "EDI", 0), ("", "AMS", 0), ("EDI", "", 0))
  week = Week([Flight { ..hop("A", "", 0), to }, Flight { ..hop("A", "", 90), from }], Turns {})
  expect doubts_about(week).size == count
}

test "a flight that was swapped onto a plane that wasn't due in yet is pointed out" {
  (crew, plane) = (hop("B", "x", 0, late: 50), hop("A", "y", 80, late: 5))
  expect doubts_about(Week([crew, plane, hop("A", "x", 85, late: 60)], Turns {})) == [
    "A85, Thu 1 01:25: plane A wasn't due in on A80 until after that, so waiting for it may count as new.",
  ]
}

test "no wait for a plane or a crew is called new unless it's pointed out" (drawn: List<Drawn>) {
  week = Week(drawn.map(it => it.flight()), Turns {})
  doubts = doubts_about(week)
  for leg in week.legs {
    (due, left) = (leg.flight.planned.departure, leg.flight.actual.departure)
    var ready = leg.plane?.ready else due
    for crew in leg.crews { ready = max(ready, crew?.ready else due) }
    if min(ready, left) - due > leg.split.inherited {
      expect doubts.any(it => it.starts_with("{words.name(leg.flight)}: "))
    }
  }
}

type NearAnHour = Int where 59 <= it <= 62
type Departure = as_drawn | about_an_hour_early(NearAnHour) | early_by(u16)

// The flights share planes and crews, so there are doubts about their connections too.
test "each flight that left over an hour early is pointed out for it once, and no other is" (
  drawn: List<(Drawn, Departure, Bool)>,
) {
  var text = "flight,aircraft,crew,std,sta,atd,ata", expected = List<Text>()
  for at, (one, departure, has_date) in drawn {
    flight = Flight { ..one.flight(), number: "F{at}" }
    due = flight.planned.departure
    early = match departure {
      :as_drawn => due - flight.actual.departure
      :about_an_hour_early(minutes) => Int(minutes)
      // A time with no date is never read as more than three hours early.
      :early_by(minutes) => Int(minutes) % if has_date { 2 * day } else { 181 }
    }

    planned = "{written(due, true)},{words.clock(due + 60)}"
    actual = "{written(due - early, has_date)},{words.clock(due - early + 60)}"
    text += "\n{flight.number},{flight.aircraft},{flight.crews.join("/")},{planned},{actual}"
    if early > 60 {
      expected.push("{words.name(flight)}: left {early.with_commas()} minutes early")
    }
  }

  week = Week(read_sheet(text).flights, Turns {})
  expect week.legs.size == drawn.size
  expect doubts_about(week).filter(it => it.contains("early")).sorted()
    == expected.map(it => "{it}, so its actual departure may be on the wrong day.").sorted()
}

fn written(at: Int, has_date: Bool) -> Text {
  if has_date { "{words.date_of(at)} {words.clock(at)}" } else { words.clock(at) }
}

type Days = Int where -40 <= it <= 40

test "no ordinary flight has an actual time moved to another day without a word" (
  drawn: Drawn,
  days: (Days, Days),
) {
  flight = drawn.flight()
  times = [
    flight.planned.departure,
    flight.planned.arrival,
    flight.actual.departure + days.0 * day,
    flight.actual.arrival + days.1 * day,
  ]

  cells = times.map(at => written(at, true)).join(",")
  sheet = read_sheet("flight,aircraft,std,sta,atd,ata\nA,N,{cells}")
  is_believed = sheet.problems.is_empty() and doubts_about(Week(sheet.flights, Turns {})).is_empty()
  expect is_believed == (days == (0, 0))
}

type NearHalfADay = Int where 719 <= it <= 722
type Slip = zero | about_half_a_day(NearHalfADay) | any_length(u16)

fn minutes_of(slip: Slip) -> Int {
  match slip {
    :zero => 0
    :about_half_a_day(minutes) => minutes
    :any_length(minutes) => minutes
  }
}

test "over 720 minutes at the gate, or en route, are each pointed out once, and fewer aren't" (
  drawn: List<(Drawn, Slip, Slip)>,
) {
  var flights = List<Flight>(), expected = List<Text>()
  for (one, at_gate, en_route) in drawn {
    (usual, late, lost) = (one.flight(), minutes_of(at_gate), minutes_of(en_route))
    flight = hop(usual.aircraft, usual.crews.join(" "), usual.planned.departure, late, lost)
    name = words.name(flight)
    if late > 720 {
      expected.push("{name}: left {late.with_commas()} minutes late, so its actual departure")
    }

    if lost > 720 {
      expected.push("{name}: lost {lost.with_commas()} minutes en route, so its actual arrival")
    }

    flights.push(flight)
  }

  doubts = doubts_about(Week(flights, Turns {}))
  expect doubts.filter_map(it => it.strip_suffix(" may be on the wrong day.")).sorted()
    == expected.map(it => it[..]).sorted()
}

test "a flight that wasn't late says how early it left, just if that's pointed out" {
  for early in 0..=2 * day {
    week = Week([hop("A", "", 0, late: -early)], Turns {})
    is_doubted = not doubts_about(week).is_empty()
    expect words.verdict(week.legs[0])
      == if is_doubted { "Left {early.with_commas()} min early." } else { "Left on time." }
  }
}
