import ./doubts { doubts_about }
import ./input/reader { read_sheet }
import ./rules/examples { Drawn, hop }
import ./rules/period { day }
import ./rules/week { Turns, Week }
import ./words

type NearAnHour = Int where 59 <= it <= 62
type Departure = as_drawn | about_an_hour_early(NearAnHour) | early_by(u16)

// The flights share planes and crews, so there are doubts about their connections too.
test "each flight that left over an hour early is pointed out for it once, and no other is" (
  drawn: List<(Drawn, Departure, Bool)>,
) {
  var text = "flight,aircraft,crew,std,sta,atd,ata", expected = List<Text>()
  for at, (one, departure, has_date) in drawn {
    flight = Flight { ..one.flight(), number: "F{at}" }
    due = flight.planned.departure
    early = match departure {
      :as_drawn => due - flight.actual.departure
      :about_an_hour_early(minutes) => Int(minutes)
      // A time with no date is never read as more than three hours early.
      :early_by(minutes) => Int(minutes) % if has_date { 2 * day } else { 181 }
    }

    planned = "{written(due, true)},{words.clock(due + 60)}"
    actual = "{written(due - early, has_date)},{words.clock(due - early + 60)}"
    text += "\n{flight.number},{flight.aircraft},{flight.crews.join("/")},{planned},{actual}"
    if early > 60 {
      expected.push("{words.name(flight)}: left {early.with_commas()} minutes early")
    }
  }

  week = Week(read_sheet(text).flights, Turns {})
  expect week.legs.size == drawn.size
  expect doubts_about(week).filter(it => it.contains("early")).sorted()
    == expected.map(it => "{it}, so its actual departure may be on the wrong day.").sorted()
}

fn written(at: Int, has_date: Bool) -> Text {
  if has_date { "{words.date_of(at)} {words.clock(at)}" } else { words.clock(at) }
}

type Days = Int where -40 <= it <= 40

test "no ordinary flight has an actual time moved to another day without a word" (
  drawn: Drawn,
  days: (Days, Days),
) {
  flight = drawn.flight()
  times = [
    flight.planned.departure,
    flight.planned.arrival,
    flight.actual.departure + days.0 * day,
    flight.actual.arrival + days.1 * day,
  ]

  cells = times.map(at => written(at, true)).join(",")
  sheet = read_sheet("flight,aircraft,std,sta,atd,ata\nA,N,{cells}")
  is_believed = sheet.problems.is_empty() and doubts_about(Week(sheet.flights, Turns {})).is_empty()
  expect is_believed == (days == (0, 0))
}

type NearHalfADay = Int where 719 <= it <= 722
type Slip = zero | about_half_a_day(NearHalfADay) | any_length(u16)

fn minutes_of(slip: Slip) -> Int {
  match slip {
    :zero => 0
    :about_half_a_day(minutes) => minutes
    :any_length(minutes) => minutes
  }
}

test "over 720 minutes at the gate, or en route, are each pointed out once, and fewer aren't" (
  drawn: List<(Drawn, Slip, Slip)>,
) {
  var flights = List<Flight>(), expected = List<Text>()
  for (one, at_gate, en_route) in drawn {
    (usual, late, lost) = (one.flight(), minutes_of(at_gate), minutes_of(en_route))
    flight = hop(usual.aircraft, usual.crews.join(" "), usual.planned.departure, late, lost)
    name = words.name(flight)
    if late > 720 {
      expected.push("{name}: left {late.with_commas()} minutes late, so its actual departure")
    }

    if lost > 720 {
      expected.push("{name}: lost {lost.with_commas()} minutes en route, so its actual arrival")
    }

    flights.push(flight)
  }

  doubts = doubts_about(Week(flights, Turns {}))
  expect doubts.filter_map(it => it.strip_suffix(" may be on the wrong day.")).sorted()
    == expected.map(it => it[..]).sorted()
}

test "a flight that wasn't late says how early it left, just if that's pointed out" {
  for early in 0..=2 * day {
    week = Week([hop("A", "", 0, late: -early)], Turns {})
    is_doubted = not doubts_about(week).is_empty()
    expect words.verdict(week.legs[0])
      == if is_doubted { "Left {early.with_commas()} min early." } else { "Left on time." }
  }
}
