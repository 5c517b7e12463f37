import ../input/invented { invent_week }
import ../input/reader { read_sheet }
import ../words
import ./examples { Drawn, morning }
import ./totals { whole_days }
import ./week { Turns }

fn ranked(start: Int, end: Int, scope: Scope) -> List<Text> {
  week = Week(morning(), Turns {})
  rank(week, Period { start, end }, scope)
    .map(it => "{week.legs[it.origin].flight.number} {it.own}+{it.knock_on} on {it.flights_hit}")
}

test "original delays are ranked by their own minutes and their knock-on" (scope: Scope) {
  expect ranked(0, 999, scope)
    == ["A0 60+115 on 3", "A100 10+15 on 1", "B300 8+0 on 0", "B10 5+0 on 0"]
}

test "a delay that started in the period is followed past its end" {
  expect ranked(0, 10, :started) == ["A0 60+115 on 3"]
  expect ranked(200, 300, :started).is_empty()
}

test "a delay that was felt in the period is followed back before its start" {
  expect ranked(0, 10, :felt) == ["A0 60+0 on 0"]
  expect ranked(200, 300, :felt) == ["A0 0+30 on 1", "A100 0+15 on 1"]
}

test "what started before a time and after it adds up to all the delay" (
  drawn: List<Drawn>,
  cut: u8,
) {
  flights = drawn.map(it => it.flight())
  week = Week(flights, Turns {})
  before = rank(week, Period { start: -1, end: Int(cut) * 2 }, :started)
  after = rank(week, Period { start: Int(cut) * 2, end: 999 }, :started)
  expect (before + after).sum(it => it.total()) == flights.sum(it => it.delay())
}

// Returns the origins of the last flight's inherited minutes, and then the whole ranking.
fn blame(rows: [Str]) -> (Text, Text) {
  sheet = read_sheet("flight,aircraft,crew,std,sta,atd,ata\n{rows.join("\n")}")
  week = Week(sheet.flights, Turns {})
  numbers = week.legs.map(leg => leg.flight.number)
  shares = week.legs[rows.size - 1].shares.map(it => "{numbers[it.origin]} {it.minutes}")
  causes = rank(week, whole_days(week), :started).map(it => "{numbers[it.origin]} {it.total()}")
  (shares.join(", "), causes.join(", "))
}

test "of 99 minutes from one flight and 1 from the next, the one that's passed on is the first's" {
  expect blame([
    "A,N,X,2027-03-01 06:00,07:00,07:39,08:39",
    "B,N,X,2027-03-01 07:30,08:30,09:10,10:10",
    "C,N,X,2027-03-01 10:39,11:39,10:40,11:40",
  ]) == ("A 1", "A 199, B 1")
}

test "it's the running total of the shares that's rounded, and a half goes to the older delay" {
  (a, b) = ("A,N,,2027-03-01 06:00,07:00,06:10,07:10", "B,N,,2027-03-01 07:30,08:30,07:50,08:50")
  (c, d) = ("C,N,,2027-03-01 09:00,10:00,09:30,10:30", "D,N,,2027-03-01 10:50,11:50,11:00,12:00")
  expect blame([a, b, c, d]) == ("A 3, B 4, C 3", "A 33, B 24, C 13")
  expect blame([a, b, "C,N,,2027-03-01 09:19,10:19,09:20,10:20"]) == ("A 1", "A 21, B 10")
}

// Worked out in fractions, its shares add up to 1,229 minutes, and to 1,224 once they're rounded.
test "rounding doesn't drain the delay that starts the foggy week's long chain" {
  week = Week(invent_week(:fog), Turns {})
  causes = rank(week, whole_days(week), :started)
    .filter(it => words.name(week.legs[it.origin].flight) == "TN108, Tue 5 07:05")
  expect causes.map(it => it.knock_on) == [1224]
}
