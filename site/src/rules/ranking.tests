import ./examples { Drawn, morning }
import ./week { Turns }

fn ranked(start: Int, end: Int, scope: Scope) -> List<Text> {
  week = Week(morning(), Turns {})
  rank(week, Period { start, end }, scope)
    .map(it => "{week.legs[it.origin].flight.number} {it.own}+{it.knock_on} on {it.flights_hit}")
}

test "original delays are ranked by their own minutes and their knock-on" (scope: Scope) {
  expect ranked(0, 999, scope)
    == ["A0 60+115 on 3", "A100 10+15 on 1", "B300 8+0 on 0", "B10 5+0 on 0"]
}

test "a delay that started in the period is followed past its end" {
  expect ranked(0, 10, :started) == ["A0 60+115 on 3"]
  expect ranked(200, 300, :started).is_empty()
}

test "a delay that was felt in the period is followed back before its start" {
  expect ranked(0, 10, :felt) == ["A0 60+0 on 0"]
  expect ranked(200, 300, :felt) == ["A0 0+30 on 1", "A100 0+15 on 1"]
}

test "what started before a time and after it adds up to all the delay" (
  drawn: List<Drawn>,
  cut: u8,
) {
  flights = drawn.map(it => it.flight())
  week = Week(flights, Turns {})
  before = rank(week, Period { start: -1, end: Int(cut) * 2 }, :started)
  after = rank(week, Period { start: Int(cut) * 2, end: 999 }, :started)
  expect (before + after).sum(it => it.total()) == flights.sum(it => it.delay())
}
