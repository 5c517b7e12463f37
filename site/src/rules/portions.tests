import ./examples { Drawn, hop, morning }
import ./flight { Flight }
import ./ranking { rank }
import ./week { Turns }

fn cut(flights: [Flight], start: Int, end: Int, scope: Scope) -> List<Text> {
  portions_in(Week(flights, Turns {}), Period { start, end }, scope).map(
    it => "{it.origin} on {it.fell_on}: {it.minutes}{if it.is_en_route { " en route" } else { "" }}"
  )
}

test "a period's portions are those that started in it, or those that fell in it" {
  expect cut(morning(), 100, 120, :started) == ["3 on 3: 10", "3 on 4: 6", "3 on 4: 9 en route"]
  expect cut(morning(), 100, 120, :felt) == ["1 on 2: 35", "3 on 3: 10", "1 on 3: 50"]
  expect cut([], 0, 999, each(Scope.started, Scope.felt)).is_empty()
}

// The first flight loses 10 minutes at the gate and 30 en route, and passes on just `late` of them.
fn divided(late: Int) -> List<Text> {
  cut(
    [hop("A", "", 0, late: 10, en_route: 30), hop("A", "", 130 - late, late: late)],
    90,
    999,
    :felt,
  )
}

test "the gate's part of a share is rounded to the nearest minute, and a half goes up" {
  expect divided(40) == ["0 on 1: 10", "0 on 1: 30 en route"]
  expect divided(10) == ["0 on 1: 3", "0 on 1: 7 en route"]
  expect divided(9) == ["0 on 1: 2", "0 on 1: 7 en route"]
  expect divided(1) == ["0 on 1: 1 en route"]
}

test "each flight's portions add up to its row in the ranking by flight" (
  drawn: List<Drawn>,
  start: u8,
  length: u8,
  scope: Scope,
) {
  week = Week(drawn.map(it => it.flight()), Turns {})
  period = Period { start, end: Int(start) + 3 * Int(length) + 1 }
  (portions, causes) = (portions_in(week, period, scope), rank(week, period, scope))
  expect portions.sum(it => it.minutes) == causes.sum(it => it.total())
  for cause in causes {
    its = portions.filter(it => it.origin == cause.origin)
    expect its.filter(it => it.is_own()).sum(it => it.minutes) == cause.own
    expect its.filter(it => not it.is_own()).sum(it => it.minutes) == cause.knock_on
  }
}
