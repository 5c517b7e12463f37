import ./examples { hop, morning }
import ./week { Turns }

test "a flight's family is its line of delay, without its siblings" {
  week = Week(morning(), Turns {})
  expect kin_of(week, 1) == [:stranger, :chosen, :descendant, :descendant, :descendant, :stranger]
  expect kin_of(week, 3) == [:stranger, :ancestor, :stranger, :chosen, :descendant, :stranger]
  expect kin_of(week, 4) == [:stranger, :ancestor, :stranger, :ancestor, :chosen, :stranger]
  expect kin_of(week, 5) == [:stranger, :stranger, :stranger, :stranger, :stranger, :chosen]
}

test "a late arrival that isn't credited is neither lit nor given a share" {
  (plane, crew) = (hop("A", "y", 0, late: 40), hop("B", "x", 0, late: 60))
  week = Week([plane, crew, hop("A", "x", 90, late: 55)], Turns {})
  expect kin_of(week, 2) == [:stranger, :ancestor, :chosen]
  expect week.legs[2].shares.map(it => (it.origin, it.minutes)) == [(1, 55)]
}

test "a flight that only passed a delay on is lit, but has no share in it" {
  week = Week([0, 90, 180].map(due => hop("A", "x", due, late: 40)), Turns {})
  expect kin_of(week, 2) == [:ancestor, :ancestor, :chosen]
  expect week.legs[2].shares.map(it => (it.origin, it.minutes)) == [(0, 40)]
}
