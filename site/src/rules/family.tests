import ./examples { morning }
import ./week { Turns }

test "a flight's family is its line of delay, without its siblings" {
  week = Week(morning(), Turns {})
  expect kin_of(week, 1) == [:stranger, :chosen, :descendant, :descendant, :descendant, :stranger]
  expect kin_of(week, 3) == [:stranger, :ancestor, :stranger, :chosen, :descendant, :stranger]
  expect kin_of(week, 4) == [:stranger, :ancestor, :stranger, :ancestor, :chosen, :stranger]
  expect kin_of(week, 5) == [:stranger, :stranger, :stranger, :stranger, :stranger, :chosen]
}
