// Reads flights from CSV, or from cells that were copied out of a spreadsheet.
import csv
import ../rules/flight { Flight, Minute }
import ../rules/period { day }
import ../rules/week { Turns, Week }
import ./grid { Grid, headings_agree, read_grid }
import ./names { names_nothing }
import ./row { Row, has_no_marks, read_row }
import ./sheet { Problem, Sheet, is_listed }

// A time this far from the rest is surely a slip, and would stretch the timeline out of all use.
const farthest_days = 31

pub fn read_sheet(text: Str) -> Sheet {
  claim if read_grid(text) returns grid {
    accounts_for(grid, result) and headings_agree(grid)
  } else {
    result.flights.is_empty() and result.problems.size == 1
  }

  claim has_no_repeats(result.flights)
  claim every flight in result.flights { has_no_marks(flight) }

  grid = read_grid(text) catch failure {
    problem = match failure {
      csv.ParseError(it) => Problem {
        line: it.line,
        message: "This isn't valid CSV: {it.kind.message()}.",
      }
      Problem(it) => it
    }

    return Sheet { problems: [problem] }
  }

  read_rows(grid)
}

// Each row becomes either a flight or a problem, and nothing else does.
spec fn accounts_for(grid: Grid, sheet: Sheet) -> Bool {
  none_is_lost = every written in grid.rows {
    is_listed(written.line, sheet.problems)
      or (read_row(written, grid.columns) returns row and sheet.flights.has(row.flight))
  }

  none_is_invented = every flight in sheet.flights {
    any written in grid.rows {
      read_row(written, grid.columns) returns row and row.flight == flight
    }
  }

  none_is_listed_twice = every line: Size {
    sheet.problems.count(it => it.line == line) <= grid.rows.count(it => it.line == line)
  }

  sheet.flights.size + sheet.problems.size == grid.rows.size
    and none_is_lost
    and none_is_invented
    and none_is_listed_twice
}

spec fn has_no_repeats(flights: [Flight]) -> Bool {
  flights.all_distinct(it => (it.number, it.aircraft, it.planned.departure))
}

// Whatever is pasted, a mark for no aircraft or no crew never connects two flights.
pub proof fn no_mark_connects_flights(text: Str, turns: Turns) {
  claim if read_sheet(text) returns sheet and Week(sheet.flights, turns) returns week {
    every leg in week.legs {
      (leg.plane is none or not names_nothing(leg.flight.aircraft))
        and every nth, crew in leg.crews {
          crew is none or not names_nothing(leg.flight.crews[nth])
        }
    }
  }
}

fn read_rows(grid: Grid) -> Sheet {
  claim accounts_for(grid, result)

  var rows = List<Row>(), problems = List<Problem>()
  for at, written in grid.rows {
    invariant rows.size + problems.size == at
    invariant every done in grid.rows[..at] {
      is_listed(done.line, problems)
        or (read_row(done, grid.columns) returns row and row.line == done.line and rows.has(row))
    }

    invariant every kept in rows {
      any done in grid.rows {
        read_row(done, grid.columns) returns row and row.flight == kept.flight
      }
    }

    invariant every line: Size {
      problems.count(it => it.line == line) + rows.count(it => it.line == line)
        == grid.rows[..at].count(it => it.line == line)
    }

    row = read_row(written, grid.columns) catch failure {
      problems.push(Problem { line: written.line, message: failure.why })
      continue
    }

    rows.push(row)
  }

  keep_those_that_fit(rows, problems)
}

// Some rows read well by themselves, and only look wrong beside the others.
fn keep_those_that_fit(rows: [Row], take problems: List<Problem>) -> Sheet {
  claim result.flights.size + result.problems.size == rows.size + old problems.size
  claim every row in rows {
    is_listed(row.line, result.problems) or result.flights.has(row.flight)
  }

  claim every flight in result.flights {
    any row in rows { row.flight == flight }
  }

  claim every problem in old problems { is_listed(problem.line, result.problems) }
  claim every line: Size {
    result.problems.count(it => it.line == line)
      <= (old problems).count(it => it.line == line) + rows.count(it => it.line == line)
  }

  claim has_no_repeats(result.flights)

  in_order = rows.sorted_by(row => row.flight.planned.departure)
  middle = in_order.get(rows.size / 2)?.flight.planned.departure else 0
  is_utc = rows.count(row => row.has_offsets) * 2 > rows.size

  var flights = List<Flight>(), seen = Set<(Text, Text, Minute)>()
  for at, row in rows {
    invariant every done in rows[..at] {
      is_listed(done.line, problems) or flights.has(done.flight)
    }

    invariant every kept in flights {
      seen.has((kept.number, kept.aircraft, kept.planned.departure))
    }

    invariant every line: Size {
      problems.count(it => it.line == line)
        <= (old problems).count(it => it.line == line) + rows[..at].count(it => it.line == line)
    }

    flight = row.flight
    identity = (flight.number, flight.aircraft, flight.planned.departure)
    message = if row.has_offsets != is_utc {
      "Either all the rows need offsets from UTC, or none."
    } else if is_far_from(middle, flight) {
      "It has a time that's over {farthest_days} days from the middle of the other flights."
    } else if seen.has(identity) {
      "It repeats an earlier row's flight."
    } else {
      seen.add(identity)
      flights.push(flight)
      continue
    }

    problems.push(Problem { line: row.line, message })
  }

  Sheet { flights, problems: problems.sorted_by(it => it.line), is_utc }
}

fn is_far_from(middle: Minute, flight: Flight) -> Bool {
  reach = farthest_days * day
  [flight.planned, flight.actual].any(
    it => it.departure < middle - reach or it.arrival > middle + reach
  )
}
