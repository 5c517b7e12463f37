// Reads flights from CSV, or from cells that were copied out of a spreadsheet. grid.stet cuts the
// text into rows, row.stet reads each one, and weeding.stet checks them against each other.
import csv
import ../rules/week { Turns, Week }
import ./grid { Grid, headings_agree, read_grid }
import ./names { names_nothing }
import ./row { Row, has_no_marks, read_row }
import ./sheet { Problem, Sheet, is_listed }
import ./weeding { has_no_repeats, keep_those_that_fit }

pub fn read_sheet(text: Str) -> Sheet {
  claim if read_grid(text) returns grid {
    accounts_for(grid, result) and headings_agree(grid)
  } else {
    result.flights.is_empty() and result.problems.size == 1
  }

  claim has_no_repeats(result.flights)
  claim every flight in result.flights { has_no_marks(flight) }

  grid = read_grid(text) catch failure {
    problem = match failure {
      csv.ParseError(it) => Problem {
        line: it.line,
        message: "This isn't valid CSV: {it.kind.message()}.",
      }
      Problem(it) => it
    }

    return Sheet { problems: [problem] }
  }

  read_rows(grid)
}

fn read_rows(grid: Grid) -> Sheet {
  claim accounts_for(grid, result)

  var rows = List<Row>(), problems = List<Problem>()
  for at, written in grid.rows {
    invariant rows.size + problems.size == at
    invariant every done in grid.rows[..at] {
      is_listed(done.line, problems)
        or (read_row(done, grid.columns) returns row and row.line == done.line and rows.has(row))
    }

    invariant every kept in rows {
      any done in grid.rows {
        read_row(done, grid.columns) returns row and row.flight == kept.flight
      }
    }

    invariant every line: Size {
      problems.count(it => it.line == line) + rows.count(it => it.line == line)
        == grid.rows[..at].count(it => it.line == line)
    }

    row = read_row(written, grid.columns) catch failure {
      problems.push(Problem { line: written.line, message: failure.why })
      continue
    }

    rows.push(row)
  }

  keep_those_that_fit(rows, problems)
}

// Each row becomes either a flight or a problem, and nothing else does.
spec fn accounts_for(grid: Grid, sheet: Sheet) -> Bool {
  none_is_lost = every written in grid.rows {
    is_listed(written.line, sheet.problems)
      or (read_row(written, grid.columns) returns row and sheet.flights.has(row.flight))
  }

  none_is_invented = every flight in sheet.flights {
    any written in grid.rows {
      read_row(written, grid.columns) returns row and row.flight == flight
    }
  }

  none_is_listed_twice = every line: Size {
    sheet.problems.count(it => it.line == line) <= grid.rows.count(it => it.line == line)
  }

  sheet.flights.size + sheet.problems.size == grid.rows.size
    and none_is_lost
    and none_is_invented
    and none_is_listed_twice
}

// Whatever is pasted, a mark for no aircraft or no crew never connects two flights.
pub proof fn no_mark_connects_flights(text: Str, turns: Turns) {
  claim if read_sheet(text) returns sheet and Week(sheet.flights, turns) returns week {
    every leg in week.legs {
      (leg.plane is none or not names_nothing(leg.flight.aircraft))
        and every nth, crew in leg.crews {
          crew is none or not names_nothing(leg.flight.crews[nth])
        }
    }
  }
}
