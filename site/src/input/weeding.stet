// Weeds out the rows that read well by themselves, and only look wrong beside the others.
import ../rules/flight { Flight, Minute }
import ../rules/period { day }
import ./row { Row }
import ./sheet { Problem, Sheet, is_listed }

// A time this far from the rest is surely a slip, and would stretch the timeline out of all use.
const farthest_days = 31

// Adds each row that doesn't fit to the problems that were already found.
pub fn keep_those_that_fit(rows: [Row], take problems: List<Problem>) -> Sheet {
  claim result.flights.size + result.problems.size == rows.size + old problems.size
  claim every row in rows {
    is_listed(row.line, result.problems) or result.flights.has(row.flight)
  }

  claim every flight in result.flights {
    any row in rows { row.flight == flight }
  }

  claim every problem in old problems { is_listed(problem.line, result.problems) }
  claim every line: Size {
    result.problems.count(it => it.line == line)
      <= (old problems).count(it => it.line == line) + rows.count(it => it.line == line)
  }

  claim has_no_repeats(result.flights)

  in_order = rows.sorted_by(row => row.flight.planned.departure)
  middle = in_order.get(rows.size / 2)?.flight.planned.departure else 0
  is_utc = rows.count(row => row.has_offsets) * 2 > rows.size

  var flights = List<Flight>(), seen = Set<(Text, Text, Minute)>()
  for at, row in rows {
    invariant every done in rows[..at] {
      is_listed(done.line, problems) or flights.has(done.flight)
    }

    invariant every kept in flights {
      seen.has((kept.number, kept.aircraft, kept.planned.departure))
    }

    invariant every line: Size {
      problems.count(it => it.line == line)
        <= (old problems).count(it => it.line == line) + rows[..at].count(it => it.line == line)
    }

    flight = row.flight
    identity = (flight.number, flight.aircraft, flight.planned.departure)
    message = if row.has_offsets != is_utc {
      "Either all the rows need offsets from UTC, or none."
    } else if is_far_from(middle, flight) {
      "It has a time that's over {farthest_days} days from the middle of the other flights."
    } else if seen.has(identity) {
      "It repeats an earlier row's flight."
    } else {
      seen.add(identity)
      flights.push(flight)
      continue
    }

    problems.push(Problem { line: row.line, message })
  }

  Sheet { flights, problems: problems.sorted_by(it => it.line), is_utc }
}

pub spec fn has_no_repeats(flights: [Flight]) -> Bool {
  flights.all_distinct(it => (it.number, it.aircraft, it.planned.departure))
}

fn is_far_from(middle: Minute, flight: Flight) -> Bool {
  reach = farthest_days * day
  [flight.planned, flight.actual].any(
    it => it.departure < middle - reach or it.arrival > middle + reach
  )
}
