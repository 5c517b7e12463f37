// Reads one row of a sheet as a flight, or says why it can't, without looking at the other rows.
import csv
import time
import unicode
import ../rules/flight { Flight, Minute, Times }
import ./columns { Column }
import ./grid { WrittenRow }
import ./names { names_nothing, read_assignment, read_crews, read_name, standard_spelling }
import ./written_time { WrittenTime, read_time }

pub data Row { line: Size, flight: Flight, has_offsets: Bool }
pub data Unreadable { why: Text }
type Cells = Map<Column, Text>

pub fn read_row(written: WrittenRow, columns: [Column?]) -> Row {
  claim if succeeds { result.line == written.line and has_no_marks(result.flight) }

  cells = cells_of(written.cells, columns)
  (due_out, due_in) = (time_in(cells, :planned_departure), time_in(cells, :planned_arrival))
  if not cells.has(:actual_departure) and not cells.has(:actual_arrival) {
    fail Unreadable { why: "It has no actual times, so it's taken as canceled." }
  }

  (left, arrived) = (time_in(cells, :actual_departure), time_in(cells, :actual_arrival))
  if [due_in, left, arrived].any(it => it.has_offset != due_out.has_offset) {
    fail Unreadable { why: "Only some of its times have an offset from UTC." }
  }

  date = due_out.date
    else time.Date.parse(cells.get(:date) else "")
    else fail Unreadable { why: "Its planned departure needs a date, such as 2027-01-05." }

  // The timeline names the days on either side, which the calendar's first and last years may lack.
  if date.year is 0 | 9999 { fail Unreadable { why: "Its year is out of range." } }

  planned = times("planned", due_out.on(date), due_in)
  flight = Flight {
    number: standard_spelling(needed(cells, :flight)),
    aircraft: assignment_in(cells, :aircraft) else fail lacks(:aircraft),
    crews: read_crews(cells.get(:crew) else ""),
    from: name_in(cells, :from) else "",
    to: name_in(cells, :to) else "",
    planned,
    actual: times("actual", left.following(planned.departure), arrived),
    note: cells.get(:note) else "",
  }

  Row { line: written.line, flight, has_offsets: due_out.has_offset }
}

// Neither its aircraft nor any of its crews is a mark for nothing, such as N/A or TBD.
pub spec fn has_no_marks(flight: Flight) -> Bool {
  not names_nothing(flight.aircraft) and every name in flight.crews { not names_nothing(name) }
}

fn cells_of(texts: [Text], columns: [Column?]) -> Cells {
  var cells = Cells()
  for at, text in texts {
    if text.is_blank() { continue }
    if at >= columns.size {
      fail Unreadable { why: "It has more cells than there are headings." }
    }

    if columns[at] is some(column) { cells[column] = csv.unescape_formula(unicode.trim(text)) }
  }

  cells
}

fn needed(cells: Cells, column: Column) -> Text { cells.get(column) else fail lacks(column) }

fn lacks(column: Column) -> Unreadable { Unreadable { why: "It has no {column.label()}." } }

fn name_in(cells: Cells, column: Column) -> Text? { read_name(try cells.get(column)) }

fn assignment_in(cells: Cells, column: Column) -> Text? { read_assignment(try cells.get(column)) }

fn time_in(cells: Cells, column: Column) -> WrittenTime {
  text = needed(cells, column)
  read_time(text) else fail Unreadable {
    why: "Its {column.label()}, “{text}”, isn't a time such as 2027-01-05 06:30 or 06:30.",
  }
}

fn times(kind: Str, departure: Minute, written_arrival: WrittenTime) -> Times {
  arrival = written_arrival.following(departure)
  if arrival <= departure {
    fail Unreadable { why: "Its {kind} arrival isn't after its departure." }
  }

  Times { departure, arrival }
}
