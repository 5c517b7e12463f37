// Cuts a sheet's text into rows, or refuses it whole if any of them could be lost or misread.
import csv
import ./columns { Column, disagrees, has_other_headings, read_headings }
import ./sheet { Problem }
import ./stray_quotes { headings_hide_rows, hides_rows }

// The headings, and the rows under them that aren't blank.
pub data Grid { columns: List<Column?> = [], rows: List<WrittenRow> = [] }
pub data WrittenRow { line: Size, cells: List<Text> }

pub fn read_grid(text: Str) -> Grid {
  claim if succeeds { headings_agree(result) }

  separator = csv.guess_separator(text)
  repaired =
    csv.repair(text, separator, csv.Leniency { quotes: :allow_bare, trim_around_quotes: true })
  var reader = csv.reader(repaired, separator)
  if not next_filled_row(edit reader) { return Grid {} }
  if headings_hide_rows(reader.row, separator) { fail quote_runs_on(reader.line) }

  columns = read_headings(reader.row) catch failure {
    fail Problem { line: reader.line, message: failure.why }
  }

  var rows = List<WrittenRow>()
  while next_filled_row(edit reader) {
    invariant every row in rows { not disagrees(row.cells, columns) }

    if has_other_headings(reader.row, columns) { fail headings_differ(reader.line) }
    if hides_rows(reader.row, columns.size, separator) { fail quote_runs_on(reader.line) }
    rows.push(WrittenRow { line: reader.line, cells: reader.row })
  }

  Grid { columns, rows }
}

pub spec fn headings_agree(grid: Grid) -> Bool {
  every row in grid.rows { not disagrees(row.cells, grid.columns) }
}

fn next_filled_row(edit reader: csv.Reader) -> Bool {
  while reader.next() {
    if reader.row.any(cell => not cell.is_blank()) { return true }
  }

  false
}

fn quote_runs_on(line: Size) -> Problem {
  Problem {
    line,
    message: "A quote here runs on into other rows, and would hide them. If it's a note of several lines, put the note on one line.",
  }
}

fn headings_differ(line: Size) -> Problem {
  Problem {
    line,
    message: "Its headings differ from the first row's. Give every export the same columns, in the same order.",
  }
}
