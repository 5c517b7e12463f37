// Two stray quotes, such as ditto marks, are valid CSV for one cell that holds all that's between
// them. These tell such a cell from a heading or a note of several lines.
import csv
import unicode
import ./columns { Column }
import ./written_time { read_time }

pub fn headings_hide_rows(headings: [Text], separator: csv.Separator) -> Bool {
  headings.any(it => has_line_break(it))
    and has_times(headings.flat_map(it => parts_of(it, separator)))
}

// Either the cell has a row's worth of cells in it, or it ends in an earlier column than it began
// in, and the rest of that line makes the row too long.
pub fn hides_rows(row: [Text], column_count: Size, separator: csv.Separator) -> Bool {
  row.any(cell => {
    if not has_line_break(cell) { return false }
    parts = parts_of(cell, separator)
    holds_a_row = parts.size >= Column.all.count(it => it.is_needed) and has_times(parts)
    holds_a_row or row[min(column_count, row.size)..].any(extra => not extra.is_blank())
  })
}

fn has_line_break(cell: Str) -> Bool { cell.has('\n') or cell.has('\r') }

// The cells that this one would be without its quotes.
fn parts_of(cell: Str, separator: csv.Separator) -> List<Text> {
  joined = cell.replace("\r", "\n").replace("\n", "{Char(separator)}")
  joined.split(separator).list().map(part => "{unicode.trim(part)}")
}

// Even a canceled flight's row has two.
fn has_times(parts: [Text]) -> Bool { parts.count(it => read_time(it) is not none) >= 2 }
