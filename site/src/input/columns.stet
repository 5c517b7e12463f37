// The columns of a pasted sheet, and all the rules on their headings: what each one means, which
// first rows will do, and when a later row of headings disagrees with the first.
import unicode

pub table Column    | is_needed: Bool | other_names: Str {
  flight            | true            | "flightnumber flightno flt"
  aircraft          | true            | "tail tailnumber registration reg plane"
  crew              | false           | "crewid pairing"
  from              | false           | "origin"
  to                | false           | "dest destination"
  date              | false           | "flightdate"
  planned_departure | true            | "std sobt planneddep scheddep scheduleddeparture"
  planned_arrival   | true            | "sta sibt plannedarr schedarr scheduledarrival"
  actual_departure  | true            | "atd aobt actualdep"
  actual_arrival    | true            | "ata aibt actualarr"
  note              | false           | "notes reason cause remarks"
}

pub data BadHeadings { why: Text }

pub fn Column.label(self) -> Text { @name.replace("_", " ") }

// Every cell of a sheet is looked up here, in case its row is one of headings.
const columns_by_name = index_names()

fn index_names() -> Map<Text, Column> {
  var columns = Map<Text, Column>()
  for column in Column.all {
    columns[letters_of(column.name)] = column
    for name in column.other_names.words() { columns[name] = column }
  }

  columns
}

// Case, spaces and punctuation don't matter, except that T/O is short for take-off.
pub fn column_headed(heading: Str) -> Column? {
  name = letters_of(heading)
  if name == "to" and has_letters_apart(heading) { none } else { columns_by_name.get(name) }
}

fn has_letters_apart(heading: Str) -> Bool {
  parts = unicode.split_where(heading, it => it.is_space() or unicode.is_punctuation_or_symbol(it))
  parts.count(part => not letters_of(part).is_empty()) > 1
}

fn letters_of(text: Str) -> Text {
  var letters = ""
  for letter in text.lower_ascii().chars {
    if letter is 'a'..='z' { letters.push_char(letter) }
  }

  letters
}

// Returns the column that each heading means. One that the page doesn't know means none.
pub fn read_headings(headings: [Text]) -> List<Column?> {
  columns = headings.map(heading => column_headed(heading))
  missing = Column.all.filter(it => it.is_needed and not columns.has(it)).map(it => it.label())
  if not missing.is_empty() {
    fail BadHeadings { why: "The first row has no heading for: {missing.join(", ")}." }
  }

  clashes = Column.all.filter_map(it => clash_over(it, headings))
  if not clashes.is_empty() { fail BadHeadings { why: clashes.join(" ") } }

  columns
}

fn clash_over(column: Column, headings: [Text]) -> Text? {
  rivals = headings.filter(it => column_headed(it) == column).map(it => "“{unicode.trim(it)}”")
  if rivals.size < 2 { return none }
  "More than one heading means “{column.label()}”: {rivals.join(" and ")}."
}

// Whether a row begins another export, whose cells would be misread under these columns.
pub fn has_other_headings(cells: [Text], columns: [Column?]) -> Bool {
  claim result == disagrees(cells, columns)

  meant = cells.map(cell => column_headed(cell))
  if Column.all.any(it => it.is_needed and not meant.has(it)) { return false }
  for at in 0..max(meant.size, columns.size) {
    if (meant.get(at) else none) != (columns.get(at) else none) { return true }
  }

  false
}

// A row has all the needed headings, and gives some column another meaning than it's read with. A
// column that a row doesn't reach means nothing there.
pub spec fn disagrees(cells: [Text], columns: [Column?]) -> Bool {
  is_headings = every column: Column {
    not column.is_needed or any cell in cells { column_headed(cell) == column }
  }

  is_headings and any at: Size {
    meant: Column? = if at < cells.size { column_headed(cells[at]) } else { none }
    meant != if at < columns.size { columns[at] } else { none }
  }
}
