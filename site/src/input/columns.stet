// The columns of a pasted sheet, and the headings that each may have.
import unicode

pub table Column    | is_needed: Bool | other_names: Str {
  flight            | true            | "flightnumber flightno flt"
  aircraft          | true            | "tail tailnumber registration reg plane"
  crew              | false           | "crewid pairing"
  from              | false           | "origin"
  to                | false           | "dest destination"
  date              | false           | "flightdate"
  planned_departure | true            | "std sobt planneddep scheddep scheduleddeparture"
  planned_arrival   | true            | "sta sibt plannedarr schedarr scheduledarrival"
  actual_departure  | true            | "atd aobt actualdep"
  actual_arrival    | true            | "ata aibt actualarr"
  note              | false           | "notes reason cause remarks"
}

pub fn Column.label(self) -> Text { @name.replace("_", " ") }

// Every cell of a sheet is looked up here, in case its row is one of headings.
const columns_by_name = index_names()

fn index_names() -> Map<Text, Column> {
  var columns = Map<Text, Column>()
  for column in Column.all {
    columns[letters_of(column.name)] = column
    for name in column.other_names.words() { columns[name] = column }
  }

  columns
}

// Case, spaces and punctuation don't matter, except that T/O is short for take-off.
pub fn column_headed(heading: Str) -> Column? {
  name = letters_of(heading)
  if name == "to" and has_letters_apart(heading) { none } else { columns_by_name.get(name) }
}

fn has_letters_apart(heading: Str) -> Bool {
  parts = unicode.split_where(heading, it => it.is_space() or unicode.is_punctuation_or_symbol(it))
  parts.count(part => not letters_of(part).is_empty()) > 1
}

fn letters_of(text: Str) -> Text {
  var letters = ""
  for letter in text.lower_ascii().chars {
    if letter is 'a'..='z' { letters.push_char(letter) }
  }

  letters
}
