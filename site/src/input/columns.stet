// The columns of a pasted sheet, and the headings that each may have.

pub table Column    | is_needed: Bool | other_names: Str {
  flight            | true            | "flightnumber flightno flt"
  aircraft          | true            | "tail tailnumber registration reg plane"
  crew              | false           | "crewid pairing"
  from              | false           | "origin"
  to                | false           | "dest destination"
  date              | false           | "flightdate"
  planned_departure | true            | "std sobt planneddep scheddep scheduleddeparture"
  planned_arrival   | true            | "sta sibt plannedarr schedarr scheduledarrival"
  actual_departure  | true            | "atd aobt actualdep"
  actual_arrival    | true            | "ata aibt actualarr"
  note              | false           | "notes reason cause remarks"
}

pub fn Column.label(self) -> Text { @name.replace("_", " ") }

// Case, spaces and punctuation don't matter.
pub fn column_headed(heading: Str) -> Column? {
  name = letters_of(heading)
  Column.all.first_where(
    it => letters_of(it.name) == name or it.other_names.words().any(other => other == name)
  )
}

fn letters_of(text: Str) -> Text {
  var letters = ""
  for letter in text.lower_ascii().chars {
    if letter is 'a'..='z' { letters.push_char(letter) }
  }

  letters
}
