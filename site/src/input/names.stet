// Flights are connected by the names of their planes and crews, so each needs just one spelling.
import unicode

// Case, extra spaces and characters that can't be seen don't matter.
pub fn standard_spelling(written: Str) -> Text {
  var visible = ""
  for letter in written.chars {
    if not unicode.is_default_ignorable(letter) { visible.push_char(letter) }
  }

  unicode.nfc(unicode.upper(unicode.words(visible).join(" ")))
}
