// What the analyst should know about the open flights before trusting the figures.
import ../doubts { doubts_about }
import ../source

pub view Caveats() {
  live left_out: List<Text> =
    source.sheet.problems.map(it => "Line {it.line} was left out. {it.message}")
  live notes = @left_out + doubts_about(source.week)

  // The dialog won't open such a sheet, but an earlier version of the page may have saved one.
  if source.sheet.flights.is_empty() and source.sheet.problems.first() is some(first) {
    <p class="caveats refusal" role="alert">
      "None of your flights could be read. Line {first.line}: {first.message}"
    </p>
  } else if not @notes.is_empty() {
    <details class="caveats">
      <summary>"{@notes.size.with_noun("thing", "things")} to check in your flights"</summary>
      <ul>
        for at, note in @notes key at { <li>{note}</li> }
      </ul>
    </details>
  }
}
