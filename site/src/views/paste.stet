// The dialog for pasting flights. It reads them as they're typed, and says what it would leave out.
import csv
import icons { Icon }
import uploads
import widgets/dialog
import ../input/reader { read_sheet }
import ../input/sheet { Problem, Sheet }

const example = """
  flight,aircraft,crew,from,to,date,planned departure,planned arrival,actual departure,actual arrival,note
  XY1,G-ONE,ANN,EDI,LCY,2027-01-05,06:00,07:00,07:00,08:00,Fog
  XY2,G-TWO,BOB,BHD,LCY,2027-01-05,06:10,07:10,06:15,07:15,
  XY3,G-ONE,BOB,LCY,AMS,2027-01-05,07:40,08:40,08:40,09:55,Late bags
  XY4,G-TWO,ANN,LCY,DUB,2027-01-05,07:50,08:50,08:25,09:25,
  XY5,G-ONE,BOB,AMS,LCY,2027-01-05,09:40,10:40,10:25,11:25,
  XY6,G-TWO,ANN,DUB,EDI,2027-01-05,11:00,12:00,11:08,12:08,
  """

const most_problems_listed = 50

pub view PasteDialog(edit text: Text, on.trace, on.close) {
  var is_file_unreadable = false
  live sheet = read_sheet(@text)

  action load(files: List<File>) {
    restart if running

    file = files.first() else return
    contents = await Files.read_text(file)
    @is_file_unreadable = contents is none
    if contents is some(loaded) { @text = loaded }
  }

  <dialog.Dialog class="paste" aria-label="Paste flights" on.close={on.close()}>
    <uploads.DropZone class="paste-zone" on.files={load(value)}>
      <h2>"Paste your flights"</h2>
      <Instructions/>
      <textarea
        aria-label="Flights, as CSV or spreadsheet cells"
        autofocus
        spellcheck="false"
        value={edit @text}
        on.input={@is_file_unreadable = false}
        on.paste={
          // A spreadsheet copies a picture along with its cells, which the zone mustn't take.
          event.stop_propagation()
        }
      ></textarea>
      if @is_file_unreadable {
        <p class="alert danger" role="alert">
          "That file isn't UTF-8 text. Save it as CSV, or copy its cells."
        </p>
      }
      <p role="status">{progress(@sheet)}</p>
      if not @sheet.problems.is_empty() { <Problems problems={@sheet.problems} text={@text}/> }
      <div class="row">
        <uploads.FileButton accept=".csv,.tsv,.txt" multiple={false} on.files={load(value)}>
          <Icon name={icons.file_up}/>"Choose a file"
        </uploads.FileButton>
        if @text.is_blank() {
          <button class="ghost" on.click={@text = example}>"Fill in an example"</button>
        } else {
          <button class="ghost" on.click={@text = ""}>"Clear"</button>
        }
        <button class="ghost end" on.click={on.close()}>"Cancel"</button>
        <button class="primary" disabled={@sheet.flights.is_empty()} on.click={on.trace()}>
          "Trace the delays"
        </button>
      </div>
    </uploads.DropZone>
  </dialog.Dialog>
}

view Instructions() {
  <p>
    "Paste CSV, or cells from a spreadsheet. The first row needs the headings "
    <b>"flight, aircraft, planned departure, planned arrival, actual departure"</b> " and "
    <b>"actual arrival"</b> " (or STD, STA, ATD and ATA), and may have "
    <b>"crew, from, to, date"</b> " and " <b>"note"</b> "."
  </p>
  <p class="muted">
    "Write several crews as X/Y or X+Y. A crew's own name therefore can't have a slash or a plus in it."
  </p>
  <p class="muted">
    "Write a time as 2027-01-05 06:30, or as 06:30 beside a date column. Keep all of them on one clock, such as UTC, or give each its offset, as in 06:30+01:00. Nothing leaves this browser."
  </p>
}

view Problems(problems: [Problem], text: Str) {
  live lines: List<Text> = csv.repair(text, csv.guess_separator(text)).lines().map(line => "{line}")

  <ul class="problems">
    for problem in problems[..min(problems.size, most_problems_listed)] key problem.line {
      <li>
        <b>"Line {problem.line}. "</b>
        "{problem.message} "
        <code>"{@lines.get(problem.line - 1) else ""}"</code>
      </li>
    }
    if problems.size > most_problems_listed {
      <li>"And {problems.size - most_problems_listed} more."</li>
    }
  </ul>
}

fn progress(sheet: Sheet) -> Text {
  if sheet.flights.is_empty() { return "No flights yet." }

  var report = "Found {sheet.flights.size.with_noun("flight", "flights")}."
  crewless = sheet.flights.count(flight => flight.crews.is_empty())
  if crewless > 0 {
    report += " {crewless.with_noun("has", "have")} no crew to follow."
  }

  if not sheet.problems.is_empty() {
    report += " {sheet.problems.size.with_noun("row", "rows")} will be left out:"
  }

  report
}
