// README.md's example, pasted from the file itself.
import test_tabs { css }
import ./views/steps { open_wide_tab, ranking, trace_sheet }

with test_tabs

const readme: Str = embed "../../README.md"

// The lines after the first that's `start`, up to the next that's `end`.
fn lines_between(start: Str, end: Str) -> List<Str> {
  lines = readme.lines()
  rest = lines[(lines.find(start) else panic("README.md has no such line")) + 1..]
  rest[..rest.find(end) else rest.size]
}

fn rows_under(headings: Str) -> List<Str> { lines_between(headings, "")[1..] }

test "the sheet in README.md gives the figures that are shown there" {
  tab = open_wide_tab()
  trace_sheet(tab, lines_between("```csv", "```").join("\n"))
  expect tab.count(css(".caveats")) == 0
  expect ranking(tab).map(row => "| {row[..1]} | {row.cut_text(" | ").1 else ""} |").join("\n")
    == rows_under("| Flight | Own | Knock-on | Total |").join("\n")

  splits = rows_under("| Flight | Via plane | Via crew | New | Absorbed |")
  for at, (flight, due) in [("A", "06:00"), ("B", "07:40"), ("C", "07:50"), ("D", "09:40")] {
    tab.click("{flight}, Mon 1 {due}")
    expect splits[at] == "| {flight} | {tab.texts(css(".trace dd")).join(" | ")} |"
  }

  expect tab.texts(css(".origins li"))
    == ["25 min A, Mon 1 06:00 Fog", "5 min B, Mon 1 07:40 Late bags"]
}
