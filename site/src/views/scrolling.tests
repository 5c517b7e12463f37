import test_tabs { BrowserTab, css, open_tab }
import ./steps {
  brush_hours, choose_week, headings, open_wide_tab, ranking, set_turns, sheet_of, trace_sheet,
}

with test_tabs

// Of a table's rows that are drawn, the position of the first that's wholly below its headings.
fn first_in_sight(tab: BrowserTab, table: Str) -> Size {
  heading = tab.bounding_boxes(css("{table} th"))[0]
  rows = tab.bounding_boxes(css("{table} tr:has(.row-link)"))
  rows.find_where(row => row.y > heading.y + heading.height - 1.0) else panic("no row is in sight")
}

fn top_of_ranking(tab: BrowserTab) -> Text { ranking(tab)[first_in_sight(tab, ".ranking")] }

test "a new period or week opens at its worst delay, and choosing a row moves nothing" {
  tab = open_wide_tab()
  tab.click("Sat 9")
  tab.scroll_by(css(".ranking"), 0.0, 120.0)
  tab.click("Clear period")
  tab.click("Tue 5")
  expect top_of_ranking(tab) == "TN108, Tue 5 07:05 | 91 | 1,224 | 1,315"

  tab.scroll_by(css(".ranking"), 0.0, 600.0)
  (top, place) = (top_of_ranking(tab), tab.bounding_box(css(".ranking table")))
  expect not top.starts_with("TN108")
  name = tab.texts(css(".ranking .row-link"))[first_in_sight(tab, ".ranking") + 2]
  tab.click("Trace {name}")
  expect tab.texts(css(".ranking [aria-current]")) == [name]
  expect (top_of_ranking(tab), tab.bounding_box(css(".ranking table"))) == (top, place)

  choose_week(tab, "Storms in the south (invented)")
  expect top_of_ranking(tab).starts_with("TN139, ")
  expect top_of_ranking(tab).ends_with(" | 101 | 328 | 429")
}

// Forty planes each fly twice, and late, so that every table is long however it's ranked. Half of
// the delays have one reason, and the others each have their own.
fn trace_long_day(tab: BrowserTab, most_late: Int) {
  rows = List.filled_by(80, n => {
    (plane, hour, late) = (n / 2, 10 + n % 2, (most_late - n % 7).zero_pad(2))
    note = if plane % 2 == 0 { "Fog" } else { "Note {n}" }
    "F{n},N{plane},,2027-03-01 {hour}:00,{hour}:20,{hour}:{late},{hour}:55,A{n},{note}"
  })

  trace_sheet(tab, sheet_of(rows, "{headings},from,note"))
}

type Change = dragged | slid | whole_day | cleared | scope | turns | grouping | sheet | week

fn make(tab: BrowserTab, change: Change) {
  match change {
    :dragged => brush_hours(tab, 10.2, 11.8)
    :slid => tab.press_in("First hour", "left")
    :whole_day => tab.click("Mon 1")
    :cleared => tab.click("Clear period")
    :scope => tab.click("Felt in this period")
    :turns => set_turns(tab, 40)
    :grouping => tab.click("By airport")
    :sheet => trace_long_day(tab, 25)
    :week => choose_week(tab, "An ordinary week (invented)")
  }
}

// How many pixels of a table are above the top of the box that it scrolls in.
fn scrolled(tab: BrowserTab, table: Str) -> F64 {
  tab.bounding_box(css(table)).y - tab.bounding_box(css("{table} table")).y
}

// The tables that have the worst first, and how each is opened.
table Ranked | selector: Str   | clicks: Str {
  by_flight  | ".ranking"      | "By flight"
  by_reason  | ".ranking"      | "By reason"
  flights    | ".flight-table" | "Table"
  delays     | ".delays"       | "By reason,Trace Fog"
}

// The flights aren't ranked by what they caused, and a reason's delays close with its ranking.
table is_ranked_afresh(ranked: Ranked, change: Change) -> Bool {
  :flights | :scope or :grouping          => false
  :delays  | :grouping or :sheet or :week => false
  _        | _                            => true
}

test "whatever ranks a table afresh, it shows from its first row, and the page stays put" {
  set_time_limit(240s)

  ranked = each(Ranked.all)
  tab = open_wide_tab()
  trace_long_day(tab, 30)
  for target in ranked.clicks.split(',') { tab.click(target) }
  for change in Change.all.filter(it => is_ranked_afresh(ranked, it)) {
    if change == :cleared { make(tab, :dragged) }
    tab.scroll_by(css(ranked.selector), 0.0, 120.0)
    expect (change, scrolled(tab, ranked.selector) > 100.0) == (change, true)
    make(tab, change)
    expect (change, scrolled(tab, ranked.selector)) == (change, 0.0)
    expect tab.bounding_box(css(".masthead")).y == 0.0
  }
}

test "tracing a row, or letting it go, leaves its table where it was" {
  set_time_limit(120s)

  ranked = each(Ranked.by_flight, Ranked.by_reason, Ranked.flights)
  tab = open_wide_tab()
  trace_long_day(tab, 30)
  tab.click(ranked.clicks)
  tab.scroll_by(css(ranked.selector), 0.0, 300.0)
  links = "{ranked.selector} .row-link"
  name = tab.texts(css(links))[first_in_sight(tab, ranked.selector) + 1]
  for target in [css(links, text: name), "Stop tracing"] {
    tab.click(target)
    expect scrolled(tab, ranked.selector) == 300.0
  }
}

test "started or felt changes nothing in the table of flights, so it stays where it was" {
  tab = open_wide_tab()
  tab.click("Table")
  tab.scroll_by(css(".flight-table"), 0.0, 300.0)
  tab.click("Felt in this period")
  expect scrolled(tab, ".flight-table") == 300.0
}

test "the ranking keeps the order that was chosen for it when the period changes" {
  tab = open_wide_tab()
  tab.click("Own")
  tab.scroll_by(css(".ranking"), 0.0, 600.0)
  tab.click("Tue 5")
  expect tab.texts(css(".ranking th[aria-sort=ascending]")) == ["Own"]
  expect scrolled(tab, ".ranking") == 0.0
}
