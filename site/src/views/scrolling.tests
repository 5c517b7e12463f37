import test_tabs { BrowserTab, css, open_tab }
import ./steps { ranking }

with test_tabs

fn open_foggy_week() -> BrowserTab {
  tab = open_tab("/")
  tab.resize(1440, 1000)
  tab
}

// Of a table's rows that are drawn, the position of the first that's wholly below its headings.
fn first_in_sight(tab: BrowserTab, table: Str) -> Size {
  heading = tab.bounding_boxes(css("{table} th"))[0]
  rows = tab.bounding_boxes(css("{table} tr:has(.row-link)"))
  rows.find_where(row => row.y > heading.y + heading.height - 1.0) else panic("no row is in sight")
}

fn top_of_ranking(tab: BrowserTab) -> Text { ranking(tab)[first_in_sight(tab, ".ranking")] }

test "a new period or week opens at its worst delay, and choosing a row moves nothing" {
  tab = open_foggy_week()
  tab.click("Sat 9")
  tab.scroll_by(css(".ranking"), 0.0, 120.0)
  tab.click("Clear period")
  tab.click("Tue 5")
  expect top_of_ranking(tab) == "TN108, Tue 5 07:05 | 91 | 1,224 | 1,315"

  tab.scroll_by(css(".ranking"), 0.0, 600.0)
  (top, place) = (top_of_ranking(tab), tab.bounding_box(css(".ranking table")))
  expect not top.starts_with("TN108")
  name = tab.texts(css(".ranking .row-link"))[first_in_sight(tab, ".ranking") + 2]
  tab.click("Trace {name}")
  expect tab.texts(css(".ranking [aria-current]")) == [name]
  expect (top_of_ranking(tab), tab.bounding_box(css(".ranking table"))) == (top, place)

  tab.click("Week")
  tab.click("Storms in the south (invented)")
  expect top_of_ranking(tab).starts_with("TN139, ")
  expect top_of_ranking(tab).ends_with(" | 101 | 328 | 429")
}
