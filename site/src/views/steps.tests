import test_tabs { BrowserTab, css, open_tab }

pub const paste_field = "Flights, as CSV or spreadsheet cells"
pub const headings = "flight,aircraft,crew,std,sta,atd,ata"

// The dialog's example is the morning that rules/examples.tests works out by hand, from 06:00 on.
pub fn open_example() -> BrowserTab {
  tab = open_tab("/")
  tab.resize(1440, 1000)
  tab.click("Paste flights")
  tab.click("Fill in an example")
  tab.click("Trace the delays")
  tab
}

pub fn trace_rows(tab: BrowserTab, rows: [Str]) {
  tab.click("Paste flights")
  tab.type(paste_field, "")
  tab.paste(paste_field, "{headings}\n{rows.join("\n")}")
  tab.click("Trace the delays")
}

// Points at a time of day on the overview of a single day.
pub fn point_at_hour(tab: BrowserTab, hour: F64) {
  tab.point_at(css("#hours"), tab.bounding_box(css("#hours")).width * hour / 24.0, 20.0)
}

pub fn brush_hours(tab: BrowserTab, from: F64, to: F64) {
  point_at_hour(tab, from)
  tab.pointer_down()
  point_at_hour(tab, to)
  tab.pointer_up()
}
