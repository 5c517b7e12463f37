import test_tabs { BrowserTab, open_tab }

pub const paste_field = "Flights, as CSV or spreadsheet cells"
pub const headings = "flight,aircraft,crew,std,sta,atd,ata"

// The dialog's example is the morning that rules/examples.tests works out by hand, from 06:00 on.
pub fn open_example() -> BrowserTab {
  tab = open_tab("/")
  tab.resize(1440, 1000)
  tab.click("Paste flights")
  tab.click("Fill in an example")
  tab.click("Trace the delays")
  tab
}

pub fn trace_rows(tab: BrowserTab, rows: [Str]) {
  tab.click("Paste flights")
  tab.type(paste_field, "{headings}\n{rows.join("\n")}")
  tab.click("Trace the delays")
}
