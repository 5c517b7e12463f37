// The steps that the page tests share.
import test_tabs { BrowserTab, css, open_tab, role }

pub const paste_field = "Flights, as CSV or spreadsheet cells"
pub const headings = "flight,aircraft,crew,std,sta,atd,ata"

// A first visit shows the foggy week.
pub fn open_wide_tab() -> BrowserTab {
  tab = open_tab("/")
  tab.resize(1440, 1000)
  tab
}

pub fn choose_week(tab: BrowserTab, title: Str) {
  tab.click("Week")
  tab.click(role(:option, title))
}

// Puts a sheet in the dialog, in place of whatever it held, and leaves the dialog open.
pub fn paste_sheet(tab: BrowserTab, text: Str) {
  tab.click("Paste flights")
  tab.type(paste_field, "")
  if text != "" { tab.paste(paste_field, text) }
}

// Does the same by dropping a file on the dialog.
pub fn drop_sheet(tab: BrowserTab, text: Str) {
  tab.add_file("week.csv", "text/csv", text.bytes)
  tab.click("Paste flights")
  tab.drop_files(css(".paste-zone"), ["week.csv"])
}

pub fn trace_sheet(tab: BrowserTab, text: Str) {
  paste_sheet(tab, text)
  tab.click("Trace the delays")
}

pub fn sheet_of(rows: [Text], columns: Str = headings) -> Text { "{columns}\n{rows.join("\n")}" }

// Eighty planes, which are more than the lanes can show at once. Each flies on time on Monday.
pub fn punctual_fleet() -> List<Text> {
  List.filled_by(80, n => "A{n},A{n},,2027-03-01 10:00,11:00,10:00,11:00")
}

// The dialog's example is the morning that rules/examples.tests works out by hand, from 06:00 on.
pub fn open_example() -> BrowserTab {
  tab = open_wide_tab()
  tab.click("Paste flights")
  tab.click("Fill in an example")
  tab.click("Trace the delays")
  tab
}

// Opens flights that have routes and notes, on the first of March.
pub fn open_noted(rows: [Str]) -> BrowserTab {
  tab = open_wide_tab()
  dated = rows.map(row => "2027-03-01,{row}")
  trace_sheet(tab, sheet_of(dated, "date,flight,aircraft,crew,from,to,std,sta,atd,ata,note"))
  tab
}

// A's 60 minutes pass to B, which adds 10. C inherits 30 of A's and 5 of B's, and adds 5.
pub fn open_four_flights() -> BrowserTab {
  open_noted([
    "A,N,X,EDI,LHR,06:00,07:00,07:00,08:00,Fog",
    "B,N,X,LHR,EDI,07:30,08:30,08:40,09:40,FOG",
    "C,N,X,EDI,AMS,09:35,10:35,10:15,11:15,-",
    "D,M,Y,EDI,CDG,06:00,07:00,06:20,07:20,Late bags",
  ])
}

// Points at a time of day on the overview of a single day.
pub fn point_at_hour(tab: BrowserTab, hour: F64) {
  tab.point_at(css("#hours"), tab.bounding_box(css("#hours")).width * hour / 24.0, 20.0)
}

pub fn brush_hours(tab: BrowserTab, from: F64, to: F64) {
  point_at_hour(tab, from)
  tab.pointer_down()
  point_at_hour(tab, to)
  tab.pointer_up()
}

pub fn set_turns(tab: BrowserTab, minutes: Int) {
  tab.click("Turn times")
  tab.type("A plane needs", "{minutes}")
  tab.type("A crew needs", "{minutes}")
  tab.click("Apply")
}

// Each row's name, and its own, knock-on and total minutes.
pub fn ranking(tab: BrowserTab) -> List<Text> {
  cells = tab.texts(css(".ranking .row-link, .ranking td:not(:first-child)"))
  cells.chunks(4).map(row => row.join(" | "))
}
