import test_tabs { BrowserTab, css, open_tab }

pub const paste_field = "Flights, as CSV or spreadsheet cells"
pub const headings = "flight,aircraft,crew,std,sta,atd,ata"

// The dialog's example is the morning that rules/examples.tests works out by hand, from 06:00 on.
pub fn open_example() -> BrowserTab {
  tab = open_tab("/")
  tab.resize(1440, 1000)
  tab.click("Paste flights")
  tab.click("Fill in an example")
  tab.click("Trace the delays")
  tab
}

pub fn trace_rows(tab: BrowserTab, rows: [Str], columns: Str = headings) {
  tab.click("Paste flights")
  tab.type(paste_field, "")
  tab.paste(paste_field, "{columns}\n{rows.join("\n")}")
  tab.click("Trace the delays")
}

// Opens flights that have routes and notes, on the first of March.
pub fn open_noted(rows: [Str]) -> BrowserTab {
  tab = open_tab("/")
  tab.resize(1440, 1000)
  dated = rows.map(row => "2027-03-01,{row}")
  trace_rows(
    tab,
    dated.map(row => row[..]),
    "date,flight,aircraft,crew,from,to,std,sta,atd,ata,note",
  )
  tab
}

// A's 60 minutes pass to B, which adds 10. C inherits 30 of A's and 5 of B's, and adds 5.
pub fn open_fog() -> BrowserTab {
  open_noted([
    "A,N,X,EDI,LHR,06:00,07:00,07:00,08:00,Fog",
    "B,N,X,LHR,EDI,07:30,08:30,08:40,09:40,FOG",
    "C,N,X,EDI,AMS,09:35,10:35,10:15,11:15,-",
    "D,M,Y,EDI,CDG,06:00,07:00,06:20,07:20,Late bags",
  ])
}

// Points at a time of day on the overview of a single day.
pub fn point_at_hour(tab: BrowserTab, hour: F64) {
  tab.point_at(css("#hours"), tab.bounding_box(css("#hours")).width * hour / 24.0, 20.0)
}

pub fn brush_hours(tab: BrowserTab, from: F64, to: F64) {
  point_at_hour(tab, from)
  tab.pointer_down()
  point_at_hour(tab, to)
  tab.pointer_up()
}

pub fn set_turns(tab: BrowserTab, minutes: Int) {
  tab.click("Turn times")
  tab.type("A plane needs", "{minutes}")
  tab.type("A crew needs", "{minutes}")
  tab.click("Apply")
}

// Each row's name, and its own, knock-on and total minutes.
pub fn ranking(tab: BrowserTab) -> List<Text> {
  cells = tab.texts(css(".ranking .row-link, .ranking td:not(:first-child)"))
  cells.chunks(4).map(row => row.join(" | "))
}
