import csv
import test_tabs { BrowserTab, css, open_tab }
import ./steps {
  brush_hours, open_example, open_four_flights, open_noted, punctual_fleet, ranking, sheet_of,
  trace_sheet,
}

with test_tabs

test "the week's original delays are ranked by all that they caused" {
  tab = open_example()
  expect ranking(tab) == [
    "XY1, Tue 5 06:00 | 60 | 115 | 175",
    "XY3, Tue 5 07:40 | 10 | 15 | 25",
    "XY6, Tue 5 11:00 | 8 | 0 | 8",
    "XY2, Tue 5 06:10 | 5 | 0 | 5",
  ]
  expect tab.texts(css(".ranking small"))[..2]
    == ["Fog · hit 3 flights", "Late bags · lost 15 en route · hit 1 flight"]
}

test "each cause's bar shows its total, in whole percents of the largest" {
  bars = open_example().bounding_boxes(css(".ranking .share"))
  expect bars.map(bar => (bar.width / bars[0].width * 100.0).round()) == [100.0, 14.0, 4.0, 2.0]
}

test "brushing ranks what started in a period, or what was felt in it" {
  tab = open_example()
  brush_hours(tab, 7.2, 7.8)
  expect ranking(tab) == ["XY3, Tue 5 07:40 | 10 | 15 | 25"]
  brush_hours(tab, 9.2, 9.8)
  expect tab.is_visible("None. Try a longer period.")
  tab.click("Felt in this period")
  expect ranking(tab) == ["XY1, Tue 5 06:00 | 0 | 30 | 30", "XY3, Tue 5 07:40 | 0 | 15 | 15"]
}

fn point_just_after(tab: BrowserTab, tick: Str) {
  x = tab.bounding_box(css(".tick", text: tick)).x - tab.bounding_box(css(".ruler")).x
  tab.point_at(css(".ruler"), x + 10.0, 8.0)
}

test "the lanes' ruler can be brushed too" {
  tab = open_example()
  point_just_after(tab, "07:00")
  tab.pointer_down()
  point_just_after(tab, "11:00")
  tab.pointer_up()
  expect ranking(tab) == ["XY3, Tue 5 07:40 | 10 | 15 | 25", "XY6, Tue 5 11:00 | 8 | 0 | 8"]
}

test "a cause on another day, in a lane far below, is brought into view" {
  tab = open_tab("/")
  rows = punctual_fleet()
    + ["B1,A0,,2027-03-02 10:00,11:00,10:50,11:50", "Z1,Z,,2027-03-05 10:00,11:00,10:20,11:20"]
  trace_sheet(tab, sheet_of(rows))
  tab.click("Trace Z1, Fri 5 10:00")
  expect tab.texts(css("[data-kin=chosen] .code")) == ["Z1"]
  expect tab.bounding_box(css("[data-kin=chosen] .bar")).overlaps(tab.bounding_box(css("#lanes")))
}

// Each row of a ranking by reason or by airport, with the counts that are under its name.
fn groups(tab: BrowserTab) -> List<Text> {
  (rows, counts) = (ranking(tab), tab.texts(css(".ranking small")))
  List.filled_by(rows.size, at => "{rows[at]} | {counts[at]}")
}

test "the ranking opens by flight, and can be by reason or by airport" {
  tab = open_four_flights()
  expect tab.texts(css("[aria-label=Grouping] [aria-pressed=true]")) == ["By flight"]
  by_flight = ranking(tab)
  tab.click("By reason")
  expect groups(tab) == [
    "Fog | 70 | 95 | 165 | 2 delays · hit 2 flights",
    "Late bags | 20 | 0 | 20 | 1 delay · hit 0 flights",
    "No reason given | 5 | 0 | 5 | 1 delay · hit 0 flights",
  ]
  tab.click("By airport")
  expect groups(tab) == [
    "EDI | 85 | 90 | 175 | 3 delays · hit 2 flights",
    "LHR | 10 | 5 | 15 | 1 delay · hit 1 flight",
  ]
  tab.click("By flight")
  expect ranking(tab) == by_flight
}

test "reasons and airports follow the period, started or felt, and a reason keeps its spelling" {
  tab = open_four_flights()
  tab.click("By reason")
  brush_hours(tab, 7.2, 7.8)
  expect groups(tab) == ["Fog | 10 | 5 | 15 | 1 delay · hit 1 flight"]
  tab.click("Felt in this period")
  expect groups(tab) == ["Fog | 10 | 60 | 70 | 2 delays · hit 1 flight"]
  tab.click("By airport")
  expect groups(tab)
    == ["EDI | 0 | 60 | 60 | 1 delay · hit 1 flight", "LHR | 10 | 0 | 10 | 1 delay · hit 0 flights"]
  brush_hours(tab, 15.2, 15.8)
  expect tab.is_visible("None. Try a longer period.")
}

test "minutes lost en route have their flight's reason, but aren't its airport's" {
  (edi, ams, cdg, gate, way) = each(
    ("EDI", "AMS", "CDG", "EDI", "En route to AMS"),
    ("", "", "", "No airport given", "En route, no airport given"),
  )
  (a, b, c) = (
    "A,N,,{edi},{ams},06:00,07:00,06:10,07:40,Slot",
    "B,N,,{ams},{edi},07:30,08:30,08:10,09:10,Late inbound",
    "C,N,,{edi},{cdg},09:30,10:30,09:40,10:40,",
  )
  tab = open_noted([a, b, c])
  tab.click("By reason")
  expect groups(tab) == ["Slot | 10 | 50 | 60 | 1 delay · hit 2 flights"]
  tab.click("By airport")
  expect groups(tab) == [
    "{way} | 0 | 37 | 37 | 1 delay · hit 2 flights",
    "{gate} | 10 | 13 | 23 | 1 delay · hit 2 flights",
  ]
}

fn open_ties(first_note: Str) -> BrowserTab {
  first = "A,N1,,,,06:00,07:00,06:10,07:10,{first_note}"
  tab = open_noted([
    first,
    "B,N2,,,,06:00,07:00,06:10,07:10,bags",
    "C,N3,,,,06:00,07:00,06:05,07:05,N/A",
    "D,N4,,,,06:00,07:00,06:05,07:05,no reason given",
  ])
  tab.click("By reason")
  tab
}

test "reasons that tie are in alphabetical order" {
  expect ranking(open_ties("Slot"))
    == ["bags | 10 | 0 | 10", "No reason given | 10 | 0 | 10", "Slot | 10 | 0 | 10"]
}

// Downloads the ranking, and returns the lines under its headings.
fn downloaded(tab: BrowserTab) -> List<Text> {
  tab.click("Download the ranking as CSV")
  text = tab.downloads().last()?.text() else ""
  expect text.lines()[0]
    .ends_with("name,own,knock-on,total,delays,flights hit,period start,period end,started or felt")
  text.lines()[1..].map(line => "{line}")
}

test "the download has every row by total, however the table is sorted" {
  tab = open_four_flights()
  tab.click("By reason")
  tab.click("Total")
  expect ranking(tab)[0].starts_with("No reason given")
  expect downloaded(tab) == [
    "Fog,70,95,165,2,2,2027-03-01 00:00,2027-03-02 00:00,started",
    "Late bags,20,0,20,1,0,2027-03-01 00:00,2027-03-02 00:00,started",
    "No reason given,5,0,5,1,0,2027-03-01 00:00,2027-03-02 00:00,started",
  ]
  expect tab.downloads()[0].name == "knock-on-by-reason.csv"
}

test "the download follows the grouping, the period, and started or felt" {
  tab = open_four_flights()
  brush_hours(tab, 7.2, 7.8)
  tab.click("Felt in this period")
  expect downloaded(tab) == [
    `"A, Mon 1 06:00",0,60,60,1,1,2027-03-01 07:00,2027-03-01 08:00,felt`,
    `"B, Mon 1 07:30",10,0,10,1,0,2027-03-01 07:00,2027-03-01 08:00,felt`,
  ]
  tab.click("By airport")
  expect downloaded(tab) == [
    "EDI,0,60,60,1,1,2027-03-01 07:00,2027-03-01 08:00,felt",
    "LHR,10,0,10,1,0,2027-03-01 07:00,2027-03-01 08:00,felt",
  ]
  brush_hours(tab, 15.2, 15.8)
  expect downloaded(tab).is_empty()
}

test "a reason that looks like a formula is shown as written, and guarded in the download" {
  tab = open_ties("=1+1")
  expect ranking(tab)[0] == "=1+1 | 10 | 0 | 10"
  expect csv.rows(downloaded(tab)[0], ',')[0][0] == "'=1+1"
}
