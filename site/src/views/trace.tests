import test_tabs { BrowserTab, css, open_tab }
import ./steps { brush_hours, open_example, open_wide_tab, sheet_of, trace_sheet }

with test_tabs

test "a flight whose plane and crew were both late credits the one that was ready last" {
  tab = open_example()
  tab.click("XY3, Tue 5 07:40")
  expect tab.texts(css(".times")) == ["Tue 5 Jan · planned 07:40–08:40 · flown 08:40–09:55"]
  expect tab.texts(css(".verdict")) == [
    "Left 60 min late: 50 inherited from its plane and 10 new. It lost 15 min en route. The delay that started here cost 1 later flight 15 min.",
  ]
  expect tab.texts(css(".trace dd")) == ["50", "0", "10", "10"]
  expect tab.texts(css(".inbounds li")) == [
    "G-ONE came off XY1, 60 min late, ready at 08:30. Credited",
    "BOB came off XY2, 5 min late, ready at 07:40.",
  ]
  tab.click("XY4, Tue 5 07:50")
  expect tab.texts(css(".trace dd")) == ["0", "35", "0", "25"]
  expect tab.texts(css(".inbounds li")) == [
    "G-TWO came off XY2, 5 min late, ready at 07:45.",
    "ANN came off XY1, 60 min late, ready at 08:25. Credited",
  ]
}

// With its full 30 minutes, the plane would be ready at 10:00, and be credited with all 50.
test "a turn that was planned short decides who is credited" {
  tab = open_tab("/")
  trace_sheet(tab, sheet_of([
    "Z1,N1,X,2027-03-01 08:00,09:00,08:30,09:30",
    "Z2,N2,Y,2027-03-01 07:30,08:30,08:25,09:25",
    "Z3,N1,Y,2027-03-01 09:10,10:10,10:00,11:00",
  ]))
  tab.click("Z3, Mon 1 09:10")
  expect tab.texts(css(".verdict")) == ["Left 50 min late: 40 inherited from its crew and 10 new."]
  expect tab.texts(css(".trace dd")) == ["0", "40", "10", "15"]
  expect tab.texts(css(".inbounds li")) == [
    "N1 came off Z1, 30 min late, ready at 09:40.",
    "Y came off Z2, 55 min late, ready at 09:50. Credited",
  ]
}

test "times after midnight name their day, and the ranking's download says that they're UTC" {
  tab = open_tab("/")
  trace_sheet(tab, """
    date,flight,aircraft,crew,std,sta,atd,ata
    2027-03-01,A,N,X,21:30Z,22:30Z,22:45Z,23:45Z
    2027-03-01,B,N,X,23:20Z,00:20Z,00:25Z,01:25Z
    """)
  tab.click("B, Mon 1 23:20")
  expect tab.texts(css(".times")) == ["Mon 1 Mar · planned 23:20–00:20 · flown Tue 2 00:25–01:25"]
  expect tab.texts(css(".trace dd")) == ["55", "0", "10", "20"]
  expect tab.texts(css(".inbounds li")) == [
    "N came off A, 75 min late, ready at Tue 2 00:15. Credited",
    "X came off A, 75 min late, ready at Tue 2 00:10.",
  ]

  tab.click("Download the ranking as CSV")
  expect tab.downloads()[0].name == "knock-on-by-flight.csv"
  expect tab.downloads()[0].text().lines()[1..] == [
    `"A, Mon 1 21:30",75,55,130,1,1,2027-03-01 00:00Z,2027-03-03 00:00Z,started`,
    `"B, Mon 1 23:20",10,0,10,1,0,2027-03-01 00:00Z,2027-03-03 00:00Z,started`,
  ]
}

test "inherited minutes are listed by where they started, which can be visited" {
  tab = open_example()
  tab.click("XY5, Tue 5 09:40")
  expect tab.texts(css(".origins li"))
    == ["30 min XY1, Tue 5 06:00 Fog", "15 min XY3, Tue 5 07:40 Late bags"]
  tab.click(css(".origins button", text: "XY1"))
  expect tab.texts(css(".trace h2")) == ["XY1 EDI–LCY"]
  tab.click("Stop tracing")
  expect tab.is_visible("Click a flight to see where its delay came from, and where it went.")
}

test "a late crew on a punctual plane passes on all the delay, with the larger origin first" {
  tab = open_tab("/")
  trace_sheet(tab, sheet_of([
    "Z1,N1,X,2027-03-01 08:00,09:00,08:10,09:10",
    "Z2,N1,X,2027-03-01 09:30,10:30,10:10,11:10",
    "Z3,N2,Y,2027-03-01 09:00,10:00,09:00,10:00",
    "Z4,N2,X,2027-03-01 10:55,11:55,11:35,12:35",
  ]))
  tab.click("Z4, Mon 1 10:55")
  expect tab.texts(css(".verdict")) == ["Left 40 min late, all inherited from its crew."]
  expect tab.texts(css(".inbounds li")) == [
    "N2 came off Z3 on time, ready at 10:30.",
    "X came off Z2, 40 min late, ready at 11:35. Credited",
  ]
  expect tab.texts(css(".origins li")) == ["30 min Z2, Mon 1 09:30", "10 min Z1, Mon 1 08:00"]
}

test "the tree has each flight under the one that delayed it" {
  tab = open_example()
  levels = [1, 2, 3].map(level => tab.texts(css(".family [aria-level='{level}']")).join(", "))
  expect levels == ["XY1 60 new", "XY4 35 via crew, XY3 50 via plane", "XY5 45 via plane"]
  tab.click(css(".family [aria-level='3']"))
  expect tab.texts(css(".trace h2")) == ["XY5 AMS–LCY"]
}

// One plane flies every hour with no slack, so each flight inherits from the one before.
fn open_chain(length: Size) -> BrowserTab {
  rows = List.filled_by(length, n => "ZZ10{n},N1,,2027-03-01 {n}:00,{n}:30,{n}:20,{n}:50")
  tab = open_wide_tab()
  trace_sheet(tab, sheet_of(rows))
  tab
}

// Whether there's room inside the tree for a number and its minutes.
fn has_room_at(tab: BrowserTab, level: Int) -> Bool {
  tree = tab.bounding_box(css(".family"))
  label = tab.bounding_box(css(".family [aria-level='{level}'] > :nth-child(2)"))
  label.x + 130.0 <= tree.x + tree.width
}

test "the fifteenth flight of a chain can be read in the tree" {
  expect has_room_at(open_chain(15), 15)
}

test "each flight of a day-long chain can be read in the tree, on any screen" {
  set_time_limit(120s)

  tab = open_chain(24)
  for width in [360, 800, 1100, 1440] {
    tab.resize(width, 1000)
    for level in 1..=24 { expect has_room_at(tab, level) }
  }
}

test "a flight that left on time can still start a delay" {
  tab = open_tab("/")
  trace_sheet(tab, sheet_of([
    "Z1,N1,,2027-03-01 10:00,11:00,10:00,11:40",
    "Z2,N1,,2027-03-01 11:40,12:40,12:10,13:10",
  ]))
  expect tab.texts(css(".verdict")) == [
    "Left on time. It lost 40 min en route. The delay that started here cost 1 later flight 30 min.",
  ]
  expect tab.texts(css(".inbounds li"))
    == ["N1 has no earlier flight to connect from.", "No crew was given."]
}

test "clicking a flight doesn't scroll a short window" {
  tab = open_example()
  tab.resize(1200, 480)
  tab.click("XY5, Tue 5 09:40")
  expect tab.texts(css(".family .chosen")) == ["XY5 45 via plane"]
  expect tab.bounding_box(css(".masthead")).y == 0.0
}

test "what a flight's delay cost doesn't depend on the brush" {
  tab = open_example()
  brush_hours(tab, 9.2, 9.8)
  expect tab.texts(css(".verdict")) == [
    "Left 60 min late, all of it new. The delay that started here cost 3 later flights 115 min.",
  ]
}
