// Flights with several crews, as the whole page shows them.
import csv
import test_tabs { BrowserTab, css, open_tab, role }
import ./steps { open_noted, open_wide_tab, ranking, trace_sheet }

with test_tabs

const flight_a = "A,N,X/Y,,,06:00,07:00,07:00,08:00,"
const flight_b = "B,M,X/Z,,,07:30,08:30,08:25,09:25,"
const flight_c = "C,P,w + y,,,08:00,09:00,08:35,09:35,"

// Chooses a flight, and returns its minutes: via plane, via crew, new and absorbed.
fn minutes_of(tab: BrowserTab, flight: Str) -> List<Text> {
  tab.click(flight)
  tab.texts(css(".trace dd"))
}

fn crews_in_table(tab: BrowserTab) -> List<Text> {
  tab.click("Table")
  cells = tab.texts(css(".flight-table tr:has(.row-link) td"))
  cells.chunks(10).map(row => "{row[0]} {row[4]}")
}

test "a crew that goes on with another takes its delay along" {
  tab = open_noted([flight_a, flight_b])
  expect ranking(tab) == ["A, Mon 1 06:00 | 60 | 55 | 115"]
  expect minutes_of(tab, "B, Mon 1 07:30") == ["0", "55", "0", "5"]
  expect tab.texts(css("[data-kin=ancestor] .code")) == ["A"]
  expect tab.texts(css(".inbounds li")) == [
    "M has no earlier flight to connect from.",
    "X came off A, 60 min late, ready at 08:25. Credited",
    "Z has no earlier flight to connect from.",
  ]
}

test "crews that part ways delay a flight each, and their download opens again" {
  tab = open_noted([flight_a, flight_b, flight_c])
  expect minutes_of(tab, "C, Mon 1 08:00") == ["0", "25", "10", "35"]
  expect tab.texts(css(".inbounds .crew")) == [
    "W has no earlier flight to connect from.",
    "Y came off A, 60 min late, ready at 08:25. Credited",
  ]
  ranked: List<Text> = ["A, Mon 1 06:00 | 60 | 80 | 140", "C, Mon 1 08:00 | 10 | 0 | 10"]
  expect ranking(tab) == ranked and tab.texts(css(".ranking small"))[0] == "hit 2 flights"
  tab.click("Trace A, Mon 1 06:00")
  expect tab.texts(css("[data-kin=descendant] .code")) == ["B", "C"]
  expect crews_in_table(tab) == ["A X/Y", "B X/Z", "C W/Y"]

  tab.click("Download all as CSV")
  download = tab.downloads()[0].text()
  expect csv.rows(download, ',').map(row => "{row[2]}|{row[14]}")
    == ["crew|inherited via", "X/Y|", "X/Z|crew", "W/Y|crew"]

  again = open_tab("/", browser: "another")
  trace_sheet(again, download)
  expect ranking(again) == ranked
  expect again.texts(css(".summary dd")) == ["0", "80", "70", "40"]
}

test "each crew takes the crews' turn time" {
  tab = open_noted([flight_a, flight_b, flight_c])
  tab.click("Turn times")
  tab.type("A crew needs", "40")
  tab.click("Apply")
  expect minutes_of(tab, "B, Mon 1 07:30") == ["0", "55", "0", "5"]
  expect minutes_of(tab, "C, Mon 1 08:00") == ["0", "35", "0", "25"]
  expect ranking(tab) == ["A, Mon 1 06:00 | 60 | 90 | 150"]
}

test "a cell's order, repeats and separators change no figure" {
  tab = open_noted([flight_a.replace("X/Y", "Y/X/y/"), flight_b.replace("X/Z", "Z+X")])
  expect ranking(tab) == ["A, Mon 1 06:00 | 60 | 55 | 115"]
  expect minutes_of(tab, "B, Mon 1 07:30") == ["0", "55", "0", "5"]
  expect tab.count(css(".caveats")) == 0
  expect crews_in_table(tab) == ["A Y/X", "B Z/X"]
}

test "a crew passes on delay that started on a flight that it never flew" {
  tab = open_noted([flight_a, flight_b, "D,Q,Z,,,09:00,10:00,09:50,10:50,"])
  expect minutes_of(tab, "D, Mon 1 09:00") == ["0", "50", "0", "5"]
  expect tab.texts(css(".inbounds .crew"))
    == ["Z came off B, 55 min late, ready at 09:50. Credited"]
  expect tab.texts(css(".origins li")) == ["50 min A, Mon 1 06:00"]
  expect ranking(tab) == ["A, Mon 1 06:00 | 60 | 105 | 165"]
}

test "a thing to check names the one crew that it's about" {
  tab = open_noted([flight_a, "B,M,Z/Y,,,07:30,08:30,07:40,08:40,"])
  expect minutes_of(tab, "B, Mon 1 07:30") == ["0", "0", "10", "0"]
  tab.click("1 thing to check in your flights")
  expect tab.texts(css(".caveats li"))
    == ["B, Mon 1 07:30: crew Y was still on A, so it passes on no delay."]
}

test "of two crews that came off the same flight, one is credited, and the minutes count once" {
  tab = open_noted([flight_a, flight_b.replace("X/Z", "Y/X")])
  expect minutes_of(tab, "B, Mon 1 07:30") == ["0", "55", "0", "5"]
  expect tab.texts(css(".inbounds .crew")) == [
    "Y came off A, 60 min late, ready at 08:25.",
    "X came off A, 60 min late, ready at 08:25. Credited",
  ]
}

test "the paste dialog and How it works say how to write several crews" {
  (button, dialog) = each(("Paste flights", ".paste"), ("How it works", ".method"))
  tab = open_tab("/")
  tab.click(button)
  expect tab.has_text(css(dialog), "X/Y or X+Y")
  expect tab.has_text(css(dialog), "can't have a slash or a plus in it")
}

test "the table cuts off none of a flight's crews" {
  tab = open_noted([flight_a.replace("X/Y", "P101/C207/Cabin 12/Müller/Relief4")])
  expect crews_in_table(tab) == ["A P101/C207/CABIN 12/MÜLLER/RELIEF4"]
  expect not tab.overflows_horizontally(css(".flight-table td:has(.crews)"))
}

test "the table's search finds a crew whoever it flew with, and its filter takes whole cells" {
  tab = open_wide_tab()
  trace_sheet(tab, """
    date,flight,aircraft,crew,std,sta,atd,ata
    2027-03-01,A,N,ANN,06:00,07:00,06:30,07:30
    2027-03-01,B,M,ANN/BOB,09:00,10:00,09:20,10:20
    2027-03-01,C,P,BOB,12:00,13:00,12:10,13:10
    """)
  tab.click("Table")
  tab.type("Search", "ann")
  expect tab.texts(css(".flight-table .row-link")) == ["A", "B"]

  tab.type("Search", "")
  tab.click("Filter by Crew")

  // Each choice ends with its number of flights.
  expect tab.texts(css("label:has([type=checkbox])")) == ["ANN 1", "ANN/BOB 1", "BOB 1"]
  tab.click(role(:checkbox, "ANN"))
  expect tab.texts(css(".flight-table .row-link")) == ["A"]
}
