import test_tabs { css, open_tab }
import ./steps { brush_hours, drop_sheet, headings, open_example, paste_field, trace_sheet }

with test_tabs

test "the table has the period's flights, most delayed first, and a row traces its flight" {
  tab = open_example()
  brush_hours(tab, 7.2, 7.8)
  tab.click("Table")
  expect tab.texts(css(".flight-table tr:has(.row-link) td")).chunks(10).map(row => row.join("|"))
    == [
      "XY3|Tue 5 07:40|LCY–AMS|G-ONE|BOB|60|plane 50|10|10|Late bags",
      "XY4|Tue 5 07:50|LCY–DUB|G-TWO|ANN|35|crew 35|0|25|",
    ]
  tab.type("Search", "dub")
  expect tab.texts(css(".flight-table .row-link")) == ["XY4"]
  tab.click("Trace XY4")
  expect tab.texts(css(".trace h2")) == ["XY4 LCY–DUB"]
}

test "the download has every flight with its results, whatever is brushed" {
  tab = open_example()
  brush_hours(tab, 9.2, 9.8)
  tab.click("Table")
  tab.click("Download all as CSV")
  text = tab.downloads()[0].text()
  expect text.lines()[1..].map(line => line[..3]).join(" ") == "XY2 XY1 XY4 XY3 XY5 XY6"
  expect text.lines()[3]
    == `XY4,G-TWO,ANN,LCY,DUB,2027-01-05 07:50,2027-01-05 08:50,2027-01-05 08:25,2027-01-05 09:25,,35,35,0,25,crew,"XY1, Tue 5 06:00"`
}

test "the download of a note of two lines opens again, with the note on one" {
  cells = "{headings},note\nA,N,X,2027-03-01 08:00,09:00,08:10,09:10,".replace(",", "\t")
  tab = open_tab("/")
  trace_sheet(tab, "{cells}\"Held for passengers from\n101, 204, 315, 422, 530\"")
  tab.click("Table")
  tab.click("Download all as CSV")

  drop_sheet(tab, tab.downloads()[0].text())
  expect tab.texts(css(".problems li")).is_empty()
  expect tab.value(paste_field).contains("absorbed")
  tab.click("Trace the delays")
  expect tab.texts(css(".summary dd")) == ["0", "0", "10", "0"]
  expect tab.texts(css(".trace header .badge"))
    == ["Held for passengers from 101, 204, 315, 422, 530"]
}
