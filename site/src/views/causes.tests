import test_tabs { BrowserTab, css, open_tab }
import ./steps { brush_hours, open_example, trace_rows }

with test_tabs

fn ranking(tab: BrowserTab) -> List<Text> {
  cells = tab.texts(css(".ranking .row-link, .ranking td:not(:first-child)"))
  cells.chunks(4).map(row => row.join(" | "))
}

test "the week's original delays are ranked by all that they caused" {
  tab = open_example()
  expect ranking(tab) == [
    "XY1, Tue 5 06:00 | 60 | 115 | 175",
    "XY3, Tue 5 07:40 | 10 | 15 | 25",
    "XY6, Tue 5 11:00 | 8 | 0 | 8",
    "XY2, Tue 5 06:10 | 5 | 0 | 5",
  ]
  expect tab.texts(css(".ranking small"))[..2]
    == ["Fog · hit 3 flights", "Late bags · lost 15 en route · hit 1 flight"]
}

test "each cause's bar shows its total, in whole percents of the largest" {
  bars = open_example().bounding_boxes(css(".ranking .share"))
  expect bars.map(bar => (bar.width / bars[0].width * 100.0).round()) == [100.0, 14.0, 4.0, 2.0]
}

test "brushing ranks what started in a period, or what was felt in it" {
  tab = open_example()
  brush_hours(tab, 7.2, 7.8)
  expect ranking(tab) == ["XY3, Tue 5 07:40 | 10 | 15 | 25"]
  brush_hours(tab, 9.2, 9.8)
  expect tab.is_visible("None. Try a longer period.")
  tab.click("Felt in this period")
  expect ranking(tab) == ["XY1, Tue 5 06:00 | 0 | 30 | 30", "XY3, Tue 5 07:40 | 0 | 15 | 15"]
}

fn point_just_after(tab: BrowserTab, tick: Str) {
  x = tab.bounding_box(css(".tick", text: tick)).x - tab.bounding_box(css(".ruler")).x
  tab.point_at(css(".ruler"), x + 10.0, 8.0)
}

test "the lanes' ruler can be brushed too" {
  tab = open_example()
  point_just_after(tab, "07:00")
  tab.pointer_down()
  point_just_after(tab, "11:00")
  tab.pointer_up()
  expect ranking(tab) == ["XY3, Tue 5 07:40 | 10 | 15 | 25", "XY6, Tue 5 11:00 | 8 | 0 | 8"]
}

test "a cause on another day, in a lane far below, is brought into view" {
  tab = open_tab("/")
  rows = List.filled_by(80, n => "A{n},A{n},,2027-03-01 10:00,11:00,10:00,11:00")
    + ["B1,A0,,2027-03-02 10:00,11:00,10:50,11:50", "Z1,Z,,2027-03-05 10:00,11:00,10:20,11:20"]
  trace_rows(tab, rows.map(row => row[..]))
  tab.click("Trace Z1, Fri 5 10:00")
  expect tab.texts(css("[data-kin=chosen] .code")) == ["Z1"]
  expect tab.bounding_box(css("[data-kin=chosen] .bar")).overlaps(tab.bounding_box(css("#lanes")))
}
