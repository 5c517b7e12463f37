import test_tabs { BrowserTab, css, open_tab, role }
import ./steps { brush_hours, choose_week, open_example, open_four_flights, point_at_hour }

with test_tabs

fn period_of(tab: BrowserTab) -> Text { tab.texts(css(".summary h2"))[0] }

test "each hour's column is at its hour, and as tall as its delay" {
  tab = open_example()
  chart = tab.bounding_box(css("#hours .brush"))
  drawn = tab.bounding_boxes(css(".column")).map(box => {
    (((box.x - chart.x) / chart.width * 24.0).round(), (box.height / chart.height * 95.0).round())
  })

  expect drawn == [(6.0, 65.0), (7.0, 95.0), (9.0, 45.0), (11.0, 8.0)]
  expect tab.texts(css(".peak")) == ["95 min"]
}

test "the totals follow a brush that's dragged either way" {
  tab = open_example()
  for (from, to) in [(7.5, 9.5), (9.5, 7.5)] {
    expect tab.texts(css(".summary dd")) == ["95", "35", "83", "100"]
    brush_hours(tab, from, to)
    point_at_hour(tab, 20.0)
    expect period_of(tab) == "Tue 5 Jan, 07:00 to 10:00"
    expect tab.texts(css(".summary p"))
      == ["140 min of departure delay", "3 of 3 flights left 15 min late or more"]
    expect tab.texts(css(".summary dd")) == ["95", "35", "10", "65"]
    tab.click("Clear period")
  }
}

test "a brush stops at the edge, and one that's interrupted is undone" {
  tab = open_example()
  brush_hours(tab, 20.5, 24.3)
  expect period_of(tab) == "Tue 5 Jan, 20:00 to 24:00"
  point_at_hour(tab, 2.5)
  tab.pointer_down()
  point_at_hour(tab, 4.5)
  expect period_of(tab) == "Tue 5 Jan, 02:00 to 05:00"
  tab.press("escape")
  tab.pointer_up()
  tab.finger_down(css("#hours"), 20.0, 20.0)
  tab.finger_move(css("#hours"), 200.0, 20.0)
  tab.cancel_touch()
  expect period_of(tab) == "Tue 5 Jan, 20:00 to 24:00"
}

test "the slider's keys move the brush, but can't make it empty" {
  tab = open_example()
  brush_hours(tab, 7.5, 8.5)
  for _ in 0..3 { tab.press_in("First hour", "right") }
  expect period_of(tab) == "Tue 5 Jan, 08:00 to 09:00"
  expect (tab.value("First hour"), tab.value("Last hour")) == ("8", "9")
}

test "a day's button takes the timeline there, and another week starts afresh" {
  tab = open_tab("/")
  tab.click("Tue 5")
  expect tab.count(css("[data-kin=stranger]")) > 0
  tab.click("Fri 8")
  expect tab.count(css("[data-kin=stranger]")) == 0
  expect period_of(tab) == "Fri 8 Jan" and tab.texts(css(".corner")) == ["Fri 8"]
  choose_week(tab, "Storms in the south (invented)")
  expect period_of(tab).starts_with("Mon 4 Jan to") and tab.texts(css(".corner")) == ["Thu 7"]
}

test "the columns and the period's bar are divided among the right kinds of minutes" {
  tab = open_example()
  (chart, meter) =
    (tab.bounding_box(css("#hours .brush")), tab.bounding_box(css(".summary .meter")))
  for (kind, minutes) in [("plane", 95.0), ("crew", 35.0), ("new", 83.0)] {
    var height = 0.0
    for box in tab.bounding_boxes(css(".column .{kind}")) { height += box.height }
    expect (height / chart.height * 95.0).round() == minutes
    expect (tab.bounding_box(css(".summary .meter .{kind}")).width / meter.width * 213.0).round()
      == minutes
  }
}

test "the band covers the brushed hours, on the chart and on the lanes" {
  tab = open_example()
  brush_hours(tab, 7.5, 9.5)
  (chart, band) = (tab.bounding_box(css("#hours")), tab.bounding_box(css("#hours .band")))
  expect [band.x - chart.x, band.width].map(it => (it / chart.width * 24.0).round()) == [7.0, 3.0]

  on_lanes = tab.bounding_box(css("#plot .band"))
  for (edge, tick) in [(on_lanes.x, "07:00"), (on_lanes.x + on_lanes.width, "10:00")] {
    expect (edge - tab.bounding_box(css(".tick", text: tick)).x).abs() < 0.1
  }
}

// Each part's hour and its height in minutes, on a chart whose tallest column is 80.
fn drawn_parts(tab: BrowserTab) -> List<(F64, F64)> {
  chart = tab.bounding_box(css("#hours .brush"))
  tab.bounding_boxes(css(".part")).map(box => {
    (((box.x - chart.x) / chart.width * 24.0).round(), (box.height / chart.height * 80.0).round())
  })
}

test "the chart shows how much of each hour's delay is the chosen row's" {
  tab = open_four_flights()
  tab.click("By reason")
  tab.click("Trace Fog")
  expect drawn_parts(tab) == [(6.0, 60.0), (7.0, 70.0), (9.0, 35.0)]
  for label in ["06:00: 60 of 80", "07:00: 70 of 70", "09:00: 35 of 40"] {
    expect tab.is_visible(role(:img, "Mon 1 {label} min"))
  }

  brush_hours(tab, 7.2, 7.8)
  expect drawn_parts(tab) == [(7.0, 10.0), (9.0, 5.0)]
  tab.click("Felt in this period")
  expect drawn_parts(tab) == [(7.0, 70.0)]
  tab.click("Stop tracing")
  expect tab.count(css(".part, .is-divided")) == 0
}
