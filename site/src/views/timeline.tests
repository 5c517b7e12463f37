import test_tabs { BrowserTab, css, open_tab }
import ./steps { open_example, punctual_fleet, sheet_of, trace_sheet }

with test_tabs

// Measures each element against the ruler, and returns its ends as minutes after 06:00.
fn drawn_spans(tab: BrowserTab, selector: Str) -> List<Text> {
  six = tab.bounding_box(css(".tick", text: "06:00")).x
  pixels_a_minute = (tab.bounding_box(css(".tick", text: "12:00")).x - six) / 360.0
  tab.bounding_boxes(css(selector)).map(box => {
    [box.x, box.x + box.width].map(x => ((x - six) / pixels_a_minute).abs().to_fixed(0)).join("-")
  })
}

test "bars and waits are drawn at their times, in their lanes and their colors" {
  tab = open_example()
  expect drawn_spans(tab, "[aria-label=G-ONE] .bar") == ["60-120", "160-235", "265-325"]
  expect drawn_spans(tab, "[aria-label=G-TWO] .bar") == ["15-75", "145-205", "308-368"]
  expect drawn_spans(tab, ".wait .new") == ["0-60", "150-160", "10-15", "300-308"]
  expect drawn_spans(tab, ".wait .plane") == ["100-150", "220-265"]
  expect drawn_spans(tab, ".wait .crew") == ["110-145"]
  expect tab.texts(css(".bar.new .code")) == ["XY1"]
  expect tab.texts(css(".bar.plane .code")) == ["XY3", "XY5"]
  expect tab.texts(css(".bar.crew .code")) == ["XY4"]
}

test "the timeline follows a drag, and stops when it's let go" {
  tab = open_example()
  before = tab.bounding_box("XY3, Tue 5 07:40").x
  tab.point_at(css("#plot"), 100.0, 10.0)
  tab.pointer_down()
  tab.point_at(css("#plot"), 180.0, 10.0)
  tab.pointer_up()
  tab.point_at(css("#plot"), 300.0, 10.0)
  expect (tab.bounding_box("XY3, Tue 5 07:40").x - before).round() == 80.0
}

test "a sideways wheel pans the timeline, and an upright one doesn't" {
  tab = open_example()
  before = tab.bounding_box("XY3, Tue 5 07:40").x
  tab.scroll_by(css("#plot"), 50.0, 0.0)
  tab.scroll_by(css("#plot"), 10.0, -40.0)
  expect (tab.bounding_box("XY3, Tue 5 07:40").x - before).round() == -50.0
}

test "a pinch keeps the times under both fingers, and chooses nothing" {
  tab = open_example()
  finger = tab.bounding_box(css("#plot")).x + 300.0
  before = tab.bounding_box("XY3, Tue 5 07:40")
  tab.finger_down(css("#plot"), 300.0, 10.0)
  tab.finger_down(css("#plot"), 400.0, 10.0, finger: 2)
  tab.finger_move(css("#plot"), 500.0, 10.0, finger: 2)
  tab.finger_up(finger: 2)
  tab.finger_up()

  after = tab.bounding_box("XY3, Tue 5 07:40")
  misses = [after.width - 2.0 * before.width, after.x - finger - 2.0 * (before.x - finger)]
  expect misses.all(pixels => pixels.abs() < 0.1)
  expect lit(tab)[1] == "XY1"
}

test "buttons and keys zoom" {
  tab = open_example()
  tab.click("Fit all days")
  expect tab.texts(css(".tick"))[..2] == ["Tue 5", "02:00"] and tab.is_disabled("Zoom out")
  before = tab.bounding_box("XY1, Tue 5 06:00").x
  tab.click("Zoom in")
  expect (tab.bounding_box("XY1, Tue 5 06:00").x - before).abs() < 0.1
  tab.click("Zoom out")
  tab.click("Stop tracing")
  tab.click("Zoom in")
  expect tab.texts(css(".tick"))[..2] == ["06:00", "07:00"]
  tab.press_in(css("#plot"), "0")
  expect tab.is_disabled("Zoom out")
}

fn lit(tab: BrowserTab) -> List<Text> {
  ["ancestor", "chosen", "descendant"].map(
    kin => tab.texts(css("[data-kin={kin}] .code")).join(" ")
  )
}

test "clicking a flight lights up its ancestors and descendants" {
  tab = open_example()
  expect lit(tab) == ["", "XY1", "XY3 XY5 XY4"]
  tab.click("XY3, Tue 5 07:40")
  expect lit(tab) == ["XY1", "XY3", "XY5"]
  expect (tab.count(css(".link-plane")), tab.count(css(".link-crew"))) == (2, 0)
  tab.press("escape")
  expect lit(tab) == ["", "", ""] and tab.count(css(".link-plane")) == 0
  tab.press_in("XY5, Tue 5 09:40", "enter")
  expect lit(tab) == ["XY1 XY3", "XY5", ""]
}

test "a crew's line runs from its late arrival to the departure that it held up" {
  tab = open_example()
  tab.click("XY4, Tue 5 07:50")
  if each(false, true) { tab.click("Zoom in") }
  (from, to) = (tab.bounding_box("XY1, Tue 5 06:00"), tab.bounding_box("XY4, Tue 5 07:50"))
  line = tab.bounding_box(css(".link-crew .line"))
  misses = [
    line.x - (from.x + from.width),
    line.y - (from.y + from.height / 2.0),
    line.x + line.width - to.x,
    line.y + line.height - (to.y + to.height / 2.0),
  ]
  expect misses.all(pixels => pixels.abs() < 1.0)
}

test "a drag or an interrupted touch on a flight doesn't choose it, and a click on nothing clears" {
  tab = open_example()
  tab.point_at("XY3, Tue 5 07:40", 10.0, 10.0)
  tab.pointer_down()
  tab.point_at("XY3, Tue 5 07:40", 60.0, 10.0)
  tab.pointer_up()
  tab.finger_down("XY3, Tue 5 07:40", 10.0, 10.0)
  tab.cancel_touch()
  expect lit(tab)[1] == "XY1"
  tab.point_at(css("#plot"), 5.0, 10.0)
  tab.pointer_down()
  tab.pointer_up()
  expect lit(tab)[1] == ""
}

test "a large fleet opens at its worst delay, and can be cut down to the lit lanes" {
  tab = open_tab("/")
  rows = punctual_fleet()
    + ["Z1,Z,X,2027-03-01 10:00,11:00,10:50,11:50", "Z2,A1,X,2027-03-01 11:40,12:40,12:15,13:15"]
  trace_sheet(tab, sheet_of(rows))
  expect tab.bounding_box("Z1, Mon 1 10:00").overlaps(tab.bounding_box(css("#lanes")))
  tab.click("Lit lanes only")
  expect tab.texts(css(".aircraft")) == ["A1", "Z"]
  expect tab.bounding_box(css(".link-crew .line")).height.round() == 29.0
  tab.click("Stop tracing")
  expect tab.count(css(".aircraft")) > 10
}

test "whenever the lanes are laid out afresh, they scroll to the chosen one and the page doesn't" {
  set_time_limit(120s)

  tab = open_tab("/")
  tab.resize(1440, 400)
  var rows = punctual_fleet()
  rows[50] = "A50,A50,,2027-03-01 10:00,11:00,10:01,11:00"
  trace_sheet(tab, sheet_of(rows))
  for clicks in [
    "Lit lanes only,Lit lanes only",
    "Table,Aircraft lanes",
    "Week,An ordinary week (invented)",
    "Week,Your flights",
  ] {
    for target in clicks.split(',') { tab.click(target) }
    expect tab.bounding_box(css(".masthead")).y == 0.0
    (bar, ruler) =
      (tab.bounding_box(css("[data-kin=chosen] .bar")), tab.bounding_box(css(".ruler")))
    expect bar.overlaps(tab.bounding_box(css("#lanes"))) and not bar.overlaps(ruler)
  }
}
