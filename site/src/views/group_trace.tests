import test_tabs { BrowserTab, css, open_tab }
import ./steps {
  brush_hours, open_example, open_four_flights, point_at_hour, punctual_fleet, set_turns, sheet_of,
  trace_sheet,
}

with test_tabs

// The panel's heading and figures, and then the flights that are lit.
fn traced(tab: BrowserTab) -> Text {
  lit = tab.texts(css("[data-kin]:not([data-kin=stranger]) .code")).sorted()
  (tab.texts(css(".trace h2, .trace dd")) + lit).join(" ")
}

fn delays(tab: BrowserTab) -> List<Text> {
  tab.texts(css(".delays .row-link, .delays td:not(:first-child)"))
    .chunks(2)
    .map(it => it.join(": "))
}

fn choose_fog() -> BrowserTab {
  tab = open_four_flights()
  tab.click("By reason")
  tab.click("Trace Fog")
  tab
}

test "choosing a reason lights its flights, and lists its delays" {
  tab = choose_fog()
  expect traced(tab) == "Fog 70 95 165 2 2 A B C"
  expect tab.texts(css(".ranking [aria-current=true]")) == ["Fog"]
  expect delays(tab) == ["A, Mon 1 06:00: 150", "B, Mon 1 07:30: 15"]
  expect tab.texts(css(".last"))
    == ["The last departure that its minutes fell on was C, which left on Mon 1 at 10:15."]
  expect tab.count(css(".link-plane")) == 2
  tab.click("Lit lanes only")
  expect tab.texts(css(".aircraft")) == ["N"]
}

test "a reason's delays show their routes, and an airport's show their notes" {
  tab = open_example()
  for (grouping, row, detail, minutes) in [
    ("By reason", "Late bags", "LCY–AMS", 25),
    ("By airport", "LCY", "Late bags", 16),
    ("By airport", "En route to AMS", "Late bags", 9),
  ] {
    tab.click(grouping)
    tab.click("Trace {row}")
    expect delays(tab) == ["XY3, Tue 5 07:40: {minutes}"]
    expect tab.texts(css(".delays .hint")) == [detail]
  }
}

test "no line leads to a delay from a flight that gave it none of the row's minutes" {
  tab = open_four_flights()
  tab.click("By airport")
  tab.click("Trace LHR")
  expect traced(tab) == "LHR 10 5 15 1 1 B C"
  expect tab.count(css(".link-plane")) == 1
}

test "a row, and then one of its delays, can be traced from the keyboard" {
  tab = open_four_flights()
  tab.press_in("By reason", "enter")
  tab.press_in("Trace Fog", "enter")
  expect traced(tab) == "Fog 70 95 165 2 2 A B C" and tab.is_focused("Trace Fog")
  tab.press_in("Trace B, Mon 1 07:30", "enter")
  expect tab.texts(css(".trace h2")) == ["B LHR–EDI"]
  expect tab.texts(css("[data-kin=chosen] .code")) == ["B"]
  expect tab.count(css(".ranking [aria-current=true]")) == 0
}

test "a row is dropped by a new grouping, a flight, another week or being told to stop" {
  set_time_limit(120s)

  tab = choose_fog()
  for (clicks, heading) in [
    ("By airport|By reason", ""),
    ("Stop tracing", ""),
    ("D, Mon 1 06:00", "D EDI–CDG"),
    ("Week|An ordinary week (invented)|Week|Your flights", "A EDI–LHR"),
  ] {
    tab.click("Trace Fog")
    tab.click("By reason")
    expect tab.texts(css(".trace h2")) == ["Fog"]
    for target in clicks.split('|') { tab.click(target) }
    expect tab.texts(css(".trace h2")).join("") == heading
  }

  tab.click("By airport")
  expect tab.texts(css(".trace h2")) == ["A EDI–LHR"]
  tab.click("Trace EDI")
  tab.press("escape")
  expect traced(tab) == ""
}

// Most of the fleet is on time on Monday, and the lanes of the two late flights are far apart.
fn open_large_fleet() -> BrowserTab {
  tab = open_tab("/")
  rows = punctual_fleet()
    + ["B1,A0,,2027-03-02 10:00,11:00,10:20,11:20", "Z1,Z,,2027-03-05 10:00,11:00,10:50,11:50"]
  trace_sheet(tab, sheet_of(rows))
  tab
}

fn shows(tab: BrowserTab, flight: Str) -> Bool {
  tab.bounding_box(flight).overlaps(tab.bounding_box(css("#lanes")))
}

test "the lanes move to a row's largest delay, and again when the period changes" {
  tab = open_large_fleet()
  tab.click("Trace B1, Tue 2 10:00")
  tab.click("By reason")
  tab.click("Trace No reason given")
  expect shows(tab, "Z1, Fri 5 10:00")
  tab.click("Tue 2")
  expect shows(tab, "B1, Tue 2 10:00")
  tab.click("Clear period")
  expect shows(tab, "Z1, Fri 5 10:00")
}

test "the foggy week's fog is one row, whose minutes last until late at night" {
  tab = open_tab("/")
  tab.click("By reason")
  tab.click("Trace Fog at EDI")
  expect tab.texts(css(".trace dd")) == ["1,134", "5,213", "6,347", "12", "80"]
  expect tab.has_text(css(".last"), "TN185, which left on Tue 5 at 23:23.")
  tab.click("Fit all days")
  expect tab.count(css("[data-kin]:not([data-kin=stranger])")) == 92
}

test "a row follows the turn times" {
  tab = choose_fog()
  set_turns(tab, 20)
  expect traced(tab) == "Fog 80 75 155 2 2 A B C"
}

test "a row that the turn times take out of the ranking doesn't come back with them" {
  tab = open_four_flights()
  tab.click("By reason")
  tab.click("Trace No reason given")
  expect traced(tab) == "No reason given 5 0 5 1 0 C"
  set_turns(tab, 60)
  set_turns(tab, 30)
  expect traced(tab) == "" and tab.is_visible("Trace No reason given")
}

test "a row follows started or felt, until it leaves the ranking" {
  tab = open_four_flights()
  brush_hours(tab, 9.2, 9.8)
  tab.click("Felt in this period")
  tab.click("By airport")
  tab.click("Trace EDI")
  expect traced(tab) == "EDI 5 30 35 2 1 A B C"
  expect delays(tab) == ["A, Mon 1 06:00: 30", "C, Mon 1 09:35: 5"]
  tab.click("Started in this period")
  expect traced(tab) == "EDI 5 0 5 1 0 C"

  tab.click("Felt in this period")
  tab.click("Trace LHR")
  expect traced(tab) == "LHR 0 5 5 1 1 B C"
  tab.click("Started in this period")
  expect traced(tab) == ""
  tab.click("Felt in this period")
  expect traced(tab) == ""
}

test "a row outlasts the periods that a drag passes through, but not one that it ends on" {
  tab = choose_fog()
  point_at_hour(tab, 3.5)
  tab.pointer_down()
  point_at_hour(tab, 4.5)
  expect traced(tab) == ""
  point_at_hour(tab, 6.5)
  tab.pointer_up()
  expect traced(tab) == "Fog 60 90 150 1 2 A B C"

  match each("chart", "slider", "ruler") {
    "chart" => brush_hours(tab, 9.2, 9.8)
    "slider" => tab.press_in("Last hour", "left")
    else => {
      tab.point_at(css(".ruler"), tab.bounding_box(css(".ruler")).width - 10.0, 8.0)
      tab.pointer_down()
      tab.pointer_up()
    }
  }

  tab.click("Clear period")
  expect traced(tab) == ""
}
