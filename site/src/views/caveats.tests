import json
import test_tabs { BrowserTab, css, open_tab }
import ../input/reader { read_sheet }
import ../source { Settings }
import ./steps { headings, paste_field, sheet_of, trace_sheet }

with test_tabs

test "rows that were left out and connections that look wrong stay on show" {
  tab = open_tab("/")
  expect tab.count(css(".caveats")) == 0
  trace_sheet(tab, """
    {headings},from,to
    Z1,N1,X,2027-03-01 10:00Z,11:00Z,10:30Z,11:30Z,EDI,DUB
    Z2,N2,X,2027-03-01 11:00Z,12:00Z,11:20Z,12:20Z,DUB,EDI
    Z3,N1,,2027-03-01 09:00Z,10:00Z,13:00Z,14:00Z,DUB,EDI
    Z4,N1,,2027-03-01 15:00Z,16:00Z,,,EDI,AMS
    Z5,N1,,2027-03-01 17:00Z,18:00Z,17:00Z,18:00Z,AMS,EDI
    """)
  tab.click("4 things to check in your flights")
  expect tab.texts(css(".caveats li")) == [
    "Line 5 was left out. It has no actual times, so it's taken as canceled.",
    "Z2, Mon 1 11:00: crew X was still on Z1, so it passes on no delay.",
    "Z3, Mon 1 09:00: plane N1 came off Z1, which wasn't planned to go first, so it passes on no delay.",
    "Z5, Mon 1 17:00: plane N1 last landed at EDI, and not AMS. A flight may be missing.",
  ]
  expect tab.is_visible("Times are UTC")
}

test "of two rows for one flight the first is kept, but one under another aircraft counts too" {
  tab = open_tab("/")
  trace_sheet(tab, """
    date,flight,aircraft,std,sta,atd,ata
    2027-03-01,A,N,06:00,07:00,07:00,08:00
    2027-03-01,A,N,06:00,07:00,06:10,07:10
    2027-03-01,A,M,06:00,07:00,06:20,07:20
    """)
  expect tab.texts(css(".summary dd")) == ["0", "0", "80", "0"]
  expect tab.texts(css(".aircraft")) == ["M", "N"]
  tab.click("1 thing to check in your flights")
  expect tab.texts(css(".caveats li"))
    == ["Line 3 was left out. It repeats an earlier row's flight."]
}

test "a delay of 22 hours that has no date counts as none, and is pointed out" {
  tab = open_tab("/")
  trace_sheet(tab, sheet_of(["A,N,X,2027-03-01 08:00,09:00,06:00,07:00"]))
  expect tab.is_visible("0 min of departure delay")
  tab.click("1 thing to check in your flights")
  expect tab.texts(css(".caveats li"))
    == ["A, Mon 1 08:00: left 120 minutes early, so its actual departure may be on the wrong day."]

  trace_sheet(tab, sheet_of(["A,N,X,2027-03-01 08:00,09:00,2027-03-02 06:00,07:00"]))
  expect tab.texts(css(".summary dd")) == ["0", "0", "1,320", "0"]
  expect tab.texts(css(".caveats li"))
    == ["A, Mon 1 08:00: left 1,320 minutes late, so its actual departure may be on the wrong day."]
}

test "a flight that left over an hour early is pointed out, and stays in the week" {
  tab = open_tab("/")
  trace_sheet(tab, sheet_of([
    "A,N,X,2027-03-01 08:00,09:00,07:00,08:00",
    "B,M,Y,2027-03-01 08:00,09:00,06:59,08:00",
    "C,P,Z,2027-03-01 23:30,00:40,2027-03-01 00:20,01:30",
  ]))
  expect tab.texts(css(".aircraft")) == ["M", "N", "P"]
  tab.click("2 things to check in your flights")
  expect tab.texts(css(".caveats li")) == [
    "C, Mon 1 23:30: left 1,390 minutes early, so its actual departure may be on the wrong day.",
    "B, Mon 1 08:00: left 61 minutes early, so its actual departure may be on the wrong day.",
  ]
}

test "after a swap, the wait beyond the credited plane's lateness is new, and is pointed out" {
  tab = open_tab("/")
  trace_sheet(tab, sheet_of([
    "A,M,X,2027-03-01 07:35,08:35,08:25,09:25",
    "B,N,Y,2027-03-01 08:50,09:50,08:55,09:55",
    "C,N,X,2027-03-01 09:00,10:00,10:00,11:00",
  ]))
  tab.click("C, Mon 1 09:00")
  expect tab.texts(css(".trace dd")) == ["5", "0", "55", "0"]
  tab.click("1 thing to check in your flights")
  expect tab.texts(css(".caveats li")) == [
    "C, Mon 1 09:00: plane N wasn't due in on B until after that, so waiting for it may count as new.",
  ]
}

test "a saved sheet that's refused isn't said to have lost just one line" {
  tab = open_tab("/")
  tab.store(:local, "knock-on", json.encode(Settings {
    pasted: "{headings}\n\"",
    shows_pasted: true,
  }))

  tab.reload()
  expect tab.texts(css(".caveats"))
    == ["None of your flights could be read. Line 2: This isn't valid CSV: a quote isn't closed."]
}

test "if a saved sheet gives no flights for any reason, that shows, and the text can be mended" {
  row = "Z1,N1,X,2027-03-01 10:00,11:00,10:30,11:30"
  pasted = each("oops", "{headings},\"\n{row},\"\n{row}", "{headings}\n{row.replace("N1", "-")}")
  tab = open_tab("/")
  tab.store(:local, "knock-on", json.encode(Settings { pasted, shows_pasted: true }))
  tab.reload()
  expect tab.screen().contains(read_sheet(pasted).problems[0].message)
  tab.click("Paste flights")
  expect tab.value(paste_field) == pasted
}

// Traces a flight that's planned for 06:00 to 07:00, and returns what there is to check.
fn doubts_if_flown(tab: BrowserTab, left: Str, landed: Str) -> List<Text> {
  row = "2027-03-01,A,N,06:00,07:00,{left},{landed}"
  trace_sheet(tab, sheet_of([row], "date,flight,aircraft,std,sta,atd,ata"))
  if tab.count(css(".caveats")) == 0 { return [] }
  if tab.attribute(css(".caveats"), "open") is none { tab.click(css(".caveats summary")) }
  tab.texts(css(".caveats li"))
}

test "a flight that left over 720 minutes late is pointed out, and counts in full" {
  set_time_limit(120s)

  tab = open_tab("/")
  expect doubts_if_flown(tab, "18:00", "19:00") == []
  expect tab.texts(css(".summary dd")) == ["0", "0", "720", "0"]
  for (left, landed, late) in [("18:01", "19:01", "721"), ("2027-03-11 06:05", "07:05", "14,405")] {
    expect doubts_if_flown(tab, left, landed) == [
      "A, Mon 1 06:00: left {late} minutes late, so its actual departure may be on the wrong day.",
    ]
    expect tab.texts(css(".summary dd")) == ["0", "0", late, "0"]
  }
}

test "a flight that lost over 720 minutes en route is pointed out, and counts in full" {
  set_time_limit(120s)

  tab = open_tab("/")
  expect doubts_if_flown(tab, "06:05", "19:05") == []
  for (landed, lost) in [("19:06", "721"), ("2027-03-02 07:05", "1,440")] {
    expect doubts_if_flown(tab, "06:05", landed) == [
      "A, Mon 1 06:00: lost {lost} minutes en route, so its actual arrival may be on the wrong day.",
    ]
    expect tab.texts(css(".verdict"))
      == ["Left 5 min late, all of it new. It lost {lost} min en route."]
  }
}

test "a flight that lost a day at the gate and another en route is pointed out for both" {
  tab = open_tab("/")
  expect doubts_if_flown(tab, "2027-03-02 06:05", "2027-03-03 07:05") == [
    "A, Mon 1 06:00: left 1,445 minutes late, so its actual departure may be on the wrong day.",
    "A, Mon 1 06:00: lost 1,440 minutes en route, so its actual arrival may be on the wrong day.",
  ]
  expect tab.texts(css(".summary dd")) == ["0", "0", "1,445", "0"]
}

test "a flight that's pointed out for leaving early says how early" {
  (left, landed, doubts, verdict) =
    each(("04:00", "05:00", 1, "Left 120 min early."), ("05:00", "06:00", 0, "Left on time."))
  tab = open_tab("/")
  expect doubts_if_flown(tab, left, landed).size == doubts
  expect tab.is_visible("0 min of departure delay")
  tab.click("A, Mon 1 06:00")
  expect tab.texts(css(".verdict")) == [verdict]
}
