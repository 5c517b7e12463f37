import test_tabs { BrowserTab, css, open_tab, role }
import ./steps {
  choose_week, drop_sheet, headings, open_example, paste_field, paste_sheet, ranking, sheet_of,
  trace_sheet,
}

with test_tabs

const one_flight = "Z1,N1,,2027-03-01 10:00,11:00,10:20,11:20"

test "pasted flights outlast a reload, and a visit to an invented week" {
  tab = open_example()
  tab.reload()
  expect tab.texts(css(".aircraft")) == ["G-ONE", "G-TWO"]
  choose_week(tab, "Storms in the south (invented)")
  tab.reload()
  expect tab.is_visible("Storms in the south") and tab.count(css(".aircraft")) == 12
  choose_week(tab, "Your flights")
  expect tab.texts(css(".aircraft")) == ["G-ONE", "G-TWO"]
}

test "the dialog says what it will leave out, and closing it keeps the draft and the week" {
  tab = open_tab("/")
  tab.click("Paste flights")
  expect tab.is_disabled("Trace the delays")
  draft = "{headings}\n{one_flight}\nZ2,N1,,2027-03-01 12:00,13:00,,"
  tab.type(paste_field, draft)
  expect tab.is_visible("Found 1 flight. 1 has no crew to follow. 1 row will be left out:")
  expect tab.texts(css(".problems li")) == [
    "Line 3. It has no actual times, so it's taken as canceled. Z2,N1,,2027-03-01 12:00,13:00,,",
  ]
  tab.click("Cancel")
  expect tab.count(css(".aircraft")) == 12
  tab.click("Paste flights")
  expect tab.value(paste_field) == draft
}

test "the dialog won't trace a sheet whose rows of headings differ, and quotes the later one" {
  tab = open_tab("/")
  paste_sheet(tab, "{headings}\n{one_flight}\nflight,aircraft,crew,std,atd,sta,ata")
  expect tab.is_visible("No flights yet.") and tab.is_disabled("Trace the delays")
  expect tab.texts(css(".problems li")) == [
    "Line 3. Its headings differ from the first row's. Give every export the same columns, in the same order. flight,aircraft,crew,std,atd,sta,ata",
  ]
}

const with_take_offs: List<Text> = [
  "2027-03-01,A,N,EDI,LHR,06:00,07:00,06:00,06:12,08:00",
  "2027-03-01,B,N,LHR,EDI,07:30,08:30,08:30,08:44,09:30",
]

test "a column of take-off times isn't the destination" {
  (to, take_off, row) = each(
    ("arr", "T/O", "En route, no airport given"),
    ("destination", "T/O", "En route to LHR"),
    ("TO", "t.o.", "En route to LHR"),
  )
  tab = open_tab("/")
  trace_sheet(
    tab,
    sheet_of(with_take_offs, "date,flight,aircraft,from,{to},std,sta,atd,{take_off},ata"),
  )
  tab.click("By airport")
  expect ranking(tab) == ["{row} | 0 | 60 | 60"]
  expect tab.count(css(".bar")) == 2 and tab.count(css(".caveats")) == 0
}

test "the dialog counts the rows that it has no room to list, and the page lists them all" {
  tab = open_tab("/")
  trace_sheet(tab, sheet_of([one_flight] + List.filled(53, "oops")))
  tab.click("53 things to check in your flights")
  expect tab.count(css(".caveats li")) == 53
  tab.click("Paste flights")
  expect tab.texts(css(".problems li"))[49..]
    == ["Line 52. It has no planned departure. oops", "And 3 more."]
}

test "a file can be dropped in, unless it isn't text" {
  tab = open_tab("/")
  tab.add_file("week.xlsx", "application/zip", [0x50, 0xff, 0xfe])
  tab.add_file("week.csv", "text/csv", "{headings}\n{one_flight}".bytes)
  tab.click("Paste flights")
  tab.drop_files(css(".paste-zone"), ["week.xlsx"])
  expect tab.is_visible("That file isn't UTF-8 text. Save it as CSV, or copy its cells.")
  tab.drop_files(css(".paste-zone"), ["week.csv"])
  tab.click("Trace the delays")
  expect tab.texts(css(".aircraft")) == ["N1"]
}

test "the dialog quotes a bad row from a file whose lines end as an old Mac's do" {
  tab = open_tab("/")
  drop_sheet(tab, "{headings}\r{one_flight}\roops\r")
  expect tab.texts(css(".problems li")) == ["Line 3. It has no planned departure. oops"]
}

test "flights open even if they can't be saved" {
  tab = open_tab("/")
  tab.set_storage_full(true)
  trace_sheet(tab, sheet_of([one_flight]))
  expect tab.texts(css(".aircraft")) == ["N1"]
}

test "two tabs keep their own weeks, and one doesn't erase what the other pasted" {
  other = open_tab("/")
  tab = open_example()
  choose_week(other, "An ordinary week (invented)")
  expect tab.count(css(".aircraft")) == 2
  other.reload()
  choose_week(other, "Your flights")
  expect other.count(css(".aircraft")) == 2
}

test "going back to its own flights in an old tab doesn't erase newer ones" {
  older = open_example()
  choose_week(older, "An ordinary week (invented)")
  newer = open_tab("/")
  trace_sheet(newer, sheet_of([one_flight]))
  choose_week(older, "Your flights")
  newer.reload()
  expect newer.texts(css(".aircraft")) == ["N1"]
}

type Act = invented_week | own_flights | turn_times | abandoned_draft

fn act_in(tab: BrowserTab, act: Act) {
  targets: List<Text> = match act {
    :invented_week => ["Week", "An ordinary week (invented)"]
    :own_flights => ["Week", role(:option, "Your flights")]
    :turn_times => ["Turn times", "Apply"]
    :abandoned_draft => ["Paste flights", "Clear", "Fill in an example", "Cancel"]
  }

  for target in targets { tab.click(target) }
}

test "only tracing a sheet changes which one is saved" {
  set_time_limit(120s)

  older = open_example()
  newer = open_tab("/")
  trace_sheet(newer, sheet_of([one_flight]))
  for act in Act.all + Act.all.reversed() {
    act_in(older, act)
    expect newer.stored(:local, "knock-on") is some(saved) and saved.contains(one_flight)
  }

  act_in(older, :own_flights)
  expect older.texts(css(".aircraft")) == ["G-ONE", "G-TWO"]
}

test "the Tab key leaves the field, and Clear makes room for another week" {
  tab = open_example()
  tab.click("Paste flights")
  tab.press("tab")
  expect tab.is_focused("Choose a file")
  tab.click("Clear")
  expect tab.value(paste_field) == "" and tab.is_disabled("Trace the delays")
}
