import test_tabs { css, open_blank_tab, open_tab }
import ./views/steps {
  choose_week, drop_sheet, headings, open_example, open_noted, open_wide_tab, sheet_of, trace_sheet,
}

with test_tabs

test "the page opens on an invented week, with a lane for each aircraft" {
  tab = open_tab("/")
  expect tab.texts(css(".aircraft")).map(it => it.replace("G-TRN", "")).join("") == "ABCDEFGHJKLM"
  expect tab.count(css(".bar.new")) > 0 and tab.count(css(".bar.crew")) > 0
  expect tab.texts(css(".trace header .badge")) == ["Fog at EDI"]
}

test "the foggy week's summary has its delay, and its inherited, new and absorbed minutes" {
  tab = open_tab("/")
  expect tab.is_visible("10,428 min of departure delay")
  expect tab.texts(css(".summary dd")) == ["7,018", "1,033", "2,377", "4,796"]
}

test "the page and its ranking fit a phone" {
  tab = open_tab("/")
  tab.resize(390, 400)
  tab.reload()
  expect tab.bounding_box(css(".masthead")).y == 0.0
  expect not tab.overflows_horizontally(css("html"))
  expect not tab.overflows_horizontally(css(".ranking"))
  expect tab.count(css(".tick")) <= 5
}

test "on a phone, a reason's own minutes go under its name, and a day's button has just its date" {
  tab = open_example()
  tab.resize(390, 800)
  tab.click("By reason")
  expect tab.texts(css(".ranking th")) == ["Reason", "Knock-on", "Total"]
  expect tab.texts(css(".ranking .row-link, .ranking small, .ranking td:not(:first-child)"))[..4]
    == ["Fog", "60 own · 1 delay · hit 3 flights", "115", "175"]
  expect tab.texts(css(".days button")) == ["5"]
}

test "a traced reason or airport fits a phone, however long its name" {
  long = "Mmm".repeat(100)
  row = "A,N,X,{long},{long},06:00,07:00,07:00,08:00,{long}"
  tab = open_noted([row])
  tab.resize(390, 800)
  for grouping in ["By reason", "By airport"] {
    tab.click(grouping)
    tab.click(css(".ranking .row-link"))
    for part in ["html", ".ranking", ".trace", ".delays"] {
      expect not tab.overflows_horizontally(css(part))
    }
  }
}

test "a first visit in a short window opens at the top" {
  tab = open_blank_tab()
  tab.resize(390, 400)
  tab.visit("/")
  expect tab.bounding_box(css(".masthead")).y == 0.0
}

test "another week keeps the grouping, started or felt and lit lanes only, but not the period" {
  tab = open_wide_tab()
  kept = ["By airport", "Felt in this period", "Lit lanes only"]
  for button in kept { tab.click(button) }
  tab.click("Tue 5")
  choose_week(tab, "Storms in the south (invented)")
  expect kept.all(button => tab.attribute(button, "aria-pressed") == "true")
  expect tab.attribute("Tue 5", "aria-pressed") == "false" and not tab.is_visible("Clear period")
  expect tab.is_visible("4,253 min of departure delay")
  expect tab.texts(css("[data-kin=chosen] .code")) == ["TN139"]
  expect tab.texts(css(".aircraft")) == ["G-TRNF"]
}

test "a week with no delays says so" {
  tab = open_tab("/")
  trace_sheet(tab, sheet_of(["Z1,N1,X,2027-03-01 10:00,11:00,09:55,10:50"]))
  expect tab.is_visible("No delays") and tab.is_visible("0 min of departure delay")
  tab.click("Z1, Mon 1 10:00")
  expect tab.texts(css(".verdict")) == ["Left on time."]
}

test "saved settings that are damaged, or have no flights, still give a page" {
  tab = open_tab("/")
  tab.store(:local, "knock-on", each("oops", `{"pasted":"oops","shows_pasted":true}`))
  tab.reload()
  trace_sheet(tab, sheet_of(["Z1,N1,X,2027-03-01 10:00,11:00,10:20,11:20"]))
  expect tab.is_visible("20 min of departure delay")
}

test "the page survives random use" {
  set_time_limit(120s)

  expect open_example().run_random_steps(80) succeeds
}

// Each day, each of 180 planes starts 20 minutes late, and has no slack in its eight flights.
test "a week of ten thousand flights adds up" {
  set_time_limit(120s)

  var text = "{headings}"
  for plane in 0..180 {
    for turn in 0..7 * 8 {
      (date, hour) = ("2027-03-0{turn / 8 + 1}", 10 + turn % 8)
      text += "\nF{plane}-{hour},N{plane},C{plane},{date} {hour}:00,{hour}:30,{hour}:20,{hour}:50"
    }
  }

  tab = open_tab("/")
  drop_sheet(tab, text)
  tab.click("Trace the delays")
  expect tab.texts(css(".summary dd")) == ["176,400", "0", "25,200", "21,600"]
}

// The same week, but each flight adds a minute to the last one's delay, and has a note of its own.
test "ten thousand reasons can be ranked, traced and downloaded, as can an airport with them all" {
  set_time_limit(180s)

  var text = "{headings},from,note"
  for plane in 0..180 {
    for turn in 0..7 * 8 {
      (date, hour, late) = ("2027-03-0{turn / 8 + 1}", 10 + turn % 8, 1 + turn % 8)
      times = "{date} {hour}:00,{hour}:30,{hour}:0{late},{hour}:3{late}"
      text += "\nF{plane}-{hour},N{plane},,{times},EDI,Note {(179 - plane).zero_pad(3)} {turn}"
    }
  }

  tab = open_tab("/")
  drop_sheet(tab, text)
  tab.click("Trace the delays")
  tab.click("By reason")
  expect tab.texts(css(".ranking .row-link"))[..3] == ["Note 000 0", "Note 000 16", "Note 000 24"]
  tab.click("Trace Note 000 16")
  expect tab.texts(css(".trace dd")) == ["1", "7", "8", "1", "7"]
  tab.click("Download the ranking as CSV")
  expect tab.downloads()[0].text().lines().size == 1 + 10_080

  tab.click("By airport")
  tab.click("Trace EDI")
  expect tab.texts(css(".trace dd")) == ["10,080", "35,280", "45,360", "10,080", "8,820"]

  // Only the rows in view are drawn, and the Tab key brings on the rest.
  tab.focus("Trace F0-10, Mon 1 10:00")
  for _ in 0..30 { tab.press("tab") }
  tab.press("enter")
  expect tab.texts(css(".trace h2")) == ["F30-10 EDI–"]
}
