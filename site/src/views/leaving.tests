// When the browser asks before a tab is left.
import json
import test_tabs { BrowserTab, open_blank_tab, open_tab }
import ../source { Settings }
import ./steps { choose_week, headings, open_example, paste_field, paste_sheet, trace_sheet }

with test_tabs

const own_sheet = """
  date,flight,aircraft,std,sta,atd,ata
  2027-03-01,A,N,06:00,08:00,06:05,08:05
  Date,Flt,Tail,STD,STA,ATD,ATA
  2027-03-02,B,N,06:00,08:00,06:10,08:10
  """

const other_sheet = "date,flight,aircraft,std,sta,atd,ata\n2027-03-01,C,M,06:00,08:00,06:05,08:05"

const one_flight_sheet = "{headings}\nZ1,N1,,2027-03-01 10:00,11:00,10:20,11:20"

fn asks_before_reload(tab: BrowserTab) -> Bool {
  tab.reload()
  tab.browser_messages().has("Leave site?")
}

test "a reload asks before it drops flights that were typed and not yet traced" {
  tab = open_tab("/")
  tab.click("Paste flights")
  tab.type(paste_field, one_flight_sheet)
  tab.reload()
  expect tab.browser_messages() == ["Leave site?"]
}

test "the browser asks before a reload just when that would lose the field's text" {
  set_time_limit(120s)

  tab = open_example()
  (text, button, is_storage_full) = each(
    (one_flight_sheet, "Cancel", false),
    (one_flight_sheet, "Trace the delays", false),
    (one_flight_sheet, "Trace the delays", true),
    ("", "Cancel", false),
  )
  tab.set_storage_full(is_storage_full)
  tab.click("Paste flights")
  tab.type(paste_field, text)
  tab.click(button)
  tab.reload()
  tab.click("Paste flights")
  is_lost = text != "" and tab.value(paste_field) != text
  expect tab.browser_messages().has("Leave site?") == is_lost
}

test "after Clear and Cancel, the browser still asks about a traced sheet that isn't saved" {
  set_time_limit(120s)

  (is_storage_full, is_replaced, shows_invented, asks) = each(
    (true, false, false, true),
    (true, false, true, true),
    (false, true, false, true),
    (false, false, false, false),
  )
  tab = open_tab("/")
  tab.set_storage_full(is_storage_full)
  trace_sheet(tab, own_sheet)
  if is_replaced { trace_sheet(open_tab("/"), other_sheet) }
  for button in ["Paste flights", "Clear", "Cancel"] { tab.click(button) }
  if shows_invented { choose_week(tab, "A foggy Tuesday (invented)") }
  expect asks_before_reload(tab) == asks
}

// What becomes of the saved copy of a tab's sheet.
type Fate =
  | saved
  | no_room
  | room_too_late
  | no_room_since
  | replaced
  | replaced_and_put_back
  | erased

fn trace_own_sheet(tab: BrowserTab, fate: Fate) {
  tab.set_storage_full(fate is :no_room | :room_too_late)
  trace_sheet(tab, own_sheet)
  tab.set_storage_full(fate is :no_room | :no_room_since)
  if fate is :replaced | :replaced_and_put_back { save_elsewhere(tab, other_sheet) }
  if fate == :replaced_and_put_back { save_elsewhere(tab, own_sheet) }
  if fate == :erased { tab.store(:local, "knock-on", none) }
}

fn save_elsewhere(tab: BrowserTab, pasted: Str) {
  tab.store(:local, "knock-on", json.encode(Settings { pasted, shows_pasted: true }))
}

test "the browser asks just when a reload wouldn't bring back the traced sheet, or the draft" {
  set_time_limit(120s)

  (fate, shows_invented) = (each(Fate.all), each(false, true))
  draft = each(own_sheet, other_sheet, "")
  tab = open_blank_tab()
  save_elsewhere(tab, other_sheet)
  tab.visit("/")
  trace_own_sheet(tab, fate)
  paste_sheet(tab, draft)
  tab.click("Cancel")
  if shows_invented { choose_week(tab, "A foggy Tuesday (invented)") }
  asked = asks_before_reload(tab)

  tab.click("Paste flights")
  kept = tab.value(paste_field)
  expect asked == (kept != own_sheet or (draft != "" and kept != draft))
}
