import test_tabs { BrowserTab, open_tab }
import ./steps { paste_field }

with test_tabs

const own_sheet = """
  date,flight,aircraft,std,sta,atd,ata
  2027-03-01,A,N,06:00,08:00,06:05,08:05
  Date,Flt,Tail,STD,STA,ATD,ATA
  2027-03-02,B,N,06:00,08:00,06:10,08:10
  """

const other_sheet = "date,flight,aircraft,std,sta,atd,ata\n2027-03-01,C,M,06:00,08:00,06:05,08:05"

fn leave_dialog_with(tab: BrowserTab, text: Str, button: Str) {
  tab.click("Paste flights")
  tab.type(paste_field, text)
  tab.click(button)
}

fn trace_sheet(tab: BrowserTab, text: Str) { leave_dialog_with(tab, text, "Trace the delays") }

fn open_foggy_week(tab: BrowserTab) {
  tab.click("Week")
  tab.click("A foggy Tuesday (invented)")
}

fn asks_before_reload(tab: BrowserTab) -> Bool {
  tab.reload()
  tab.browser_messages().has("Leave site?")
}

test "after Clear and Cancel, the browser still asks about a traced sheet that isn't saved" {
  set_time_limit(120s)

  (is_storage_full, is_replaced, shows_invented, asks) = each(
    (true, false, false, true),
    (true, false, true, true),
    (false, true, false, true),
    (false, false, false, false),
  )
  tab = open_tab("/")
  tab.set_storage_full(is_storage_full)
  trace_sheet(tab, own_sheet)
  if is_replaced { trace_sheet(open_tab("/"), other_sheet) }
  for button in ["Paste flights", "Clear", "Cancel"] { tab.click(button) }
  if shows_invented { open_foggy_week(tab) }
  expect asks_before_reload(tab) == asks
}
