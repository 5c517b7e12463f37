import test_tabs { css, open_tab }

with test_tabs

test "the page opens on an invented week, with a lane for each aircraft" {
  tab = open_tab("/")
  expect tab.texts(css(".aircraft")).map(it => it.replace("G-TRN", "")).join("") == "ABCDEFGHJKLM"
  expect tab.count(css(".bar.new")) > 0 and tab.count(css(".bar.crew")) > 0
}
