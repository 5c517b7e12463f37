import test_tabs { css, open_tab }

with test_tabs

test "the page opens on an invented week, with a lane for each aircraft" {
  tab = open_tab("/")
  expect tab.texts(css(".aircraft")).map(it => it.replace("G-TRN", "")).join("") == "ABCDEFGHJKLM"
  expect tab.count(css(".bar.new")) > 0 and tab.count(css(".bar.crew")) > 0
  expect tab.texts(css(".trace header .badge")) == ["Fog at EDI"]
}

test "the page and its ranking fit a phone" {
  tab = open_tab("/")
  tab.resize(390, 400)
  tab.reload()
  expect tab.bounding_box(css(".masthead")).y == 0.0
  expect not tab.overflows_horizontally(css("html"))
  expect not tab.overflows_horizontally(css(".ranking"))
  expect tab.count(css(".tick")) <= 5
}
