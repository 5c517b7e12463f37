import test_tabs { css }
import ./steps { open_example }

with test_tabs

test "shorter turns make less of the delay inherited, and are remembered" {
  tab = open_example()
  tab.click("Turn times")
  tab.type("A plane needs", "20")
  tab.type("A crew needs", "22")
  tab.click("Apply")

  // XY3 waits 40 for its plane and XY4 32 for its crew. XY5's crew is now ready last, at 37.
  expect tab.texts(css(".summary dd")) == ["40", "69", "104", "121"]
  tab.reload()
  tab.click("How it works")
  expect tab.has_text(css(".method"), "ready 20 minutes after it arrives, and a crew after 22,")
  tab.press("escape")
  expect tab.texts(css(".trace h2")) == ["XY1 EDI–LCY"]
}

test "a turn that's blank, out of range or abandoned changes nothing" {
  tab = open_example()
  tab.click("Turn times")
  tab.type("A crew needs", "5")
  for typed in ["", "-5", "601"] {
    tab.type("A plane needs", typed)
    tab.click("Apply")
  }

  tab.press("escape")
  expect tab.texts(css(".summary dd")) == ["95", "35", "83", "100"]
  tab.click("Turn times")
  expect (tab.value("A plane needs"), tab.value("A crew needs")) == ("30", "25")
}

test "how it works explains the groupings" {
  tab = open_example()
  tab.click("How it works")
  terms = tab.texts(css(".method dt"))
  expect ["By reason", "By airport", "Tracing a row"].all(term => terms.has(term))
}
