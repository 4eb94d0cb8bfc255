import test_tabs { open_tab, role, wait }

with test_tabs

test "Undo takes back a burst of typing at a time" {
  tab = open_tab("/")
  tab.type("Build sheet", "8 flr @1")
  wait(3s)
  for key in ["left", "left", "left", "left", "o", "u"] { tab.press(key) }
  expect tab.value("Build sheet") == "8 flour @1"
  tab.click("Undo")
  expect tab.value("Build sheet") == "8 flr @1"
}

test "Undo shows the carton list if that's what it changes" {
  tab = open_tab("/")
  tab.click(role(:tab, "Cartons"))
  tab.type("Carton list", "")
  tab.click(role(:tab, "Sheet"))
  tab.click("Undo")
  expect tab.value("Carton list").contains("eggs")
}
