import test_tabs { css, open_tab, role }
import ./steps { opened }

with test_tabs

test "a house limit changes the verdicts, is kept, and can be restored" {
  tab = opened("8 flour @1")
  tab.click(role(:tab, "House limits"))
  tab.type("Greatest height", "349")
  tab.press("enter")
  tab.reload()
  expect tab.texts(css(".note")) == ["Too tall: 350 mm, with 349 mm allowed"]
  tab.click(role(:tab, "House limits"))
  tab.click("Restore the usual limits")
  tab.click("Restore")
  expect tab.texts(css(".stamp")) == ["Sound"] and tab.value("Greatest height") == "1600"
}

test "a limit that makes no sense is turned down" {
  tab = open_tab("/")
  tab.click(role(:tab, "House limits"))
  tab.type("Deck width", "0")
  tab.press("enter")
  expect tab.texts(css(".refusal")) == ["Deck width can't be 0 mm, so it's as it was."]
  expect tab.value("Deck width") == "1000"

  tab.type("Deck width", "")
  tab.focus("Deck length")
  expect tab.value("Deck width") == "1000"
}

test "one stray click doesn't lose her house limits" {
  tab = open_tab("/")
  tab.click(role(:tab, "House limits"))
  tab.type("Greatest height", "1400")
  tab.press("enter")
  tab.click("Restore the usual limits")
  tab.press("escape")
  expect tab.value("Greatest height") == "1400"
}

test "Ctrl+Z doesn't add an old figure to the one that a refusal has put back" {
  tab = open_tab("/")
  tab.click("House limits")
  tab.focus("Greatest height")
  for key in ["ctrl+a", "backspace", "0", "enter", "ctrl+z"] { tab.press(key) }
  expect tab.value("Greatest height") == "1600"
}

test "Ctrl+Z takes back what she's typing in a limit, and leaves the sheet alone" {
  tab = opened("8 flour @1")
  tab.click("House limits")
  tab.focus("Greatest height")
  for key in ["end", "backspace", "ctrl+z"] { tab.press(key) }
  expect tab.value("Greatest height") == "1600" and tab.is_focused("Greatest height")
  expect tab.texts(css(".stamp")) == ["Sound"]
}
