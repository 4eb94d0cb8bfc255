import test_tabs { BrowserTab, css, open_tab, role }
import ./steps { noted_lines, opened }

with test_tabs

fn set_limit(tab: BrowserTab, label: Str, figure: Int) {
  tab.type(label, "{figure}")
  tab.press("enter")
}

test "a house limit changes the verdicts, is kept, and can be restored" {
  tab = opened("8 flour @1")
  tab.click(role(:tab, "House limits"))
  set_limit(tab, "Greatest height", 349)
  tab.reload()
  expect tab.texts(css(".note")) == ["Too tall: 350 mm, with 349 mm allowed"]
  tab.click(role(:tab, "House limits"))
  tab.click("Restore the usual limits")
  tab.click("Restore")
  expect tab.texts(css(".stamp")) == ["Sound"] and tab.value("Greatest height") == "1600"
}

test "a limit that makes no sense is turned down" {
  tab = open_tab("/")
  tab.click(role(:tab, "House limits"))
  set_limit(tab, "Deck width", 0)
  expect tab.texts(css(".refusal")) == ["Deck width can't be 0 mm, so it's as it was."]
  expect tab.value("Deck width") == "1000"

  tab.type("Deck width", "")
  tab.focus("Deck length")
  expect tab.value("Deck width") == "1000"
}

test "one stray click doesn't lose her house limits" {
  tab = open_tab("/")
  tab.click(role(:tab, "House limits"))
  set_limit(tab, "Greatest height", 1400)
  tab.click("Restore the usual limits")
  tab.press("escape")
  expect tab.value("Greatest height") == "1400"
}

test "Ctrl+Z doesn't add an old figure to the one that a refusal has put back" {
  tab = open_tab("/")
  tab.click("House limits")
  tab.focus("Greatest height")
  for key in ["ctrl+a", "backspace", "0", "enter", "ctrl+z"] { tab.press(key) }
  expect tab.value("Greatest height") == "1600"
}

test "Ctrl+Z takes back what she's typing in a limit, and leaves the sheet alone" {
  tab = opened("8 flour @1")
  tab.click("House limits")
  tab.focus("Greatest height")
  for key in ["end", "backspace", "ctrl+z"] { tab.press(key) }
  expect tab.value("Greatest height") == "1600" and tab.is_focused("Greatest height")
  expect tab.texts(css(".stamp")) == ["Sound"]
}

test "a pallet is sound at exactly the ledge's limit, and with its own weight and height counted" {
  set_time_limit(120s)
  tab = opened("Route: Deli\nPallet A\n4 flour for Deli\n10 flour for Deli")
  tab.click(role(:tab, "House limits"))
  for (setting, failing, passing, note) in [
    (
      "Overhang past the layer beneath",
      199,
      200,
      "Overhang: 200 mm past line 3, with 199 mm allowed",
    ),
    ("Pallet weight", 583, 582, "Too heavy: 751 kg, with 750 kg allowed"),
    ("Pallet height", 1201, 1200, "Too tall: 1601 mm, with 1600 mm allowed"),
  ] {
    set_limit(tab, setting, failing)
    expect tab.texts(css("{noted_lines}, .note")) == ["4", note]
    set_limit(tab, setting, passing)
    expect tab.texts(css(".stamp")) == ["Sound"]
  }
}
