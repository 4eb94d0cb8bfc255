import test_tabs { css, open_tab }
import ./steps { opened }

with test_tabs

test "a note opens its arithmetic beside a side view, and closes it again" {
  tab = open_tab("/")
  note = css("[aria-label='Pallet A'] .note")
  tab.click(note)
  expect tab.texts(css(".working dd")) == ["9 kg", "96 kg", "48 kg", "153 kg", "96 kg", "57 kg"]
  expect tab.texts(css(".plate .crushed .caption")) == ["8 eggs"]
  expect tab.texts(css(".plate .accent-pressing .caption")) == ["8 pasta", "8 flour", "6 crisps"]
  tab.click(note)
  expect tab.count(css(".plate")) == 0
  tab.click(note)
  tab.click("Close the arithmetic")
  expect tab.count(css(".plate")) == 0
}

test "an open plate follows the sheet as it's edited" {
  tab = opened("12 flour @1")
  tab.click(css(".note"))
  expect tab.texts(css(".step-outcome dd")) == ["80 mm"]
    and tab.texts(css(".guide text")) == ["100 mm"]
  expect tab.count(css(".spot")) == 12

  // Sixteen lie four by four, which is 1600 mm long.
  tab.type("Build sheet", "16 flour @1")
  expect tab.texts(css(".step-outcome dd")) == ["180 mm"]
  tab.type("Build sheet", "10 flour @1")
  expect tab.count(css(".plate")) == 0
}

test "the layers are drawn to scale, each standing on the last" {
  tab = open_tab("/")
  tab.click(css("[aria-label='Pallet A'] .note"))
  middles = ["8 tinned tomatoes", "8 eggs", "6 crisps"].map(
    name => tab.bounding_box(css(".caption", text: name)).y
  )

  // The eggs' middle is 185 mm above the tomatoes' middle, and the crisps' is 865 mm above it.
  share = F64(middles[0] - middles[1]) / F64(middles[0] - middles[2])
  expect (share - 185.0 / 865.0).abs() < 0.01 and middles[2] < middles[0]
}
