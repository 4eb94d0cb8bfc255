import test_tabs { css, open_tab, role }
import ../samples { Folder }
import ./steps { opened }

with test_tabs

const monday = Folder.monday.original().sheet

const with_a_swapped = monday.replace(
  "8 eggs for Hill School\n8 pasta for Hill School\n8 flour for Hill School",
  "8 flour for Hill School\n8 pasta for Hill School\n8 eggs for Hill School",
)

test "a swap can be accepted, and undone" {
  tab = open_tab("/")
  expect tab.texts(css(".offer p")) == [
    "Swap lines 6 and 8? That makes the pallet sound.",
    "Swap lines 12 and 14? That makes the pallet sound.",
  ]

  tab.click("Accept the swap of lines 6 and 8")
  expect tab.value("Build sheet") == with_a_swapped
  expect tab.texts(css(".stamp")) == ["Sound", "To correct", "Sound"]
  tab.click("Copy sheet")
  expect tab.copied() == with_a_swapped
  tab.click("Undo the swap of lines 6 and 8")
  expect tab.value("Build sheet") == monday and tab.count(css(".made")) == 0
}

test "the mark runs from one of its lines to the other" {
  tab = open_tab("/")
  mark = tab.bounding_box(css("[aria-label='Pallet A'] .transposition"))
  first = tab.bounding_box(css(".typed", text: "8 eggs for Hill School"))
  second = tab.bounding_box(css(".typed", text: "8 flour for Hill School"))
  expect first.y < mark.y < first.y + first.height
  expect second.y < mark.y + mark.height < second.y + second.height
}

test "undoing one pallet's swap keeps a later one on another pallet" {
  tab = open_tab("/")
  tab.click("Accept the swap of lines 12 and 14")
  tab.click("Accept the swap of lines 6 and 8")
  tab.click("Undo the swap of lines 12 and 14")
  expect tab.value("Build sheet") == with_a_swapped
}

test "two swaps on one pallet are undone in turn, though a limit has changed since" {
  set_time_limit(120s)
  sheet = "1. 8 flour @2 # a\n  2) flour x8 @1  \n- 8 flour @3 # c"
  tab = opened(sheet)
  tab.click(css(".offer button"))
  halfway = tab.value("Build sheet")
  tab.click(css(".offer button"))
  expect tab.value("Build sheet") == "1. 8 flour @3 # c\n  2) 8 flour @2 # a  \n- flour x8 @1"
  expect tab.is_visible("Passed for loading")

  tab.click(role(:tab, "House limits"))
  tab.type("Greatest height", "349")
  tab.press("enter")
  expect tab.is_visible("Returned for correction")
  tab.click(css(".made button"))
  tab.click(role(:tab, "Sheet"))
  expect tab.value("Build sheet") == halfway
  tab.click(css(".made button"))
  expect tab.value("Build sheet") == sheet and tab.count(css(".made")) == 0
}

test "after more typing, Undo takes back the typing and then the swap" {
  tab = open_tab("/")
  expect tab.is_disabled("Undo")
  tab.click("Accept the swap of lines 6 and 8")
  tab.type("Build sheet", "8 flour @1")
  expect tab.count(css(".made")) == 0

  tab.click("Undo")
  expect tab.value("Build sheet") == with_a_swapped and tab.count(css(".made")) == 1
  tab.click("Undo")
  expect tab.value("Build sheet") == monday
  tab.click("Redo")
  tab.click("Redo")
  expect tab.value("Build sheet") == "8 flour @1" and tab.is_disabled("Redo")
}

test "Undo can't erase what was typed in another tab" {
  tab = open_tab("/")
  tab.click("Accept the swap of lines 6 and 8")
  open_tab("/").type("Build sheet", "# Tuesday\nPallet A\n8 flour @1")
  expect tab.value("Build sheet") == "# Tuesday\nPallet A\n8 flour @1"
  expect tab.is_disabled("Undo") and tab.count(css(".made")) == 0
}

test "a swap is refused if a line would read differently in its new place" {
  // Without the label in front of it, "8." would be taken for a label.
  sheet = "1. 8. crisps @1\n8 flour @1"
  tab = opened(sheet)
  tab.click("Accept the swap of lines 1 and 2")
  expect tab.value("Build sheet") == sheet and tab.has_text(css(".toast"), "would read differently")
}

const school_run = "Route: Corner Deli, Hill School\nPallet A\n8 tinned tomatoes for School"

test "layers that give no stop can be swapped, and the swap undone after typing above it" {
  set_time_limit(120s)
  tab = opened("{school_run}\n8 crisps\n8 flour")
  expect tab.texts(css(".marked-line:has(.note) .line-number, .note"))
    == ["4", "Crushed: 96 kg on a layer that holds 40 kg"]
  expect tab.texts(css(".offer p")) == ["Swap lines 4 and 5? That makes the pallet sound."]
  expect tab.count(css(".passed-over")) == 0
  tab.click("Accept the swap of lines 4 and 5")
  expect tab.value("Build sheet") == "{school_run}\n8 flour\n8 crisps"
  expect tab.is_visible("Passed for loading")

  for key in ["ctrl+home", "enter"] { tab.press_in("Build sheet", key) }
  expect tab.texts(css(".gloss")).last() == "8 × crisps, 12 kg, stop 2, from line 4"
  tab.click("Undo the swap of lines 5 and 6")
  expect tab.value("Build sheet") == "\n{school_run}\n8 crisps\n8 flour"
}

test "the margin says if a swap is held back by a stop that isn't written" {
  set_time_limit(120s)
  tab = open_tab("/")
  sheet = "{school_run}\n8 crisps for Deli\n8 flour"
  tab.type("Build sheet", sheet)
  expect tab.count(css(".transposition")) == 0
  expect tab.texts(css(".passed-over")) == ["A swap would help if each layer gave its own stop."]

  tab.type("Build sheet", "{sheet} for Deli")
  expect tab.count(css(".transposition")) == 1 and tab.count(css(".passed-over")) == 0

  // No order would mend this overhang.
  tab.type("Build sheet", "12 flour @1\n12 flour")
  expect tab.texts(css(".stamp")) == ["To correct"] and tab.count(css(".passed-over")) == 0
}
