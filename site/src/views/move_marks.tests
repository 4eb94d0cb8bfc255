// Moves as the dispatcher meets them: the offer, the carets, Accept and Undo.
import test_tabs { BrowserTab, css, open_tab }
import ./steps { open_folder, opened }

with test_tabs

const route = "Route: Corner Deli, Hill School"
const eggs = "8 eggs for School"
const flour = "10 flour for Deli # side door"
const tomatoes = "10 tinned tomatoes for School"
const crisps = "8 crisps for Deli"
const usual = "{route}\nPallet A\n{eggs}\n{flour}\nPallet B\n{tomatoes}\n{crisps}"
const sound = "That makes the pallet sound."

// Each caret, after the number of the line that it's under.
fn marked(tab: BrowserTab) -> List<Text> {
  tab.texts(css(".marked-line:has(.caret) .line-number, .caret"))
}

test "a move can be accepted, undone and redone" {
  set_time_limit(120s)
  heading = each("Pallet B", "Pallet B ambient")
  sheet = usual.replace("Pallet B", heading)
  tab = opened(sheet)
  expect tab.texts(css(".offer p")) == ["Move line 4 to Pallet B, on top of line 6? {sound}"]
  expect tab.texts(css(".marked-line:has(.offer) .line-number")) == ["4"]
  expect marked(tab) == ["6", "Line 4 would go here"] and tab.count(css(".no-offer")) == 0

  tab.click("Accept the move of line 4")
  moved = "{route}\nPallet A\n{eggs}\n{heading}\n{tomatoes}\n{flour}\n{crisps}"
  expect tab.value("Build sheet") == moved and tab.is_visible("Passed for loading")
  expect tab.texts(css(".made p")) == ["You moved a layer to Pallet B, where it's line 6."]
  expect marked(tab) == []
  tab.click("Undo")
  expect tab.value("Build sheet") == sheet and tab.count(css(".made")) == 0
  tab.click("Redo")
  expect tab.value("Build sheet") == moved and tab.count(css(".made")) == 1
}

test "the eggs go instead if the flour would overhang, or be queried" {
  set_time_limit(120s)
  tab = open_tab("/")
  for sheet in [usual.replace("B\n10", "B euro\n8"), usual.replace(crisps, "8 crisps for Corner")] {
    tab.type("Build sheet", sheet)
    expect tab.texts(css(".offer p")) == ["Move line 3 to Pallet B, on top of line 6? {sound}"]
  }
}

test "a new pallet is offered if the other one can't be used" {
  set_time_limit(120s)
  tab = open_tab("/")
  for sheet in [
    usual.replace("Pallet B", "{route}\nPallet B"),
    usual.replace("crisps", "crsps"),
    usual.replace("Pallet A", "Pallet A chilled"),
  ] {
    tab.type("Build sheet", sheet)
    expect tab.texts(css(".offer p")) == ["Move line 4 to a new pallet? {sound}"]
    expect marked(tab) == ["4", "Line 4 would go here, on a new Pallet C"]
  }

  tab.click("Accept the move of line 4")
  expect tab.value("Build sheet")
    == "{route}\nPallet A chilled\n{eggs}\n\nPallet C chilled\n{flour}\nPallet B\n{tomatoes}\n{crisps}"
  expect tab.texts(css(".stamp")) == ["Sound", "Sound", "Sound"]
}

test "a moved line loses its number, and the margin's Undo brings that back" {
  sheet = "{route}\nPallet A\n1. {eggs}\n2. {flour}\nPallet B\n1. {crisps}"
  tab = opened(sheet)
  expect tab.texts(css(".offer p")) == ["Move line 4 to Pallet B, at the bottom? {sound}"]
  expect marked(tab) == ["5", "Line 4 would go here"]
  tab.click("Accept the move of line 4")
  expect tab.value("Build sheet") == "{route}\nPallet A\n1. {eggs}\nPallet B\n{flour}\n1. {crisps}"
  expect tab.is_visible("Passed for loading")
  tab.click("Undo the move to line 5")
  expect tab.value("Build sheet") == sheet and tab.count(css(".made")) == 0
}

const first_half = "{route}\nPallet A\n{eggs}\n{flour}\nPallet B chilled"
const two_faults = "{first_half}\n8 pasta for Deli\n8 flour for School"

test "undoing a move in the margin keeps a later swap on another pallet" {
  set_time_limit(120s)
  tab = opened(two_faults)
  tab.click("Accept the move of line 4")
  tab.click("Accept the swap of lines 8 and 9")
  expect tab.is_visible("Passed for loading")
  expect tab.texts(css(".heading")) == ["Pallet A", "Pallet C", "Pallet B chilled"]
  tab.click("Undo the move to line 6")
  expect tab.value("Build sheet") == "{first_half}\n8 flour for School\n8 pasta for Deli"
  tab.click("Undo the swap of lines 6 and 7")
  expect tab.value("Build sheet") == two_faults
}

test "a swap can be undone after a new pallet has been put in above it" {
  set_time_limit(120s)
  tab = opened(two_faults)
  tab.click("Accept the swap of lines 6 and 7")
  tab.click("Accept the move of line 4")
  tab.click("Undo the swap of lines 8 and 9")
  tab.click("Undo the move to line 6")
  expect tab.value("Build sheet") == two_faults
}

test "the margin's Undo outlasts typing on another pallet, but not on its own" {
  set_time_limit(120s)
  tab = opened(two_faults)
  tab.click("Accept the swap of lines 6 and 7")
  tab.click("Accept the move of line 4")
  for key in ["ctrl+home", "enter"] { tab.press_in("Build sheet", key) }
  expect tab.count(css(".made")) == 2
  for key in ["ctrl+end", "."] { tab.press_in("Build sheet", key) }
  expect tab.count(css(".made")) == 1
  tab.click("Undo the move to line 7")
  expect tab.value("Build sheet") == "\n{first_half}\n8 flour for School\n8 pasta for Deli."
}

test "a new pallet has the old one's deck and temperature, and comes after its remarks" {
  top = "{route}\nPallet 1 euro frozen # dock 4\n1. 8 crisps for School"
  tab = opened("{top}\n2. 8 flour for Deli\n# wrap twice")
  expect tab.texts(css(".offer p")) == ["Move line 4 to a new pallet? {sound}"]
  expect marked(tab) == ["5", "Line 4 would go here, on a new Pallet 2"]
  tab.click("Accept the move of line 4")
  expect tab.value("Build sheet") == "{top}\n# wrap twice\n\nPallet 2 euro frozen\n8 flour for Deli"
}

test "each pallet of “A tight fit” is offered a move, and “Monday's run” has none" {
  tab = open_tab("/")
  expect tab.count(css(".offer")) == 2 and tab.count(css(".transposition")) == 2
  expect marked(tab) == []
  open_folder(tab, "A tight fit")
  expect tab.texts(css(".offer p")) == [
    "Move line 7 to Pallet C, at the bottom? {sound}",
    "Move line 12 to Pallet C, at the bottom? {sound}",
    "Move line 21 to a new pallet? {sound}",
  ]

  expect marked(tab) == [
    "19",
    "Line 7 would go here",
    "Line 12 would go here",
    "21",
    "Line 21 would go here, on a new Pallet D",
  ]
}

test "no run of clicks and keys makes a page of moves panic" {
  set_time_limit(120s)
  tab = open_tab("/")
  open_folder(tab, "Room next door")
  for line in [25, 20, 7] { tab.click("Accept the move of line {line}") }
  expect tab.is_visible("Passed for loading")
  tab.run_random_steps(40)
}

test "a moved line that gives no stop takes the same one from its new pallet" {
  set_time_limit(120s)
  top = "{route}\nPallet A\n8 eggs for Deli"
  sheet = "{top}\n10 flour\nPallet B\n10 tinned tomatoes for Deli\n8 crisps"
  tab = opened(sheet)
  expect tab.texts(css(".offer p")) == ["Move line 4 to Pallet B, on top of line 6? {sound}"]
  expect tab.count(css(".passed-over")) == 1
  tab.click("Accept the move of line 4")
  expect tab.value("Build sheet")
    == "{top}\nPallet B\n10 tinned tomatoes for Deli\n10 flour\n8 crisps"
  expect tab.is_visible("Passed for loading")
  expect tab.is_visible("10 × flour, 120 kg, stop 1, from line 5")
  tab.click("Undo the move to line 6")
  expect tab.value("Build sheet") == sheet

  // On top of these tomatoes, the flour would go to the school.
  tab.type("Build sheet", sheet.replace("tomatoes for Deli", "tomatoes for School"))
  expect tab.count(css(".offer")) == 0
}
