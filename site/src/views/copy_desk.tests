import random
import test_tabs { BrowserTab, css, open_tab, role, wait }
import ../samples { Folder }
import ./steps { open_folder, opened }

with test_tabs

test "Undo takes back a burst of typing at a time" {
  tab = opened("8 flr @1")
  wait(3s)
  for key in ["left", "left", "left", "left", "o", "u"] { tab.press(key) }
  expect tab.value("Build sheet") == "8 flour @1"
  tab.click("Undo")
  expect tab.value("Build sheet") == "8 flr @1"
}

test "Undo shows the carton list if that's what it changes" {
  tab = open_tab("/")
  tab.click(role(:tab, "Cartons"))
  tab.type("Carton list", "")
  tab.click(role(:tab, "Sheet"))
  tab.click("Undo")
  expect tab.value("Carton list").contains("eggs")
}

fn delete_last_line(tab: BrowserTab, box: Str) {
  tab.press_in(box, "ctrl+end")
  tab.press(if tab.value(box).ends_with("\n") { "shift+up" } else { "shift+home" })
  tab.press("backspace")
}

test "Ctrl+Z doesn't undo a deletion that the Undo button has undone" {
  set_time_limit(120s)
  top = "Route: Corner Deli, Hill School\nPallet A\n8 flour for School\n"
  tab = opened("{top}8 pasta")
  tab.reload()
  delete_last_line(tab, "Build sheet")
  tab.click("Undo")
  tab.press_in("Build sheet", "ctrl+z")
  expect tab.value("Build sheet") == "{top}8 pasta"
  tab.press("ctrl+shift+z")
  expect tab.value("Build sheet") == top
}

test "Ctrl+Z takes back a swap, and then the paste before it" {
  set_time_limit(120s)
  pasted =
    "Route: Corner Deli, Hill School\nPallet A\n8 tinned tomatoes for School\n8 crisps\n8 flour"
  tab = open_tab("/")
  tab.press_in("Build sheet", "ctrl+a")
  tab.paste("Build sheet", pasted)
  tab.click("Accept the swap of lines 4 and 5")
  tab.press_in("Build sheet", "ctrl+z")
  expect tab.value("Build sheet") == pasted
  tab.press("ctrl+z")
  expect tab.value("Build sheet") == Folder.monday.original().sheet
}

test "Ctrl+Z brings nothing from a sample into her own sheets" {
  set_time_limit(120s)
  (label, box, own) = each(
    ("Cartons", "Carton list", "flour 400x300x200 12kg holds 90kg"),
    ("Sheet", "Build sheet", "8 flour @1"),
  )
  tab = open_tab("/")
  open_folder(tab, "My sheets")
  tab.click(role(:tab, label))
  tab.type(box, own)
  tab.reload()
  tab.click(role(:tab, label))
  open_folder(tab, "Monday's run")
  delete_last_line(tab, box)
  open_folder(tab, "My sheets")
  tab.press_in(box, "ctrl+z")
  expect tab.value(box) == own
}

// All that changes a box's text, whether she does it or the page does.
type Edit = typing | deleting | pasting | accepting | opening | other_tab | undoing | redoing

fn edit_sheet(tab: BrowserTab, change: Edit, round: Int) {
  match change {
    :typing => for key in ["ctrl+end", "enter", "x"] { tab.press_in("Build sheet", key) }
    :deleting => delete_last_line(tab, "Build sheet")
    :pasting => {
      tab.press_in("Build sheet", "ctrl+a")
      tab.paste("Build sheet", "{round + 1} crisps @1\n8 flour @1")
    }
    :accepting => {
      tab.type("Build sheet", "8 eggs @1\n9 flour @1")
      tab.click("Accept the swap of lines 1 and 2")
    }
    :opening => {
      open_folder(tab, "My sheets")
      open_folder(tab, "A tight fit")
    }
    :other_tab => tab.store(
      :unsent,
      "desk",
      (tab.stored(:unsent, "desk") else panic("she has typed")).replace("flour", "pasta"),
    )
    :undoing => click_if_enabled(tab, "Undo")
    :redoing => click_if_enabled(tab, "Redo")
  }
}

fn click_if_enabled(tab: BrowserTab, button: Str) {
  if tab.is_enabled(button) { tab.click(button) }
}

test "whatever has changed the sheet, the keys do just what the Undo and Redo buttons do" {
  set_time_limit(300s)
  (by_keys, by_buttons) = (open_tab("/"), open_tab("/", browser: "other"))
  var rng = random.new(each(1, 2)), changes = Edit.all.list()
  rng.shuffle(edit changes)
  for round, change in changes {
    for tab in [by_keys, by_buttons] {
      edit_sheet(tab, :deleting, round)
      edit_sheet(tab, change, round)
    }

    wait(3s)
    for _ in 0..3 {
      (key, button) = [
        ("ctrl+z", "Undo"),
        ("ctrl+z", "Undo"),
        ("ctrl+shift+z", "Redo"),
        ("ctrl+y", "Redo"),
      ][rng.below(4)]
      by_keys.press_in("Build sheet", key)
      click_if_enabled(by_buttons, button)
      expect by_keys.value("Build sheet") == by_buttons.value("Build sheet")
    }
  }
}

test "after Ctrl+Z, she types on where the change was" {
  tab = opened("é\n8 flour @1")
  wait(3s)
  for key in ["ctrl+home", "end", "a", "b", "ctrl+z", "c"] { tab.press(key) }
  expect tab.value("Build sheet") == "éc\n8 flour @1"
}

test "Ctrl+Z in one box shows the other, if that's what it changes" {
  tab = opened("8 flour @1")
  wait(3s)
  tab.click(role(:tab, "Cartons"))
  tab.type("Carton list", "")
  tab.click(role(:tab, "Sheet"))
  tab.press_in("Build sheet", "ctrl+z")
  expect tab.value("Carton list").contains("eggs") and tab.texts(css(".stamp")) == ["Sound"]
  tab.press("ctrl+z")
  expect tab.value("Build sheet") == Folder.monday.original().sheet
}

test "Ctrl+Z undoes a swap from outside the boxes too" {
  tab = open_tab("/")
  tab.click("Accept the swap of lines 6 and 8")
  tab.press("ctrl+z")
  expect tab.value("Build sheet") == Folder.monday.original().sheet
}
