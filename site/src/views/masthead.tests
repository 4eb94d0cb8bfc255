import test_tabs { css, open_tab, role }
import ./steps { open_folder, opened }

with test_tabs

test "looking at a sample leaves her own sheets alone" {
  tab = open_tab("/")
  tab.click("Accept the swap of lines 6 and 8")
  open_folder(tab, "My sheets")
  expect tab.texts(css("h2")) == ["Nothing to read yet"] and tab.is_disabled("Undo")

  // The samples' cartons never stand in for hers.
  tab.type("Build sheet", "8 flour @1")
  expect tab.texts(css(".query")) == ["Query. “flour” isn't in the carton list."]
  tab.click(role(:tab, "Cartons"))
  tab.type("Carton list", "flour 400x300x100 5kg 50kg")

  open_folder(tab, "Written in a hurry")
  expect tab.texts(css(".typed mark")) == ["fluor", "tomatoes", "lettuce", "6 crisps"]
  open_folder(tab, "My sheets")
  expect tab.texts(css("h2")) == ["Passed for loading"]
  expect tab.value("Carton list") == "flour 400x300x100 5kg 50kg"
}

test "a sample is restored only once she agrees" {
  tab = opened("8 flour @1")
  for (answer, stamps) in [("Cancel", 1), ("Restore", 3)] {
    tab.click("Sheets and samples")
    tab.click("Restore this sample")
    tab.click(answer)
    expect tab.count(css(".stamp")) == stamps
  }

  tab.click("Undo")
  expect tab.value("Build sheet") == "8 flour @1"
}
