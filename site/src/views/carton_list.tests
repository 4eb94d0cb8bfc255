import test_tabs { css, open_tab, role }
import ./steps { opened }

with test_tabs

test "the carton list shows how it was read, and the proof follows it" {
  tab = opened("Pallet A\n8 jam @1\n8 jam @1\nPallet B\n8 tea @1")
  tab.click(role(:tab, "Cartons"))
  tab.type("Carton list", "jam 40x30x15 cm 4500g holds 4kg\ntea 400x300x200 2kg")
  expect tab.texts(css(".cartons td")).join(" ").trim() == "jam 400×300×150 4.5 kg 4 kg"
  expect tab.texts(css(".carton-query b")) == ["Query, line 2."]
  expect tab.texts(css(".stamp")) == ["To correct", "Queried"]
  expect tab.texts(css(".note")) == ["Crushed: 36 kg on a layer that holds 32 kg"]

  tab.click(role(:tab, "Sheet"))
  expect tab.value("Build sheet").starts_with("Pallet A\n8 jam")
}

test "a header's query says what to do, and the cartons below it wait for that" {
  tab = opened("Pallet A\n8 eggs @1")
  tab.click(role(:tab, "Cartons"))
  pasted = "Item,Length,Width,Height,Weight,Max load\neggs,400,300,240,12,5"
  tab.type("Carton list", pasted)
  expect tab.texts(css(".stamp")) == ["Queried"]
  expect tab.texts(css(".carton-query")) == [
    "Query, line 1. Is this a header? Every carton below it is queried until you delete it or start it with #. "
      + "First put the columns in this order: name, length, width and height in mm, then weight and stacking limit in kg.",
    "Query, line 2. Are these columns in the right order and units? See the header on line 1.",
  ]

  tab.type("Carton list", "#{pasted}")
  expect tab.texts(css(".stamp")) == ["Sound"] and tab.count(css(".carton-query")) == 0
}

test "the tab counts the queried cartons, and the table leaves them out" {
  set_time_limit(120s)
  listed = """
    flour 400x300x200 12kg holds 10001kg
    rice 400.5x300x200 12kg holds 90kg
    tea 400x300x200 2kg holds 9kg; jam 400x300x200 9kg holds 90kg
    egg 400x300x240 7kg holds 12kg
    Eggs 400x300x240 7kg holds 20kg
    oats 400x300x200 5kg holds 10000kg
    """

  tab = open_tab("/")
  tab.click(role(:tab, "Cartons"))
  tab.type("Carton list", listed)
  expect tab.texts(css("[role=tab] .badge")) == ["5 queried"]
  expect tab.texts(css(".cartons td")).join(" ").trim() == "oats 400×300×200 5 kg 10000 kg"
  expect tab.texts(css(".carton-query")) == [
    "Query, line 1. That's more than ten tonnes.",
    "Query, line 2. Give this to the nearest millimetre or gram.",
    "Query, line 3. Is this two cartons? Give each a line of its own.",
    "Query, line 4. “egg” is listed more than once. Which is right?",
    "Query, line 5. “Eggs” is listed more than once. Which is right?",
  ]
}
