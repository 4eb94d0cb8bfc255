// What the margin says that a swap or a move would mend, or why it offers neither.
import test_tabs { css }
import ./steps { noted_lines, opened }

with test_tabs

const route = "Route: Corner Deli, Hill School"

const usual = """
  {route}
  Pallet A
  8 eggs for School
  10 flour for Deli # side door
  Pallet B
  10 tinned tomatoes for School
  8 crisps for Deli
  """

test "the margin says how much a swap would mend, or that none would" {
  tab = opened("12 flour @1\n12 flour @2")
  expect tab.texts(css(".offer p")) == ["Swap lines 1 and 2? That clears 1 of 3 faults."]
  tab.type("Build sheet", "8 crisps @2\n8 flour @1")
  expect tab.count(css(".offer")) == 0
  expect tab.texts(css(".no-offer")) is [note]
    and note.starts_with("No single swap would safely help here.")
}

test "the margin says how much a move would mend, and then that nothing more would" {
  tab = opened(usual.replace("10 flour", "12 flour"))
  expect tab.texts(css(".offer p"))
    == ["Move line 3 to Pallet B, on top of line 6? That clears 2 of 3 faults."]
  tab.click("Accept the move of line 3")
  expect tab.texts(css("[aria-label='Pallet A'] .no-offer"))
    == ["No single swap or move would safely help here."]
}

test "the margin says if a move would only ease a fault" {
  set_time_limit(120s)
  tab = opened("Route: Deli\nPallet A\n{"10 flour for Deli\n".repeat(8)}10 pasta for Deli")
  expect tab.texts(css("{noted_lines}, .note")) == [
    "9",
    "Too heavy: 1045 kg, with 750 kg allowed",
    "10",
    "Too tall: 1970 mm, with 1600 mm allowed",
  ]
  expect tab.texts(css(".offer p"))
    == ["Move line 11 to a new pallet? That eases a fault, but clears none."]
}

test "the margin says that moves need a route" {
  tab = opened(
    usual.replace("{route}\n", "").replace("for Deli", "stop 1").replace("for School", "stop 2")
  )
  expect tab.has_text(css(".note"), "Crushed") and tab.count(css(".offer")) == 0
  expect tab.texts(css(".no-offer")) == [
    "No single swap would safely help here. Moves need a route, on one Route line above all of this pallet's layers.",
  ]
}

test "the margin says that a pallet has too many layers to search" {
  set_time_limit(120s)
  tab = opened("Route: Deli\nPallet A\n{"1 crisps for Deli\n".repeat(25)}")
  expect tab.count(css(".offer")) == 0
  expect tab.texts(css(".no-offer"))
    == ["Swaps aren't tried on more than 24 layers. Is a Pallet line missing?"]
}
