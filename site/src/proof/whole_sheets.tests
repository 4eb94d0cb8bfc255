// Whole sheets, from the text to the verdict, with the usual limits and the samples' cartons.
import ../subjects/readings { asked, marks }
import ./fixtures { sample_cartons }

test "a word or a remark after “Pallet” doesn't cut a crushed pallet into two sound ones" {
  line = each("Pallet ok", "Pallet # continued")
  found = marks("Pallet A\n8 eggs stop 1\n{line}\n10 flour stop 1")
  expect found.stamps == ["Queried"] and found.queried == [3]
  expect found.notes == ["2: Crushed: 120 kg on a layer that holds 96 kg"]
}

test "a kind of deck isn't taken for a pallet's name" {
  words = each("EU", "EUR6", "1/2", "2-half", "1200/800", "1200by800", "#A euro")
  found = marks("Pallet {words}\n10 flour stop 1")
  expect found.queried == [1] and found.stamps == ["Queried"]
}

test "a pallet with a plain name, or none, is on the house's deck" {
  heading = each(
    "Pallet",
    "Pallet #3",
    "Pallet 2b",
    "Plt PL-0042",
    "== PALLET A-12 chilled ==",
    "Pallet B # dairy",
  )
  found = marks("{heading}\n10 flour stop 1")
  expect found.stamps == ["Sound"] and found.decks == ["1200 × 1000 mm"]
}

test "a pallet that's continued further down isn't checked in halves" {
  (top, rest) = ("Pallet A\n8 eggs stop 1\nPallet B\n10 flour stop 1", "Plt a\n10 flour stop 1")
  found = marks("{top}\n{rest}")
  expect found.stamps == ["Sound", "Queried"] and not found.is_passed
  expect found.queried == [5] and found.questions[0].contains("line 1")

  two_runs = marks("Route: Deli\n{top}\nRoute: Deli\n{rest}")
  expect two_runs.stamps == ["Sound", "Sound", "Sound"]
}

test "a square deck gets an overhang only where there is one" {
  cartons = sample_cartons
    .replace("apples 600x400", each("apples 600x400", "apples 400x600"))
    .replace("flour 400x300", each("flour 400x300", "flour 300x400"))
  top = "Route: Deli\nPallet A 1200x1200"
  expect marks("{top}\n4 apples for Deli\n3 apples for Deli", cartons).is_passed
  expect marks("{top}\n8 flour for Deli\n4 apples for Deli", cartons).is_passed
  expect marks("{top}\n2 apples for Deli\n4 apples for Deli", cartons).notes
    == ["4: Overhang: 200 mm past line 3, with 150 mm allowed"]
}

// Round sizes, since those are the ones that fit a deck equally well in several ways.
type Side = Int where 2 <= it <= 6
type DeckSide = Int where 8 <= it <= 12
type Few = Int where 1 <= it <= 12

data DrawnLayer { count: Few, length: Side, width: Side, is_early: Bool, is_turned: Bool }

test "a pallet's marks are the same whichever way round each carton is listed" (
  layers: [DrawnLayer; 4],
  length: DeckSide,
  width: DeckSide,
) {
  var sheet = "Pallet A {length}00x{each(length, width)}00", listed = "", turned = ""
  for at, it in layers {
    sheet.add("\n{it.count} type {at} tins @{if it.is_early { 1 } else { 2 }}")
    (size, other_way) = ("{it.length}00x{it.width}00", "{it.width}00x{it.length}00")
    listed.add("type {at} tins {size}x200 9 30\n")
    turned.add("type {at} tins {if it.is_turned { other_way } else { size }}x200 9 30\n")
  }

  expect marks(sheet, listed).queried == [] and marks(sheet, listed) == marks(sheet, turned)
}

const after_tomatoes = "Route: Corner Deli, Hill School\nPallet A\n8 tinned tomatoes for School\n"

test "a line that has started to give a stop doesn't join a run" {
  line = each("8 flour -", "8 flour –", "8 flour:", "8 flour (", "8 flour - # wrap")
  expect marks(after_tomatoes + line).questions == ["Which stop is this for?"]
}

expect asked("One Stop, Deli", "1 - 8 crisps for Deli")
  == "Which number is the count? Number a layer like “1. 8 flour”."

expect asked("Corner Deli, Hill School", each("Stop 2: flour", "flour stop 2"))
  == "How many cartons?"

test "a layer that's numbered without its mark is asked which number is the count" {
  layer =
    each("8 crisps for Deli", "8 crisps", "8 x olive oil @1", "crisps x8 -> Deli", "Deli: 8 eggs")
  number = each("1 - ", "- 12 – ", "3-")
  expect asked("Deli", number + layer).starts_with("Which number is the count?")
  expect marks("Route: Deli\n8 flour for Deli\n1. {layer}").queried == []
}

test "goods that lack a count are asked the same, whether a stop's number is before or after them" {
  goods = each("flour", "tinned tomatoes", "cases of flour", "tomatoes", "fluor")
  (stop, gap) = (each("Stop 2", "drop #2", "@2", "for stop 2"), each(": ", " ", " - ", "\t"))
  expect asked("Deli, Inn", "{stop}{gap}{goods}") == asked("Deli, Inn", "{goods} {stop}")
}

expect asked("Deli, Inn", each("Stop: 2 flour", "for 8 flour", "Stop: flour x2"))
  == "Which stop is this for?"
