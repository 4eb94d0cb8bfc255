// Which deck a pallet is on, and how its cartons lie there.
import ../proof/fixtures { sample_cartons }
import ./readings { marks, sections }

expect sections("Pallet A euro\nPallet B").map(section => section.deck.width) == [800, 1000]

test "a kind of deck isn't taken for a pallet's name" {
  words = each("EU", "EUR6", "1/2", "2-half", "1200/800", "1200by800", "#A euro")
  found = marks("Pallet {words}\n10 flour stop 1")
  expect found.queried == [1] and found.stamps == ["Queried"]
}

test "a pallet with a plain name, or none, is on the house's deck" {
  heading = each(
    "Pallet",
    "Pallet #3",
    "Pallet 2b",
    "Plt PL-0042",
    "== PALLET A-12 chilled ==",
    "Pallet B # dairy",
  )
  found = marks("{heading}\n10 flour stop 1")
  expect found.stamps == ["Sound"] and found.decks == ["1200 × 1000 mm"]
}

test "a square deck gets an overhang only where there is one" {
  cartons = sample_cartons
    .replace("apples 600x400", each("apples 600x400", "apples 400x600"))
    .replace("flour 400x300", each("flour 400x300", "flour 300x400"))
  top = "Route: Deli\nPallet A 1200x1200"
  expect marks("{top}\n4 apples for Deli\n3 apples for Deli", cartons).is_passed
  expect marks("{top}\n8 flour for Deli\n4 apples for Deli", cartons).is_passed
  expect marks("{top}\n2 apples for Deli\n4 apples for Deli", cartons).notes
    == ["4: Overhang: 200 mm past line 3, with 150 mm allowed"]
}

// Round sizes, since those are the ones that fit a deck equally well in several ways.
type Side = Int where 2 <= it <= 6
type DeckSide = Int where 8 <= it <= 12
type Few = Int where 1 <= it <= 12

data DrawnLayer { count: Few, length: Side, width: Side, is_early: Bool, is_turned: Bool }

test "a pallet's marks are the same whichever way round each carton is listed" (
  layers: [DrawnLayer; 4],
  length: DeckSide,
  width: DeckSide,
) {
  var sheet = "Pallet A {length}00x{each(length, width)}00", listed = "", turned = ""
  for at, it in layers {
    sheet.add("\n{it.count} type {at} tins @{if it.is_early { 1 } else { 2 }}")
    (size, other_way) = ("{it.length}00x{it.width}00", "{it.width}00x{it.length}00")
    listed.add("type {at} tins {size}x200 9 30\n")
    turned.add("type {at} tins {if it.is_turned { other_way } else { size }}x200 9 30\n")
  }

  expect marks(sheet, listed).queried == [] and marks(sheet, listed) == marks(sheet, turned)
}
