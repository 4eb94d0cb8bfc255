// A layer is never lost in a caption, a route or a remark.
import test_tabs { css }
import ../proof/fixtures { pallets, verdicts }
import ../views/steps { opened, queried_lines }
import ./readings { asked, marks, outline, query_of, with_like_stops }

test "a route that lists cartons is queried, and leaves no route in force" {
  start = each("Stops 1 and 2", "Drops 2", "Rouge")
  expect outline("Route: Deli, Inn\n8 flour Inn\n{start}: 8 flour\nPallet B\n8 flour Inn")
    == "R2? P?"
}

test "a caption that names no stop is still a remark, and a plain route is still a route" {
  expect outline("Van: 3\nRoute: Van Dyke, Route 66\nNote: flour first\nRoute: Inn\nRun 2: Deli")
    == "-R-RR"
}

test "a slip in a layer's line never makes that layer vanish from a sound pallet" {
  line = "8 tins for stop 1"
  at = each(1..line.size)
  slipped = line[..at] + each("", "#", ":", "x", "?", "\n", " ") + line[at + 1..]
  pallet = pallets("8 tins for stop 1\n{slipped}")[0]
  expect pallet.verdict() != :sound or pallet.load.layers.size == 2
}

test "nor does one for a stop whose name is like a caption's or a route's first word" {
  stop = each("Van", "Driver", "Rouge", "Route 66", "Run")
  goods = each("8 tnis", "tins", "8 tins?", "8")
  route = "Route: Van Dyke, Drivers Rest, Cafe Rouge, Route 66 Diner, Mill Run"
  expect verdicts("{route}\n8 crisps stop 1\n{stop}: {goods}") == [:queried]
}

test "cartons in a caption or in a would-be route hold their pallet back" {
  line = each(
    "Note: add 10 tins for Deli",
    "Run 2: 10 tins for Deli",
    "Route 2: 10 tins for Deli",
    "Stops 1 and 2: 5 tins each",
    "Drops 1: 8 patsa",
  )
  expect verdicts("Route: Deli, Inn\n8 crisps for Inn\n{line}") == [:queried]
}

test "however a line starts, cartons that it counts are on the pallet or it isn't sound" {
  start = each(
    "Date",
    "Van",
    "Vehicle",
    "Driver",
    "Note",
    "Run",
    "Run 2",
    "Stops",
    "Drops 1 & 2",
    "Rout",
    "Deli",
    "Pallet B",
  )
  goods = each("8 tins", "8x tins", "8 cases of tins", "tins x8", "tins 8", "8 patsa")
  words = each("G", "G for Deli", "add G on top", "Deli, G each, thanks")
  pallet = pallets("Route: Deli, Inn\n8 tins for Inn\n{start}: {words.replace("G", goods)}")[0]
  expect pallet.verdict() != :sound or pallet.load.layers.size == 2
}

test "a caption or a route that counts no cartons leaves its pallet sound" {
  line = each(
    "Date: 8 Jan",
    "Van: 3",
    "Driver: Tim 07700",
    "Note: tins at the bottom, gate 4",
    "Run 2: Pasta Palace",
    "Stops: 1. Tin Cup, 2. Casa Pasta, 3. Deli",
    "Route 7: Deli, 12 Tin Lane",
    "Route: Deli, 3 Tins",
  )
  expect verdicts("Route: Deli, Inn\n8 tins for Inn\n{line}") == [:sound]
}

test "a caption or a route that counts cartons by part of a name is queried" {
  goods = each("8 oil", "8 tinned", "8 tomatoes", "oil olive x8")
  line = each("Note: add G", "Run 2: G each", "Route: G", "Route 2: G for Deli").replace("G", goods)
  expect marks("Route: Deli\n8 eggs for Deli\n{line}").queried == [3]
}

expect asked("One Stop, Deli", "Stops: School, Hotel")
  == "Is this a route, or a layer for One Stop? Start a route with “Route:”."

const route_words: List<(Text, Text)> = [
  ("Stops", "One Stop"), ("Drops", "Drop Inn"), ("run", "Chicken Run"), ("Rouge", "Cafe Rouge"),
]

test "a route whose first word names a stop is asked which it is" {
  (word, stop) = each(route_words)
  stops = each(
    "School",
    "School -> Hotel  # early",
    "1. School, 2. Hotel",
    "12 High St; Olive Tree",
    "School - Unit 4",
  )
  expect asked("Deli, {stop}", "{word}: {stops}")
    == "Is this a route, or a layer for {stop}? Start a route with “Route:”."
}

test "a layer with a slip is asked about that, though its stop could start a route" {
  (word, stop) = each(route_words)
  goods = each("flour", "8 fluor", "fluor, 8", "8 anvils", "8 tomatoes", "1 oil", "8 flour, 4 eggs")
  expect asked("Deli, {stop}", "{word}: {goods}").replace(word, "Hotel")
    == asked("Deli, Hotel", "Hotel: {goods}")
}

test "a word processor's line break is queried, unless nothing follows it" {
  mark = each("\r", "\u{b}", "\u{c}", "\u{85}", "\u{2028}", "\u{2029}")
  first = each("8 flour stop 1 # top", "# top", "Note: top", "Pallet B # top")
  expect outline("8 flour stop 1\n{first}{mark}8 flour stop 2") == "1?"
  expect outline("{first}{mark}") == outline(first)
}

test "a pasted line break can't hide a layer in a remark" with test_tabs {
  tab = opened("8 crisps @1 # fragile\u{2028}8 flour @1")
  expect tab.texts(css(".stamp")) == [] and tab.texts(css(queried_lines)) == ["1"]
  expect tab.is_visible("Returned for correction")
}

test "a caption that counts cartons is asked whether they're to load" {
  expect query_of(with_like_stops, "Note: add 8 flour").1
    == "Are these cartons to load? A layer reads like “8 flour for Deli”. "
      + "A remark starts with #, and a route with “Route:”."
}
