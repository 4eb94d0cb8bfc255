// A layer's count and its own number, and what's asked of a line that lacks a part.
import ./readings {
  asked, last_layer, marks, odd_cartons, outline, query_of, stock, with_juice_bar, with_like_stops,
}

expect outline("8 flour stop 1\n  \"\nditto\n3.") == "1???"

expect outline("2. 8 flour stop 1\n1. 8 flour stop 1\nPallet B\n1. 8 flour stop 1") == "1? P1"

test "a number that isn't a count isn't taken for one" {
  line = each("6 pack", "flour #2", "#8 flour", "2)flour", "3.\u{a0}flour", "Layer 1-3: flour")
  expect last_layer("{line} @1", "{stock}\nbeer 6 pack 400x300x200 9 90") == "?"
}

test "a whole layer is read, and one that has lost its count or its carton is queried" {
  stop = each("Deli", "4 Mill Lane", "Unit 4", "Olive Tree", "The Black Olive")
  carton = each("olive oil", "beer 6 pack", "burger buns 12")
  label = each("", "- ", "2. ", "Layer 2: ")
  form = each("N C for S", "N C, S", "C\tN\tS", "S: N C", "S, C N")

  top = "Route: Inn, {stop}\n{label}"
  cartons = "{carton} 400x300x200 9 90"
  (count, goods) = each(("8", carton), ("", carton), ("8", ""))
  line = form.replace("N", count).replace("C", goods).replace("S", stop)
  expected = if count == "" or goods == "" { "?" } else { "8/{carton}/2" }
  expect last_layer(top + line, cartons) == expected
}

expect asked("One Stop, Deli", "1 - 8 crisps for Deli")
  == "Which number is the count? Number a layer like “1. 8 flour”."

test "a layer that's numbered without its mark is asked which number is the count" {
  layer =
    each("8 crisps for Deli", "8 crisps", "8 x olive oil @1", "crisps x8 -> Deli", "Deli: 8 eggs")
  number = each("1 - ", "- 12 – ", "3-")
  expect asked("Deli", number + layer).starts_with("Which number is the count?")
  expect marks("Route: Deli\n8 flour for Deli\n1. {layer}").queried == []
}

expect asked("Corner Deli, Hill School", each("Stop 2: flour", "flour stop 2"))
  == "How many cartons?"

test "goods that lack a count are asked the same, whether a stop's number is before or after them" {
  goods = each("flour", "tinned tomatoes", "cases of flour", "tomatoes", "fluor")
  (stop, gap) = (each("Stop 2", "drop #2", "@2", "for stop 2"), each(": ", " ", " - ", "\t"))
  expect asked("Deli, Inn", "{stop}{gap}{goods}") == asked("Deli, Inn", "{goods} {stop}")
}

expect asked("Deli, Inn", each("Stop: 2 flour", "for 8 flour", "Stop: flour x2"))
  == "Which stop is this for?"

test "a count after a # is asked whether its line is a remark" {
  expect query_of(with_like_stops, "#8 flour for Inn")
    == ("8", "Is this a count? If the line is a remark, put a space after the #.")
}

test "a ditto mark is asked for its layer in full" {
  expect query_of(with_like_stops, "\"").1 == "The same again? Write the layer out in full."
}

test "a layer's number that could start a carton's name is asked which it is" {
  expect query_of(with_juice_bar, "L2 flour x8 for Bar", cartons: odd_cartons)
    == ("L2 flour", "Is this a layer's number, or part of a name?")
}

test "layers that are numbered from the top down are queried" {
  expect query_of("Route: Deli\nPallet A\n2. 8 flour for Deli", "1. 8 pasta for Deli").1
    == "Layer 1 after layer 2? Write them from the bottom up."
}
