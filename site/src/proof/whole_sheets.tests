// Whole sheets, from the text to the verdict, with the usual limits and the samples' cartons.
import ../subjects/readings { asked, marks }
import ./fixtures { sample_cartons }

const after_tomatoes = "Route: Corner Deli, Hill School\nPallet A\n8 tinned tomatoes for School\n"

test "a line that has started to give a stop doesn't join a run" {
  line = each("8 flour -", "8 flour –", "8 flour:", "8 flour (", "8 flour - # wrap")
  expect marks(after_tomatoes + line).questions == ["Which stop is this for?"]
}

expect asked("One Stop, Deli", "1 - 8 crisps for Deli")
  == "Which number is the count? Number a layer like “1. 8 flour”."

expect asked("Corner Deli, Hill School", each("Stop 2: flour", "flour stop 2"))
  == "How many cartons?"

test "a layer that's numbered without its mark is asked which number is the count" {
  layer =
    each("8 crisps for Deli", "8 crisps", "8 x olive oil @1", "crisps x8 -> Deli", "Deli: 8 eggs")
  number = each("1 - ", "- 12 – ", "3-")
  expect asked("Deli", number + layer).starts_with("Which number is the count?")
  expect marks("Route: Deli\n8 flour for Deli\n1. {layer}").queried == []
}

test "goods that lack a count are asked the same, whether a stop's number is before or after them" {
  goods = each("flour", "tinned tomatoes", "cases of flour", "tomatoes", "fluor")
  (stop, gap) = (each("Stop 2", "drop #2", "@2", "for stop 2"), each(": ", " ", " - ", "\t"))
  expect asked("Deli, Inn", "{stop}{gap}{goods}") == asked("Deli, Inn", "{goods} {stop}")
}

expect asked("Deli, Inn", each("Stop: 2 flour", "for 8 flour", "Stop: flour x2"))
  == "Which stop is this for?"
