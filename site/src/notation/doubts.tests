// Each line here fails in several ways, and shows which of them wins.
import ../subjects/readings { odd_cartons, query_of }

// The words that are underlined, and the first three of the question.
fn winner(line: Str) -> Text {
  top = "Route: Hill School, Apple Juice Bar\nPallet A"
  (underlined, question) = query_of(top, line, cartons: odd_cartons)
  "{underlined}: {question.split(' ').list()[..3].join(" ")}"
}

test "a bare number isn't enough to take a line for a layer, but a carton or a signpost is" {
  expect winner("ring Dave 8") == "ring Dave 8: Is this a"
  expect winner("flour Dave") == "flour: How many cartons?"
  expect winner("8 anvils for Dave") == "anvils: “anvils” isn't in"
}

test "part of a carton's name beats a cut that has no clear half" {
  expect winner("8 tomatoes tinned") == "tomatoes tinned: Do you mean"
}

test "a clear half wins, and more so with each word of a carton's name" {
  expect winner("8 anvils School") == "anvils: “anvils” isn't in"
  expect winner("8 tinned tomatoes Shcool") == "Shcool: “Shcool” isn't on"
  expect winner("8 flour Dave School") == "Dave School: “Dave School” isn't"
}

test "whole goods beat a cut through their name, and a whole layer beats them" {
  expect winner("8 brand X") == "8 brand X: Which stop is"
  expect winner("8 apple juice") == "8 apple: Is something missing?"
}
