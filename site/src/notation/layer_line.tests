import ./cartons { read_cartons }
import ./tokens { tokenize }

const stock = """
  flour 400x300x180 12 90
  tinned tomatoes 400x300x120 10 120
  cherry tomatoes 400x300x120 3 10
  7 Up 400x300x120 9 80
  oil 400x300
  olive oil 400x300x250 14 60
  wine 400x300x330 16 60
  box wine 400x300x250 20 30
  """

// What the line is read as, or else the words that are queried and the question.
fn reading(line: Str, stops: List<Text> = ["Corner Deli", "Hill School", "Pier 9"]) -> Text {
  cartons = read_cartons(stock)
  route = stops.map(it => Name(it, tokenize(it)))
  context = Context { line, cartons, route }
  match context.read_order(tokenize(line)) {
    :order(order, _) => "{order.count}/{order.carton.name}/{order.stop}"
    :query(query) => "{query.span.of(line)}: {query.question}"
  }
}

test "a layer can be written in many ways" {
  line = each(
    "8 flour for Hill School",
    "8x FLOUR -> school",
    "flour ×8 (stop 2)",
    "School: 8 cases of flour",
    "flour\t8\tHill School",
    "8 flour @2",
    "8 flour, drop #2 Hill School  # by the side door",
    "stop 2: flour 8",
  )

  expect reading(line) == "8/flour/2"
}

expect reading("6 x 7up for Pier 9") == "6/7 Up/3"
expect reading(each("8 boxes of box wine", "box wine x8") + " for Deli") == "8/box wine/1"
expect reading("8 boxes of wine for Deli") == "8/wine/1"
expect reading("8 flour stop 5", stops: []) == "8/flour/5"

expect reading("8 flour") == "8 flour: Which stop is this for?"
expect reading("8 tinned tomatoes") == "8 tinned tomatoes: Which stop is this for?"
expect reading("flour for Deli") == "flour: How many cartons?"
expect reading("7 Up for Deli") == "7 Up: How many cartons?"

expect reading("8 fluor for Corner Deli")
  == "fluor: “fluor” isn't in the carton list. Do you mean “flour”?"

expect reading("8 tinned tomatoes Shcool")
  == "Shcool: “Shcool” isn't on the route. Do you mean “Hill School”?"

expect reading("8 tomatoes for Deli")
  == "tomatoes: Which “tomatoes”: tinned tomatoes, or cherry tomatoes?"

expect reading(each("8 tinned for Deli", "8 tinned Corner Deli", "8 tinned", "8 tinned for Inn"))
  == "tinned: Do you mean “tinned tomatoes”? Give its whole name, or list “tinned” under Cartons."

expect reading("8 oil for Deli").starts_with("oil: Line 5 of the carton list")
expect reading("8 flour for stop 4") == "4: The route has no stop 4."
expect reading("8 flour stop 1 School").contains("don't agree")
expect reading("8 flour for Deli", stops: []).starts_with("Deli: Where does")
expect reading("4 flour + 4 olive oil for Deli").contains("two kinds")
expect reading(each("0", "1.5", "1000") + " flour for Deli").contains("from 1 to 999")
expect reading("ring Dave first").starts_with("ring Dave first: Is this a layer?")

test "a word or a sign that might matter is never passed over" {
  line = each(
    "8? flour for Deli",
    "8 flour for Deli (2 layers)",
    "8 flour for Deli x2",
    "2 x 8 flour for Deli",
    "6-8 flour for Deli",
    "8 flour for Deli and School",
    "8 flour not for Deli",
    "8 flour 2",
  )
  expect reading(line).contains(": ")
}

test "a line that lacks its count or its carton doesn't borrow one from its stop" {
  stops: List<Text> = ["Olive Tree", "4 Mill Lane", "Wine Bar"]
  expect reading(each("flour, 4 Mill Lane", "8 Wine Bar"), stops: stops)
    .contains("part of the stop's name")
  expect reading("8 Olive Tree", stops: stops).starts_with("Olive: Do you mean “olive oil”?")
}
