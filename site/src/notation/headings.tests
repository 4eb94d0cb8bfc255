import ./tokens { tokenize }

fn label(line: Str) -> (Int?, Text) {
  found = read_label(line)
  (found.number, found.body.of(line))
}

expect label(each("3. 8 eggs", " 3) 8 eggs\t", "L3 8 eggs", "Layer 3 - 8 eggs")) == (3, "8 eggs")
expect label(each("3.\u{a0}eggs x8", "3)eggs x8")) == (3, "eggs x8")
expect label(each("8 eggs", "  - 8 eggs ", "• 8 eggs\r")) == (none, "8 eggs")
expect label("1.5 lemons") == (none, "1.5 lemons") and label("lemons 8") == (none, "lemons 8")

fn route(line: Str) -> List<Text> { read_route(line, tokenize(line)).map(stop => stop.text) }

test "a route can be written in many ways" {
  line = each(
    "Route: Farm to Fork, 12 High St",
    "Route 7: Farm to Fork -> 12 High St.  # early start",
    "Stops: 1. Farm to Fork; 2. 12 High St",
    "run: Farm to Fork, then 12 High St",
  )

  expect starts_route(tokenize(line)) and route(line) == ["Farm to Fork", "12 High St"]
}

test "a dash or a slash between spaces divides a route that has no other separator" {
  mark = each(" - ", " – ", " — ", " / ", ".  -  ", "\u{a0}– ", "\u{a0}/\u{a0}")
  (start, end) =
    each(("Route: ", ""), ("Route 7 - van, 6am:\t", "\t\r"), ("Run: 1. ", " # early, then - home"))
  expect route("{start}Co-op{mark}Units 1,2 / 24/7 Stores{end}")
    == ["Co-op", "Units 1,2", "24/7 Stores"]
}

test "with any other separator, a dash or a slash is part of a name" {
  separator = each(", ", ";", " | ", "\t", " -> ", " → ", " then ")
  expect route("Route: Tesco - High St{separator}Bar / Grill") == ["Tesco - High St", "Bar / Grill"]
}

expect route("Route: Tesco - High St,") == ["Tesco - High St"]
expect route("Route: Deli{each("-", " -", "- ", "/", " /", "/ ", " and ", " to ")}Inn").size == 1

expect route(
  each("Route:", "Route 7", "Route: Deli, deli", "Route: 2 Deli, 1 School", "Route: Deli - deli")
) fails Query { .. }

fn heading(line: Str) -> (Text, Text?) {
  found = read_heading(line, tokenize(line))
  (found.title, found.deck.map(deck => deck.describe()))
}

expect heading("== PALLET A-12 chilled ==") == ("PALLET A-12", none)
expect heading("Pallet") == ("Pallet", none)
expect heading("Pallet #2 (Euro)") == ("Pallet #2", "1200 × 800 mm")
expect heading("Pallet C, 1000 x 600 mm") == ("Pallet C", "1000 × 600 mm")

expect heading(
  each("Pallet A: 8 eggs for Deli", "pallet wrap x2 for Deli", "Pallet C 1000x0")
) fails Query { .. }

test "a name is one letter, or a whole number with a few letters" {
  name = each("x", "É\u{301}", "ß", "7", "MM7", "É\u{301}ß–7–b", "00350123451234567894")
  expect heading("Pallet {name}") == ("Pallet {name}", none)
  expect heading("Pallet {name} 800x600") == ("Pallet {name}", "800 × 600 mm")
}

test "a deck needs no space before it" {
  (name, deck) = (each("A", "2"), each("(euro)", "-euro", ":1200x800", "-1200x800mm"))
  expect heading("Pallet {name}{deck}") == ("Pallet {name}", "1200 × 800 mm")
}

// "2,1200" is one number, on any line.
expect heading("Pallet A,1200x800") == ("Pallet A", "1200 × 800 mm")
expect heading("Pallet 2,1200x800") fails Query { .. }

test "any other name is queried, whatever deck follows it" {
  name = each("MM", "2mm", "A-B", "É\u{301}ß", "no.7", "1/2", "FROZEN-1", "EUR1", "×2", "2@", "&2")
  expect heading("Pallet {name}{each("", " 1200x1000")}") fails Query { .. }
}

expect heading("Pallet 1-chilled") == ("Pallet 1", none)

test "a size or an aside is never lost in a name" {
  words = each(
    "120x80cm",
    "120cmx80cm",
    "1.2x0.8",
    "1000x0",
    "800x1200x1500",
    "1200x1000 euro",
    "2-euro 1200x1000",
    "2(half)",
    "2,europallet",
    "A-half",
    "½",
  )
  expect heading("Pallet {words}") fails Query { .. }
}

test "a short word or a sign that's out of place is queried" {
  words = each(
    "ABC",
    "A B",
    "euro A",
    "chilled 2",
    "A mm",
    "A euro mm",
    "A euro?",
    "A?",
    "@",
    "A 800 frozen x 600",
  )
  expect heading("Pallet {words}") fails Query { .. }
}

expect heading("Pallet 2(b)") succeeds

test "a numbered route is read just when each stop has the number of its place" {
  start = each("Route:", "Route 7:", "Run 6:30, van 3:")
  form = each("N. ", "N) ", "N: ", "stop N ", "Drop #N: ")
  (first, second) = (each(1..=4), each(1..=4))
  line = "{start} {form.replace("N", "{first}")}Deli, {form.replace("N", "{second}")}Inn"
  if (first, second) == (1, 2) {
    expect route(line) is [deli, inn] and deli.ends_with("Deli") and inn.ends_with("Inn")
  } else {
    expect route(line) fails Query { .. }
  }
}

expect route("Route: 8:30 Deli, 9:15 Inn") == ["8:30 Deli", "9:15 Inn"]

const route_words: List<Text> = [
  "7", "B", "B2", "#3", "PL-0042", "van", "(Van 3)", "van3", "06:30", "6.30", "6am", "6:30 p.m.",
  "06:30–14:00", "06:30:00",
]

const other_words: List<Text> = [
  "reverse", "(load order)", "up", "Mon, am", "vans", "3-1", "3 to 1", "Z-A", "rev1", "1st", "<-",
  "*", "6:30rev", "06:30-rev", "1.5",
]

test "a route is read just when all that's before its colon is names, times and “van”" (
  picks: [u8?; 4],
  gap_pick: u8,
  place: u8,
) {
  gap = [" ", ", ", " - ", "\t", "\u{a0}"][Int(gap_pick) % 5]
  var words = picks.filter_map(pick => pick.map(it => route_words[Int(it) % route_words.size]))
  other = each(other_words)
  expect route("Route {words.join(gap)}: Deli, Inn # {other}") == ["Deli", "Inn"]

  words.insert(Int(place) % (words.size + 1), other)
  expect route("Route {words.join(gap)}: Deli, Inn") fails Query { .. }
}

test without_number {
  "2. 8 eggs # top "        => "8 eggs # top "
  "  - Layer 12: 8 eggs\r"  => "  - 8 eggs\r"
  "\t• L3 - eggs x8"        => "\t• eggs x8"
  "3) -> Deli: 8 eggs"      => "-> Deli: 8 eggs"
  " * 8 eggs # 2. of these" => " * 8 eggs # 2. of these"
}

fn particulars(line: Str) -> Text { read_heading(line, tokenize(line)).particulars }

test particulars {
  "Pallet A # euro"                      => ""
  "Pallet 1 euro frozen # dock 4"        => " euro frozen"
  "== Plt #3, Chilled (EPAL) =="         => " Chilled EPAL"
  "Pallet 1000x600"                      => " 1000x600"
  "Pallet C-12 [1000 × 600 mm], ambient" => " 1000 × 600 mm ambient"
}
