import ./tokens { tokenize }

fn label(line: Str) -> (Int?, Text) {
  found = read_label(line)
  (found.number, found.body.of(line))
}

expect label(each("3. 8 eggs", " 3) 8 eggs\t", "L3 8 eggs", "Layer 3 - 8 eggs")) == (3, "8 eggs")
expect label(each("8 eggs", "  - 8 eggs ", "• 8 eggs\r")) == (none, "8 eggs")
expect label("1.5 lemons") == (none, "1.5 lemons") and label("lemons 8") == (none, "lemons 8")

fn route(line: Str) -> List<Text> { read_route(line, tokenize(line)).map(stop => stop.text) }

test "a route can be written in many ways" {
  line = each(
    "Route: Farm to Fork, 12 High St",
    "Route 7: Farm to Fork -> 12 High St.  # early start",
    "Stops: 1. Farm to Fork; 2. 12 High St",
    "run: Farm to Fork, then 12 High St",
  )

  expect starts_route(tokenize(line)) and route(line) == ["Farm to Fork", "12 High St"]
}

expect route(
  each("Route:", "Route 7", "Route: Deli, deli", "Route: 2 Deli, 1 School")
) fails Query { .. }

fn heading(line: Str) -> (Text, Text?) {
  found = read_heading(line, tokenize(line))
  (found.title, found.deck.map(deck => deck.describe()))
}

expect heading("== PALLET A-12 chilled ==") == ("PALLET A-12", none)
expect heading("Pallet") == ("Pallet", none)
expect heading("Pallet #2 (Euro)") == ("Pallet #2", "1200 × 800 mm")
expect heading("Pallet C, 1000 x 600 mm") == ("Pallet C", "1000 × 600 mm")

expect heading(
  each("Pallet A: 8 eggs for Deli", "pallet wrap x2 for Deli", "Pallet C 1000x0")
) fails Query { .. }
