import ../notation/cartons { read_cartons }
import ./fixtures { stock }

// Moves the second layer of the second section, and checks that it can be taken back.
fn moved(sheet: Str, to: Destination) -> Text? {
  (cartons, limits) = (read_cartons(stock), Limits {})
  (corrected, made) = try relocate(sheet, cartons, limits, Move { from: 1, layer: 1, to })
  expect made.taken_back(read_sheet(corrected, cartons, limits.deck())) == sheet
  corrected
}

const top = "Route: Corner Deli, Inn\nPallet A\n1. 8 crisps Inn"

test "a line goes just after the layer it stands on, or just before the bottom one" {
  sheet = "{top}\n  - 2. 8 tins Deli # door \nPallet B\n# heavy\n1. 8 tins Inn\n\n2. 8 pasta Inn"
  line = "  - 8 tins Deli # door "
  expect moved(sheet, :onto(2, 0))
    == "{top}\nPallet B\n# heavy\n{line}\n1. 8 tins Inn\n\n2. 8 pasta Inn"
  expect moved(sheet, :onto(2, 1))
    == "{top}\nPallet B\n# heavy\n1. 8 tins Inn\n{line}\n\n2. 8 pasta Inn"
  expect moved(sheet, :onto(2, 2))
    == "{top}\nPallet B\n# heavy\n1. 8 tins Inn\n\n2. 8 pasta Inn\n{line}"
}

test "the sheet's last line can go up to an earlier pallet" {
  expect moved("Route: Inn\n8 tins Inn\nPallet A\n8 crisps Inn\n8 pasta Inn", :onto(0, 1))
    == "Route: Inn\n8 tins Inn\n8 pasta Inn\nPallet A\n8 crisps Inn"
}

test "a new pallet goes before the first blank line, route or heading, or else at the end" {
  remarks = each("", "\n# wrap twice\n-----\nVan: 4")
  rest = each("", "\n", "\n \t\n# next\nPallet B", "\nRoute: Inn\n\nPallet A", "\nPallet B\n")
  expect moved("{top}\n\n2. 8 tins Deli{remarks}{rest}", :new_pallet("C"))
    == "{top}\n{remarks}\n\nPallet C\n8 tins Deli{rest}"
}

test "a new pallet has the old one's deck, temperatures and line endings" {
  top_lines = "Route: Inn\r\nPlt 1 (Euro), frozen # dock 4\r\n8 crisps Inn\r\n"
  expect moved("{top_lines}8 tins Inn\r\n", :new_pallet("2"))
    == "{top_lines}\r\nPallet 2 Euro frozen\r\n8 tins Inn\r\n"
}

test "a move is refused if it would raise a query" {
  expect moved("{top}\n8 tins Deli\nPallet B\n8 tins Corner", :onto(2, each(0, 1))) is none
  expect moved("{top}\n2. 8. tins Deli\nPallet B\n8 tins Deli", :onto(2, 1)) is none
  expect moved("{top}\n8 tins Deli\nPallet B\n8 tins Deli", :new_pallet("B")) is none
}

test "a move is refused if its line would name another stop there" {
  expect moved("{top}\n8 tins Deli\nRoute: Inn, Deli\nPallet B\n8 tins Inn", :onto(2, 1)) is none
}
