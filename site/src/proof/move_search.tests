// Whole sheets, with the usual limits and the samples' cartons.
import ../notation/cartons { read_cartons }
import ../rules/limits { Limits }
import ./fixtures { pallets, sample_cartons }
import ./offers { accept_move, offers }

// Each move as its line, where it goes and the line that it would follow. Every one is accepted.
fn moves(sheet: Str, cartons: Str = sample_cartons, limits: Limits = Limits {}) -> List<Text> {
  checked = pallets(sheet, cartons: cartons, limits: limits)
  offers(checked, read_cartons(cartons)).filter_map(offer => {
    some(:move(move)) = offer else return none
    expect accept_move(sheet, read_cartons(cartons), limits, move) is not none
    (source, host) = (checked[move.from], checked[move.host()])
    to = if move.to is :new_pallet(name) { "new {name}" } else { host.title() }
    some("{source.line_of(move.layer).number} to {to} after {move.to.follows(host.section)}")
  })
}

const route = "Route: Corner Deli, Hill School"
const wrong = "8 eggs for School\n10 flour for Deli # side door"
const roomy = "10 tinned tomatoes for School\n8 crisps for Deli"
const usual = "{route}\nPallet A\n{wrong}\nPallet B\n{roomy}"

expect moves(usual) == ["4 to Pallet B after 6"]

test "a layer is laid out for its new deck" {
  expect moves(usual.replace("B\n10", "B euro\n8")) == ["3 to Pallet B after 6"]

  // Ten cartons just fill either deck, so the flour only fits this one if its pattern is turned.
  turned = usual.replace("B\n10", "B 1000x1200\n10")
  expect moves(turned) == ["4 to Pallet B after 6"]
}

test "a move that would raise a query is passed over" {
  expect moves(usual.replace("crisps for Deli", "crisps for Corner")) == ["3 to Pallet B after 6"]
  expect moves(usual.replace("10 flour", "2. 10. flour")) == ["3 to Pallet B after 6"]

  // With this carton listed, "Pallet C" isn't read as a heading.
  alone = "{route}\nPallet A\n{wrong}\nPallet B"
  expect moves(alone) == ["4 to new C after 4"]
  expect moves(alone, cartons: "{sample_cartons}pallet C collar 400x300x100 1kg holds 9kg") == []
}

test "the headings need the same temperature words, and none counts as ambient" {
  kinds = [
    ["", " ambient"].list(),
    [" chilled"],
    [" frozen"],
    [" chilled frozen", " Frozen, chilled"],
  ]
  (first, second) = (each(0..4), each(0..4))
  for a in kinds[first] {
    for b in kinds[second] {
      expect moves(usual.replace("Pallet A", "Pallet A{a}").replace("Pallet B", "Pallet B{b}"))
        == [if first == second { "4 to Pallet B after 6" } else { "4 to new C after 4" }]
    }
  }
}

test "a layer never passes a Route line or a query, up the sheet or down" {
  between = each(route, "Pallet X\n8 crsps for Deli", "Pallet X\nRoute reversed: Inn\n{route}")
  expect moves("{route}\nPallet A\n{wrong}\n{between}\nPallet B\n{roomy}") == ["4 to new C after 4"]
  expect moves("{route}\nPallet B\n{roomy}\n{between}\nPallet A\n{wrong}") is [move]
    and move.contains("new C")
}

test "it may pass a caption, an empty pallet or another temperature's" {
  between = each("Van: 4\nDate: Tuesday", "Pallet X\n", "Pallet X frozen\n8 flour for Deli")
  expect moves("{route}\nPallet A\n{wrong}\n{between}\nPallet B\n{roomy}")
    == ["4 to Pallet B after 8"]
}

test "a query that isn't between the two pallets doesn't matter" {
  expect moves("{usual.replace("Pallet A", "what?\nPallet A")}\nPallet X\nwhat?")
    == ["5 to Pallet B after 7"]
}

test "a queried pallet neither gives nor takes a layer" {
  expect moves(usual.replace("crisps", "crsps")) == ["4 to new C after 4"]
  expect moves(usual.replace("Pallet B", "what?\nPallet B")) == []
}

test "a Route line under a heading is that pallet's own" {
  expect moves(usual.replace("Pallet B", "Pallet B\n{route}")) == ["4 to new C after 4"]
  expect moves("Pallet A\n{route}\n{wrong}\nPallet B\n{roomy}") == ["4 to Pallet B after 6"]
}

test "a pallet with no route, or under two Route lines, neither gives nor takes a layer" {
  expect moves("Pallet A\n8 eggs stop 2\n10 flour stop 1\nPallet B\n10 flour stop 2") == []
  expect moves(usual.replace("10 flour", "{route}\n10 flour")) == []
  expect moves(usual.replace("8 crisps", "{route}\n8 crisps")) == ["4 to new C after 4"]
}

test "a pallet keeps its only layer, and one with a swap is offered no move" {
  expect moves("{route}\nPallet A euro\n10 flour for Deli\nPallet B\n10 flour for School") == []
  expect moves(usual.replace("eggs for School", "eggs for Deli").replace("10 flour", "8 flour"))
    == []
}

test "neither pallet may have over 24 layers, before or after" {
  (cartons, size) = ("{sample_cartons}card 400x300x10 100g holds 900kg", each(23, 24, 25))
  cards = "10 card for School\n"
  expect moves("{route}\nPallet A\n{wrong}\nPallet B\n{cards.repeat(size)}", cartons: cartons)
    == [if size < 24 { "4 to Pallet B after 28" } else { "4 to new C after 4" }]
  expect moves("{route}\nPallet A\n{cards.repeat(size - 2)}{wrong}", cartons: cartons).size
    == if size <= 24 { 1 } else { 0 }
}

test "ties go to the highest layer, then the earliest pallet, then the highest place" {
  flour = "8 flour for Deli\n"
  tall = "{"8 crisps for Deli\n".repeat(4)}"
  expect moves(
    "{route}\nPallet A\n{flour.repeat(2)}Pallet B\n{flour.repeat(2)}{tall}Pallet C\n{flour}"
  ) == ["11 to Pallet A after 4"]
}

test "a move that mends the other pallet too comes first" {
  ledge = "4 tinned tomatoes for School\n9 tinned tomatoes for Deli"
  source = "8 eggs for School\n6 tinned tomatoes for Deli\n6 tinned tomatoes for Deli"
  expect moves("{route}\nPallet A\n{source}\nPallet B\n10 flour for School\nPallet C\n{ledge}")[0]
    == "5 to Pallet C after 9"
}

test "a new pallet isn't offered if any other move helps, or if it would have a fault" {
  expect moves("{route}\nPallet A\n8 eggs for School\n12 flour for Deli") == ["3 to new B after 4"]
  expect moves("{route}\nPallet A\n12 flour for School\n12 flour for Deli") == []

  // Without its flour the pallet would be sound, but only the crisps can go on the other one.
  source = "8 eggs for School\n10 flour for Deli\n8 crisps for Deli"
  expect moves("{route}\nPallet A\n{source}\nPallet B euro\n8 flour for Deli\n8 flour for Deli")
    == ["5 to Pallet B after 8"]
}

fn new_name(heading: Str, others: [Text]) -> Text {
  rest = others.map(name => "\nRoute: Inn\nPallet {name}").join("")
  moves("{route}\n{heading}\n{wrong}{rest}")[0].strip_prefix("4 to new ")?.trim_suffix(" after 4")
    else ""
}

test "a new pallet takes the first free letter, or else the lowest free number" {
  expect new_name("Pallet C", ["a", "B-1", "1"]) == "B" and new_name("Plt é", []) == "A"
  expect new_name(each("", "Pallet", "Pallet A1", "Pallet 7"), ["#1", "02", "3b", "4"]) == "3"

  letters = "BCDEFGHIJKLMNOPQRSTUVWXY".char_list().map(letter => "{letter}")
  expect new_name("Pallet A", letters) == "Z" and new_name("Pallet A", letters + ["Z", "1"]) == "2"
}

test "every pallet of a full lorry is offered its move" {
  set_time_limit(120s)
  cartons = "card 400x300x40 1kg holds 900kg\nslab 400x300x40 4kg holds 900kg"

  // The odd ones are too heavy, and the even ones stand on one carton, which can join another's.
  (heavy, perched) =
    ("10 slab for Deli\n".repeat(23), "1 card for School\n" + "10 card for Deli\n".repeat(22))
  lorry = List.filled_by(26, at => "Pallet {at + 1}\n{if at % 2 == 0 { heavy } else { perched }}")
  expect moves("{route}\n{lorry.join("")}", cartons: cartons) == List.filled_by(26, at => {
    heading = 2 + 24 * at
    if at % 2 == 0 {
      "{heading + 23} to Pallet 2 after 49"
    } else {
      "{heading + 1} to {if at == 1 { "Pallet 4 after 75" } else { "Pallet 2 after 27" }}"
    }
  })
}

const top_heavy =
  "{route}\nPallet A\n8 pasta for Deli\n8 pasta\n8 pasta\n8 pasta\n8 pasta\n8 pasta\n8 pasta"

test "a line with no stop moves only on top of a layer for its own, and never to a new pallet" {
  (other, expected) = each(
    ("8 flour for Deli", "9 to Pallet B after 11"),
    // It has no name for the stop to disagree with.
    ("8 flour for Corner", "9 to Pallet B after 11"),
    ("8 flour for School\n8 flour for Deli\n8 flour", "9 to Pallet B after 13"),
    ("8 flour for School", ""),
    ("8 crisps for Deli", ""),
    ("", ""),
  )
  expect moves("{top_heavy}\nPallet B\n{other}").join("") == expected
}

test "a line that gives a run its stop moves only if the layer beneath has that stop too" {
  (beneath, rest) = ("{route}\nPallet A\n10 flour for", "12 flour for Deli\n8 pasta")
  expect moves("{beneath} School\n{rest}\nPallet B 1200x1200\n12 flour for School") == []
  expect moves("{beneath} Deli\n{rest}\nPallet B 1200x1200\n12 flour for School")
    == ["4 to Pallet B after 7"]
}

test "a line with no stop is passed over if it would read differently without its number" {
  other = "\nPallet B\n8 flour for Deli"
  expect moves("{top_heavy}\n1. 8 pasta{other}") == ["10 to Pallet B after 12"]
  expect moves("{top_heavy}\n1. 8. pasta{other}") == ["9 to Pallet B after 12"]
}
