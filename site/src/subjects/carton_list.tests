// What a header, a queried line or the order of two figures in the carton list does to a sheet.
import ../notation/cartons { read_cartons }
import ../proof/fixtures { sample_cartons }
import ./readings { Marks, last_layer, marks }

test "a queried carton isn't replaced by one with a similar name" {
  expect last_layer("8 oil 5L @1", "oil 5L 400x300x200 20kg\nsunflower oil 5L 400x300x200 9 90")
    == "?"
}

test "whatever is wrong with a carton's line, a layer of it is queried, and others aren't" {
  name = each("oil", "oil 5L", "7 Up 330ml", "flour 16kg", "cola 24x330ml cans")
  slip =
    each("", " 400x300x200 20kg", " 40x30x20 9 90", "\t400\t300\t200\t9", " 400x300x200 9lb 90")
  other = each("best {name}", name)
  cartons = "{name}{slip}\n{other} 400x300x200 9 90\ntea 400x300x200 9 90"
  expect last_layer("8 x {name} @1", cartons) == "?"
  expect last_layer("8 tea @1", cartons) == "8/tea/1"
  if other != name { expect last_layer("8 {other} @1", cartons) == "8/{other}/1" }
}

test "a spreadsheet's columns aren't exchanged under its header" {
  flour = "flour 400x300x200 12kg holds 90kg"
  header = "Item,Length,Width,Height,Max load,Weight"
  sheet = "Pallet A\n8 eggs stop 1\n8 eggs stop 1\nPallet B\n8 flour stop 1"
  gap = each(",", "\t")
  pasted = marks(sheet, "{flour}\n{header}\neggs,400,300,240,5,12".replace(",", gap))
  expect pasted.queried == [2, 3] and pasted.stamps == ["Queried", "Sound"]

  mended = marks(sheet, "{flour}\n#{header}\neggs,400,300,240,12,5".replace(",", gap))
  expect mended.queried == [] and mended.notes == ["2: Crushed: 96 kg on a layer that holds 40 kg"]
}

test "a carton under a header isn't lost in a route, or taken for one above the header" {
  cartons =
    "wine 400x300x200 9 90\nItem,Size,Weight\neggs,400,300,240,5,12\nbox wine,400,300,240,5,12"
  line = each("Note: add 8 eggs", "Route 2: 8 eggs for Deli", "8 box wine for Deli")
  expect marks("Route: Deli\n8 wine for Deli\n{line}", cartons).queried == [3]
}

fn marks_of_buns(figures: Str) -> Marks {
  cartons = "{sample_cartons}buns 400x300x200 {figures}"
  marks("Route: Deli\nPallet A\n8 buns for Deli\n8 pasta for Deli", cartons)
}

test "a limit that's followed by “max” isn't taken for the weight" {
  figures = each(
    "- 5kg max - 12kg each",
    "(5kg max) 12kg each",
    "5kg max. 12kg each",
    "(5kg limit) (12kg)",
    "5kg stacking limit – 12kg each",
    "12kg max. 5kg",
  )
  expect marks_of_buns(figures).stamps == ["Queried"]
  expect read_cartons("buns 400x300x200 {figures}").entries[0].reading is :query(query)
    and query.question
      == "Which is the weight, and which is the limit? Write them like “12kg holds 90kg”."
}

test "a limit that plainly follows its word is read" {
  figures = each(
    "12kg max 5kg",
    "12kg max: 5kg",
    "12kg, max. 5kg",
    "12kg (max 5kg)",
    "- 12kg each - max 5kg",
    "12kg - 5kg max",
    "holds 5kg max, weighs 12kg",
  )
  expect marks_of_buns(figures).notes == ["3: Crushed: 48 kg on a layer that holds 40 kg"]
}
