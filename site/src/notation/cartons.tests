import ./catalog { Reading }

fn readings(text: Str) -> List<Reading> { read_cartons(text).entries.map(entry => entry.reading) }

fn question(line: Str) -> Text {
  if readings(line) is [:query(query)] { query.question } else { "no query" }
}

test "a carton can be written in many ways" {
  line = each(
    "Flour 400x300x180 12.5kg holds 90kg",
    "Flour: 40 × 30 × 18 cm, weighs 12,5 kg, takes up to 90 kg on top",
    "Flour\t400\t300\t180\t12.5\t90",
    "Flour,400,300,180,12.5,90",
    "Flour - 400x300x180 - 12.5 - 90kg",
    "Flour 400x300x180 12.5kg each, weight limit 90kg",
    "Flour 0.4m x 30cm x 180mm max 90 kg weight 12500 g  # new supplier",
  )

  expect readings(line) == [
    :carton(Carton {
      name: "Flour",
      length: 400,
      width: 300,
      height: 180,
      weight: 12_500,
      bears: 90_000,
    }),
  ]
}

expect read_cartons("\n# drinks\ncola 24x330ml 400x270x125 9kg 80kg").entries
    .map(it => (it.line, it.name.text))
  == [(2, "cola 24x330ml")]

test "a line with too few figures, or too many, is queried" {
  line = each(
    "flour",
    "flour 400x300x180 12kg",
    "400x300x180 12 90",
    "cola 330 400x270x125 9kg",
    "flour 400 300 180 12 90 8",
  )
  expect question(line).starts_with("A carton needs")
}

expect question("flour 40x30x18 12kg 90kg").contains("centimetres")
expect question("flour 400x300x180 26lb 90kg").contains("“lb”")
expect question("flour 400x300x180 12kg stack 5 high").contains("“high”")
expect question("flour 400x300x0 12kg 90kg").contains("from 1 mm")
expect question("flour 400x300x180 12kg 1,200kg").contains("What number")

test "neither of two cartons with one name is trusted" {
  expect readings("egg 400x300x180 9 20\nEggs 400x300x180 9 90") is [:query(_), :query(_)]
}

test "any text can be pasted" (text: Text) {
  for entry in read_cartons(text).entries {
    if entry.reading is :query(query) {
      expect not query.span.of(text.lines()[entry.line]).is_empty()
    }
  }
}

test "a stacking limit that comes first isn't taken for the weight" {
  figures = each("holds 5kg max, weighs 12kg", "up to 5kg on top, weighs 12kg")
  expect readings("eggs 400x300x240 {figures}") == readings("eggs 400x300x240 12kg holds 5kg")
}

test "two figures that may not be a weight and then a limit are queried" {
  figures = each(
    "5kg max, 12kg each",
    "holds 5kg, max 12kg",
    "weighs 10 to 12kg",
    "10-12kg",
    "holds 5–9 kg",
  )
  expect question("eggs 400x300x240 {figures}").starts_with("Which is the weight")
}

const weight_phrases: List<Text> = ["weighs N", "weight N", "N weight", "weighs N each"]

const limit_phrases: List<Text> = [
  "holds N",
  "holds N max",
  "max N",
  "N max",
  "N limit",
  "N on top",
  "up to N",
  "takes up to N on top",
  "stacking limit N",
]

test "however they're worded, a weight and a limit are never read as each other" {
  (weight, limit) = (each(weight_phrases), each(limit_phrases))
  (gap, is_limit_first) = (each(", ", "\t", " and ", " "), each(false, true))
  figures = [weight.replace("N", "12kg"), limit.replace("N", "5kg")]
  typed = if is_limit_first { figures.reversed().join(gap) } else { figures.join(gap) }
  match readings("eggs 400x300x240 {typed}")[0] {
    :carton(carton) => expect (carton.weight, carton.bears) == (12_000, 5_000)
    :query(_) => expect gap == " " or (is_limit_first and limit.starts_with("N"))
  }
}

// Ways to set two phrases apart. A sign is read as a word, so it may get any line queried.
const punctuated: List<Text> = [
  "A - B", "A – B", "A—B", "A. B", "A, B", "A; B", "A | B", "A\tB", "A = B", "A · B", "• A • B",
  "(A) B", "A (B)", "(A) (B)", "[A]: B", "\"A\" B", "'A' B", "‘A’\u{a0}B",
]

const signed: List<Text> = ["A -> B", "A → B", "A @ B", "A / B", "A & B"]

test "whatever sets them apart, a weight and a limit are never read as each other" {
  weight = each(weight_phrases + ["N", "N each"]).replace("N", "12kg")
  (limit, is_limit_first) = (each(limit_phrases).replace("N", "5kg"), each(false, true))
  (first, second) = if is_limit_first { (limit, weight) } else { (weight, limit) }
  for form in punctuated + signed {
    line = "eggs 400x300x240 {form.replace("A", first).replace("B", second)}"
    match readings(line)[0] {
      :carton(carton) => expect (line, carton.weight, carton.bears) == (line, 12_000, 5_000)
      :query(_) => expect is_limit_first or weight.ends_with("weight") or signed.has(form)
    }
  }
}

test "“max” goes with the next figure, after a separator or with only a colon between" {
  figures = each(
    "12kg max 5kg each",
    "12kg max\u{a0}:\u{a0}5kg",
    "12kg - takes up to 5kg",
    "12kg each; max - 5kg",
    "12kg | limit (5kg)",
    "12kg\tholds = 5kg",
    "holds 5kg - weighs: 12kg",
  )
  expect readings("eggs 400x300x240 {figures}") == readings("eggs 400x300x240 12kg holds 5kg")
}

test "a figure that has no unit of its own isn't given an unlikely one" {
  figures = each(
    "40cm x 30cm x 24 7kg 12kg",
    "40cm x 30 x 24 7kg 12kg",
    "400x300x240 500g holds 900",
    "400x300x240 0.5kg stack 5",
  )
  expect question("eggs {figures}").starts_with("What unit")
}

test "whichever units are left out, a carton is read in the one that she gave, or is queried" {
  (unit, sizes) =
    each(("mm", ["400", "300", "200"]), ("cm", ["40", "30", "20"]), ("m", [".4", ".3", ".2"]))
  (mass, weights) = each(("kg", ["0.5", "2"]), ("g", ["500", "2000"]))
  units = [each("", unit), each("", unit), each("", unit)]
  (first, second) = each((mass, mass), (mass, ""), ("", mass))
  size = List.filled_by(3, at => "{sizes[at]}{units[at]}").join(" x ")

  match readings("buns {size} {weights[0]}{first} holds {weights[1]}{second}")[0] {
    :carton(it) =>
      expect (it.length, it.width, it.height, it.weight, it.bears) == (400, 300, 200, 500, 2000)
    :query(_) => expect (unit != "mm" and units[2] == "") or (mass == "g" and first != second)
  }
}

test "a carton never gets another carton's figures, or another column's" {
  line = each(
    "buns 400x300x200 2kg holds 3kg; tins 400x300x200 12kg holds 90kg",
    "buns 400x300x200 2kg 3kg # soft\u{2028}tins 400x300x200 12kg 90kg",
    "eggs 400mm 300mm 240mm 7 12 80",
    "cola 330\t400\t270\t125\t9\t",
  )
  expect readings(line) is [:query(_)]
}

test "however a carton is written, one with figures to spare is queried" {
  name =
    each("buns", "1023 lager 4x6x330ml 5%", "1023 4x6x330ml lager", "cake box 200x200x100 white")
  figures = each(
    " 400x300x200 2kg holds 3kg",
    ": 40 × 30 × 20 cm, 2 kg, max 3 kg",
    " 400mm 300mm 200mm 2 3",
    "\t400\t300\t200\t2\t3",
    ",400,300,200,2,3",
  )

  expect readings(name + figures) is [:carton(it)] and it.name == name and it.bears == 3000
  spare = each(" 80", "\t80", "; tins{figures}", "\u{2028}tins 400x300x200 12kg 90kg")
  expect readings(name + figures + spare) is [:query(_)]
}

expect readings("buns 400x300x200 2kg; tins 400x300x200 12kg 90kg") is [:query(_)]

// A line of a pasted list. Each comma stands for a divider, and N for the line's number.
table Pasted     | typed: Str                                    | is_header: Bool {
  row            | "row N,400,300,240,5,12"                      | false
  worded         | "worded N 400x300x240 5kg holds 12kg"         | false
  header         | "Item,Length,Width,Height,Max load,Weight"    | true
  short_header   | "Item,Size (cm),Load # sheet N"               | true
  gappy_header   | ",,,,Holds,Weighs"                            | true
  signed_header  | "Item #,L,W,H,Holds,Weighs"                   | true
  counted_header | "Item,# per case,Size"                        | true
  marked_header  | " # Item,Length,Width,Height,Max load,Weight" | false
  title          | "Dry goods,ambient # flour,pasta,rice"        | false
  short_row      | "short N,400,300"                             | false
  empty_row      | ",,,,,"                                       | false
}

table Divider | typed: Str {
  comma       | ","
  tab         | "\t"
  semicolon   | ";"
  bar         | " | "
}

test "a carton is read just when there's no header above it" (
  lines: List<Pasted>,
  divider: Divider,
) {
  var text = "", expected = List<Size>()
  for at, line in lines {
    text.add(line.typed.replace("N", "{at}b").replace(",", divider.typed) + "\n")
    if line is :row | :worded and not lines[..at].any(it => it.is_header) { expected.push(at) }
  }

  expect read_cartons(text).entries.filter(it => it.reading is :carton(_)).map(it => it.line)
    == expected
}

test "a carton above a header is kept, unless it's listed again below" {
  top = "oil 400x300x200 9 90\nItem;Size;Weight"
  expect readings("{top}\noil 5L;400;300;200;9;90") is [:carton(_), :query(_), :query(_)]
  expect readings("{top}\noil;400;300;200;9;90") is [:query(_), :query(_), :query(_)]
}
