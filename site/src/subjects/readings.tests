// The files in this folder test whole sheets, and each has the rules of one subject. These helpers
// say how a sheet is read and marked, under the usual limits.
import ../notation/cartons { read_cartons }
import ../notation/section { Line, Section }
import ../notation/sheet { read_sheet }
import ../proof/fixtures { margin_of, pallets, sample_cartons }
import ../proof/summary { summarize }
import ../rules/limits { Limits }

pub const stock = "flour 400x300x180 12 90\npallet wrap 400x300x180 5 50"

pub fn sections(text: Str, cartons: Str = stock) -> List<Section> {
  read_sheet(text, read_cartons(cartons), Limits {}.deck())
}

// A letter for each line, or a layer's stop, with a space between sections.
pub fn outline(text: Str) -> Text {
  sections(text).map(section => section.lines.map(letter).join("")).join(" ")
}

pub fn letter(line: Line) -> Text {
  match line.meaning {
    :remark => "-"
    :route(_) => "R"
    :heading(_) => "P"
    :layer(layer, _) => "{layer.stop}"
    :query(_) => "?"
  }
}

// What the last line of a sheet is read as, with this carton list.
pub fn last_layer(sheet: Str, cartons: Str) -> Text {
  lines = sections(sheet, cartons: cartons).flat_map(section => section.lines)
  layer = lines[lines.size - 1].layer() else return letter(lines[lines.size - 1])
  "{layer.count}/{layer.carton.name}/{layer.stop}"
}

// What the proof says of a sheet. `queried` has the lines' numbers.
pub data Marks {
  is_passed: Bool,
  stamps: List<Text>,
  decks: List<Text>,
  queried: List<Int>,
  questions: List<Text>,
  notes: List<Text>,
}

pub fn marks(sheet: Str, cartons: Str = sample_cartons) -> Marks {
  checked = pallets(sheet, cartons: cartons)
  stamped = checked.filter(pallet => pallet.section.is_pallet())
  margin = checked.flat_map(margin_of)
  queries = margin.filter(mark => mark.is_query)
  Marks {
    is_passed: summarize(checked)?.headline == "Passed for loading",
    stamps: stamped.map(pallet => pallet.verdict().stamp),
    decks: stamped.map(pallet => pallet.load.deck.describe()),
    queried: queries.map(mark => mark.line),
    questions: queries.map(mark => mark.words),
    notes: margin.filter(mark => not mark.is_query).map(mark => mark.numbered()),
  }
}

// The words that are underlined on one more line of a pallet, and what's asked about them. That
// line has to be the only one that's queried.
pub fn query_of(top: Str, line: Str, cartons: Str = sample_cartons) -> (Text, Text) {
  sheet = "{top}\n{line}"
  found = marks(sheet, cartons: cartons)
  expect found.stamps == ["Queried"] and found.queried == [sheet.lines().size]
  last = sections(sheet, cartons: cartons).last()?.lines.last()?.meaning
  some(:query(query)) = last else panic("the last line is queried")
  (query.span.of(line), query.question)
}

// What's asked about one more line on a pallet that has a layer for the Deli.
pub fn asked(route: Str, line: Str) -> Text {
  query_of("Route: {route}\nPallet A\n8 flour for Deli", line).1
}

// The tops of two sheets on which a line can easily be taken in two ways.
pub const with_like_stops =
  "Route: Hill School, Park School, Inn, Drop Inn\nPallet A\n8 flour for stop 4"

pub const with_juice_bar = "Route: Juice Bar\nPallet A\n8 flour for Bar"

// The samples' cartons, and some whose names look like notation or like a stop.
pub const odd_cartons = sample_cartons
  + ["brand", "brand X", "L2 flour", "apple juice"].map(it => "{it} 400x300x200 9 90\n").join("")
