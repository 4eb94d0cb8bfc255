// The files in this folder test whole sheets, and each has the rules of one subject. These helpers
// say how a sheet is read and marked, under the usual limits.
import ../notation/cartons { read_cartons }
import ../notation/sheet { Line, Section, read_sheet }
import ../proof/fixtures { margin_of, pallets, sample_cartons }
import ../proof/summary { summarize }
import ../rules/limits { Limits }

pub const stock = "flour 400x300x180 12 90\npallet wrap 400x300x180 5 50"

pub fn sections(text: Str, cartons: Str = stock) -> List<Section> {
  read_sheet(text, read_cartons(cartons), Limits {}.deck())
}

// A letter for each line, or a layer's stop, with a space between sections.
pub fn outline(text: Str) -> Text {
  sections(text).map(section => section.lines.map(letter).join("")).join(" ")
}

pub fn letter(line: Line) -> Text {
  match line.meaning {
    :remark => "-"
    :route(_) => "R"
    :heading(_) => "P"
    :layer(layer, _) => "{layer.stop}"
    :query(_) => "?"
  }
}

// What the last line of a sheet is read as, with this carton list.
pub fn last_layer(sheet: Str, cartons: Str) -> Text {
  lines = sections(sheet, cartons: cartons).flat_map(section => section.lines)
  layer = lines[lines.size - 1].layer() else return letter(lines[lines.size - 1])
  "{layer.count}/{layer.carton.name}/{layer.stop}"
}

// What the proof says of a sheet. `queried` has the lines' numbers.
pub data Marks {
  is_passed: Bool,
  stamps: List<Text>,
  decks: List<Text>,
  queried: List<Int>,
  questions: List<Text>,
  notes: List<Text>,
}

pub fn marks(sheet: Str, cartons: Str = sample_cartons) -> Marks {
  checked = pallets(sheet, cartons: cartons)
  stamped = checked.filter(pallet => pallet.section.is_pallet())
  margin = checked.flat_map(margin_of)
  queries = margin.filter(mark => mark.is_query)
  Marks {
    is_passed: summarize(checked)?.headline == "Passed for loading",
    stamps: stamped.map(pallet => pallet.verdict().stamp),
    decks: stamped.map(pallet => pallet.load.deck.describe()),
    queried: queries.map(mark => mark.line),
    questions: queries.map(mark => mark.words),
    notes: margin.filter(mark => not mark.is_query).map(mark => mark.numbered()),
  }
}

// What's asked about one more line on a pallet, which has to be stamped Queried.
pub fn asked(route: Str, line: Str) -> Text {
  found = marks("Route: {route}\nPallet A\n8 flour for Deli\n{line}")
  expect found.stamps == ["Queried"] and found.queried == [4]
  found.questions[0]
}
