// What a heading may have. One that's queried starts no pallet.
import test_tabs { css, open_tab }
import ../notation/headings { TemperatureWord }
import ../views/steps { noted_lines, opened, queried_lines }
import ./readings { marks, outline, sections }

test "a line that only looks like a heading doesn't cut its pallet in two" {
  line = each("pallet wrap", "PALLET A continued", "PALLET A # continued")
  expect outline("Pallet A\n8 flour stop 1\n{line}\n8 flour stop 1") == "P1?1"
}

expect outline("Pallet\nPallet chilled\nPallet frozen\nPallet euro") == "P P P P"

// The parts that a heading may have.
table PalletName | typed: Str {
  unnamed        | ""
  letter         | "B"
  letters        | "éZ7"
  number         | "#3"
  code           | "DK-12-b"
}

table DeckForm | typed: Str      | size: Str {
  house        | ""              | "1200 × 1000 mm"
  euro         | "(Euro)"        | "1200 × 800 mm"
  eur          | "EUR"           | "1200 × 800 mm"
  epal         | "epal"          | "1200 × 800 mm"
  bare         | "800x600"       | "800 × 600 mm"
  spaced       | "1000 × 600 mm" | "1000 × 600 mm"
  starred      | "900mm*700mm"   | "900 × 700 mm"
}

table Gap  | typed: Str {
  space    | " "
  no_break | "\u{a0}"
  comma    | ", "
  dash     | " – "
}

type Temperature = chilled | frozen | ambient
type Letter = u8 where 'a' <= it <= 'z'
type Stray = word([Letter; 5]) | second_deck(DeckForm)

test "a heading is read in full, or else is queried and starts no pallet" (
  name: PalletName,
  form: DeckForm,
  before: Temperature?,
  after: Temperature?,
  gap: Gap,
  stray: Stray,
  place: u8,
) {
  (first, last) = (before?.name else "", after?.name else "")
  var parts: List<Text> = ["Pallet", name.typed, first, form.typed, last]
  extra: Text = match stray {
    :word(letters) => letters.map(it => "{Char(it)}").join("")
    :second_deck(other) => if form == :house or other == :house {
      "euro 800x600"
    } else {
      other.typed
    }
  }

  remark = if name == :unnamed { "" } else { " # {extra}" }
  understood = "8 flour stop 1\n{parts.join(gap.typed)}{remark}\n8 flour stop 1"
  expect outline(understood) == "1 P1" and sections(understood)[1].deck.describe() == form.size

  parts.insert(1 + Int(place) % parts.size, extra)
  expect outline("8 flour stop 1\n{parts.join(gap.typed)}\n8 flour stop 1") == "1?1"
}

test "a heading with a remark starts a pallet just when it has a name" {
  (name, words) = (each("", "B", "#3"), each("", "euro", "chilled", "800x600"))
  remark = each("# continued", "#A", "#", "// half")
  expected = if name == "" { "1?" } else { "1 P" }
  expect outline("8 flour @1\nPallet {name} {words} {remark}") == expected
}

test "a word or a remark after “Pallet” doesn't cut a crushed pallet into two sound ones" {
  line = each("Pallet ok", "Pallet # continued")
  found = marks("Pallet A\n8 eggs stop 1\n{line}\n10 flour stop 1")
  expect found.stamps == ["Queried"] and found.queried == [3]
  expect found.notes == ["2: Crushed: 120 kg on a layer that holds 96 kg"]
}

test "a sentence that starts with “Pallet” doesn't hide a crushed layer" with test_tabs {
  tab = open_tab("/")
  for words in ["liner here", "liner", "continued", "must be wrapped"] {
    tab.type("Build sheet", "Pallet A\n8 eggs stop 1\nPallet {words}\n10 flour stop 1")
    expect tab.texts(css(".stamp")) == ["Queried"]
    expect tab.texts(css(queried_lines)) == ["3"] and tab.texts(css(noted_lines)) == ["2"]
    expect tab.texts(css(".note")) == ["Crushed: 120 kg on a layer that holds 96 kg"]
  }
}

test "a heading with a word that isn't understood is queried" with test_tabs {
  tab = open_tab("/")
  for words in [
    "europallet", "(half pallet)", "eruo", "not euro", "top down", "120x80 cm", "euro 1200x1000",
  ] {
    tab.type("Build sheet", "Pallet A {words}\n10 flour stop 1")
    expect tab.texts(css(".stamp")) == ["Queried"] and tab.texts(css(queried_lines)) == ["1"]
    expect tab.has_text(css(".query"), "Other words can go after a #")
    expect tab.texts(css("h2")) == ["Returned for correction"]
  }
}

test "a heading may have a name, a deck, a temperature and a remark" with test_tabs {
  tab = open_tab("/")
  for (heading, deck) in [
    ("Pallet", "1200 × 1000 mm"),
    ("Plt AB1", "1200 × 1000 mm"),
    ("== PALLET A-12 chilled ==", "1200 × 1000 mm"),
    ("Pallet B # half for the hotel", "1200 × 1000 mm"),
    ("Pallet #3 (Euro) frozen", "1200 × 800 mm"),
    ("Pallet C, 1200 x 1200 mm", "1200 × 1200 mm"),
  ] {
    tab.type("Build sheet", "{heading}\n8 flour stop 1")
    expect tab.texts(css(".stamp")) == ["Sound"] and tab.count(css(".query")) == 0
    expect tab.texts(css(".gloss"))[0] == "{deck}, 350 mm tall, 121 kg"
  }
}

test "a heading's query says what a name is, or asks for one" with test_tabs {
  tab = opened("Plt AB\n8 eggs stop 1\nPallet # continued\n10 flour stop 1")
  expect tab.texts(css(".stamp")) == ["Queried"] and tab.texts(css(queried_lines)) == ["1", "3"]
  expect tab.texts(css(".query"))[0].contains("its name is one letter or a number")
  expect tab.texts(css(".query"))[1].contains("give it a name")
  expect tab.texts(css(".note")) == ["Crushed: 120 kg on a layer that holds 96 kg"]
}

fn temperatures(top: Str) -> List<TemperatureWord> {
  sections("{top}\n8 flour @1")[0].temperatures()
}

expect temperatures(each("", "Pallet A", "Pallet A # frozen", "Pallet AMBIENT")) == [:ambient]
expect temperatures("Pallet A frozen euro chilled, frozen") == [:chilled, :frozen]
expect temperatures("Pallet A ambient chilled") == [:chilled, :ambient]
