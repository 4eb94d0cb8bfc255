import unicode
import ../subjects/readings { last_layer, letter, outline, sections, stock }

expect outline("") == "-"
expect outline("8 flour stop 2\n8 flour stop 1") == "21"

expect outline("Van: 3\nRoute: Deli, Inn\nPallet A\n8 flour Inn\n----\nPallet B\n8 flour Deli")
  == "-R P2- P1"

expect outline("Pallet A\r\nRoute: Deli, Inn\r\npallet wrap x2 Inn\r\n") == "PR2-"

expect outline("8 flour stop 1\n  \"\nditto\n3.") == "1???"
expect outline("2. 8 flour stop 1\n1. 8 flour stop 1\nPallet B\n1. 8 flour stop 1") == "1? P1"
expect sections("Pallet A euro\nPallet B").map(section => section.deck.width) == [800, 1000]

test "a line that only looks like a heading doesn't cut its pallet in two" {
  line = each("pallet wrap", "PALLET A continued", "PALLET A # continued")
  expect outline("Pallet A\n8 flour stop 1\n{line}\n8 flour stop 1") == "P1?1"
}

expect outline("Pallet\nPallet chilled\nPallet frozen\nPallet euro") == "P P P P"

// The parts that a heading may have.
table PalletName | typed: Str {
  unnamed        | ""
  letter         | "B"
  letters        | "éZ7"
  number         | "#3"
  code           | "DK-12-b"
}

table DeckForm | typed: Str      | size: Str {
  house        | ""              | "1200 × 1000 mm"
  euro         | "(Euro)"        | "1200 × 800 mm"
  eur          | "EUR"           | "1200 × 800 mm"
  epal         | "epal"          | "1200 × 800 mm"
  bare         | "800x600"       | "800 × 600 mm"
  spaced       | "1000 × 600 mm" | "1000 × 600 mm"
  starred      | "900mm*700mm"   | "900 × 700 mm"
}

table Gap  | typed: Str {
  space    | " "
  no_break | "\u{a0}"
  comma    | ", "
  dash     | " – "
}

type Temperature = chilled | frozen | ambient
type Letter = u8 where 'a' <= it <= 'z'
type Stray = word([Letter; 5]) | second_deck(DeckForm)

test "a heading is read in full, or else is queried and starts no pallet" (
  name: PalletName,
  form: DeckForm,
  before: Temperature?,
  after: Temperature?,
  gap: Gap,
  stray: Stray,
  place: u8,
) {
  (first, last) = (before?.name else "", after?.name else "")
  var parts: List<Text> = ["Pallet", name.typed, first, form.typed, last]
  extra: Text = match stray {
    :word(letters) => letters.map(it => "{Char(it)}").join("")
    :second_deck(other) => if form == :house or other == :house {
      "euro 800x600"
    } else {
      other.typed
    }
  }

  remark = if name == :unnamed { "" } else { " # {extra}" }
  understood = "8 flour stop 1\n{parts.join(gap.typed)}{remark}\n8 flour stop 1"
  expect outline(understood) == "1 P1" and sections(understood)[1].deck.describe() == form.size

  parts.insert(1 + Int(place) % parts.size, extra)
  expect outline("8 flour stop 1\n{parts.join(gap.typed)}\n8 flour stop 1") == "1?1"
}

const pieces: List<Text> = [
  "\n", "\n", " ", "Pallet", "Route:", "8", "flour", "stop", "x", ",", ".", "#", "é", "L", "-",
  "\r",
]

test "no line is lost or altered" (picks: List<u8>, ending: Text) {
  text = picks.map(pick => pieces[Int(pick) % pieces.size]).join("") + ending
  lines = sections(text).flat_map(section => section.lines)
  expect lines.map(line => line.text).join("\n") == text
  for line in lines {
    expect line.text.contains(line.body().of(text))
    if line.meaning is :query(query) { expect not query.span.of(line.text).is_empty() }
  }
}

test "a heading that's repeated in another spelling doesn't cut its pallet in two" {
  expect outline("Pallet 1\n8 flour @1\n{each("Plt 1", "Pallet  1", "Pallet #1")}\n8 flour @1")
    == "P1?1"
}

test "two headings in a row start two pallets just when their names differ" {
  (first, second) = (each("É-1", "b2"), each("É-1", "b2"))
  spelling = each("Pallet N", "plt N", "PALLET:\tN", "== Pallet  (N) ==", "Pallet N euro")
  name = each(second, unicode.lower(second), second.replace("-", ""))

  // The top of a second page may give the route again.
  route = each("", "Route: Deli, Inn\n", "Run 2:  deli -> inn\n")
  top = "Route: Deli, Inn\nPallet {first}\n8 flour @1\n"
  found = sections("{top}{route}{spelling.replace("N", name)}\n8 flour @1")
  expect found.count(section => section.is_pallet()) == if first == second { 1 } else { 2 }
}

test "a number that isn't a count isn't taken for one" {
  line = each("6 pack", "flour #2", "#8 flour", "2)flour", "3.\u{a0}flour", "Layer 1-3: flour")
  expect last_layer("{line} @1", "{stock}\nbeer 6 pack 400x300x200 9 90") == "?"
}

test "a whole layer is read, and one that has lost its count or its carton is queried" {
  stop = each("Deli", "4 Mill Lane", "Unit 4", "Olive Tree", "The Black Olive")
  carton = each("olive oil", "beer 6 pack", "burger buns 12")
  label = each("", "- ", "2. ", "Layer 2: ")
  form = each("N C for S", "N C, S", "C\tN\tS", "S: N C", "S, C N")

  top = "Route: Inn, {stop}\n{label}"
  cartons = "{carton} 400x300x200 9 90"
  (count, goods) = each(("8", carton), ("", carton), ("8", ""))
  line = form.replace("N", count).replace("C", goods).replace("S", stop)
  expected = if count == "" or goods == "" { "?" } else { "8/{carton}/2" }
  expect last_layer(top + line, cartons) == expected
}

// Every word of up to six of these characters that has a letter or a digit at each end.
fn would_be_names() -> List<Text> {
  var all = List<Text>(), words: List<Text> = ["k", "7"]
  for _ in 0..6 {
    all.extend(words.filter(word => word.ends_with("k") or word.ends_with("7")))
    words = words.flat_map(word => ["k", "7", "-", "/", "."].map(next => "{word}{next}"))
  }

  all
}

fn is_allowed_name(typed: Str) -> Bool {
  // Two slashes start a remark, and punctuation after a name is forgiven.
  word = typed.cut_text("//").0.trim_end_chars(ascii_set("-."))
  before = word.cut('7').0
  after = word.cut_last('7').1 else return word == "k"
  before is "" | "k" | "kk" | "k-" | "kk-"
    and after is "" | "k" | "-k"
    and word == "{before}{"7".repeat(word.count("7"))}{after}"
}

test "a heading starts a pallet just when its word is a letter, or a number with a few letters" {
  deck_words = each("", " euro", " 800x600 # by the door")
  misread = would_be_names().first_where(word => {
    outline("\nPallet {word}{deck_words}") != if is_allowed_name(word) { "- P" } else { "-?" }
  })

  expect misread == none
}

test "a heading with a remark starts a pallet just when it has a name" {
  (name, words) = (each("", "B", "#3"), each("", "euro", "chilled", "800x600"))
  remark = each("# continued", "#A", "#", "// half")
  expected = if name == "" { "1?" } else { "1 P" }
  expect outline("8 flour @1\nPallet {name} {words} {remark}") == expected
}

table Drawn   | typed: Str           | pallet: Str {
  first       | "Pallet A-1"         | "a1"
  first_again | "plt a1 euro # more" | "a1"
  second      | "Pallet #2"          | "2"
  unnamed     | "Pallet"             | ""
  layer       | "8 flour @1"         | ""
  route       | "Route: Deli"        | ""
}

test "a heading is queried just when its name is taken, and is told where" (drawn: List<Drawn>) {
  text = "Route: Deli" + drawn.map(it => "\n{it.typed}").join("")
  lines = sections(text).flat_map(section => section.lines)

  // The lines of the pallets that have had a heading or a layer since the last route.
  var taken = Map<Text, Int>(), name = "", heading_line = 0
  for at, it in drawn {
    line = lines[at + 1]
    match it {
      :route => taken.clear()
      :layer => taken[name] = heading_line
      else => {
        earlier = if it.pallet == name { some(heading_line) } else { taken.get(it.pallet) }
        if it != :unnamed and earlier is some(number) {
          expect line.meaning is :query(query) and query.question.contains("line {number}")
        } else {
          expect line.meaning is :heading(_)
          name = it.pallet
          heading_line = line.number
          taken[name] = heading_line
        }
      }
    }
  }
}

test "a route that's queried frees no name, and a temperature isn't a name" {
  expect outline("Pallet A\nPallet B\nRoute Deli\nPallet A") == "P P??"
  expect outline("Pallet chilled\nPallet B\nPallet chilled") == "P P P"
  expect outline("Pallet chilled\nPallet chilled") == "P?"
  expect outline("Route: Deli\nPallet A\n8 flour @1\nRoute: Inn\nPallet A") == "R P1R P"
}

fn temperatures(top: Str) -> List<TemperatureWord> {
  sections("{top}\n8 flour @1")[0].temperatures()
}

expect temperatures(each("", "Pallet A", "Pallet A # frozen", "Pallet AMBIENT")) == [:ambient]
expect temperatures("Pallet A frozen euro chilled, frozen") == [:chilled, :frozen]
expect temperatures("Pallet A ambient chilled") == [:chilled, :ambient]

test "a line with just a count and a carton is for the stop of the layer before it" {
  line =
    each("8 flour", "flour x8", "3. 8 cases of FLOUR", "- flour 8 # for Deli", "pallet wrap x2")
  expect outline("Route: Deli, Inn\n8 flour Inn\n{line}\n8 flour\n8 flour Deli\n8 flour")
    == "R22211"
}

test "a layer with no stop still needs its number in order, and clear of its name" {
  expect outline("2. 8 flour @1\n1. 8 flour\n3. 8 flour") == "1??"
  expect outline("1. 8 flour @1\n3. 8 flour\n2. 8 flour @1") == "11?"
  expect last_layer("8 flour @1\nL2 flour x8", "{stock}\nL2 flour 400x300x200 1 2") == "?"
}

test "a caption, a heading or a route isn't taken for a layer with no stop" {
  cartons = ["dates", "pallets", "drops"].map(name => "{name} 400x300x200 9 90").join("\n")
  (line, expected) = each(
    ("Date: 12", "-"),
    ("Pallet 2", "P"),
    ("Drops: 2", "R"),
    ("dates x12", "12/dates/1"),
    ("2 pallets", "2/pallets/1"),
  )
  expect last_layer("8 dates @1\n{line}", cartons) == expected
}

test "a line that could be read with a stop isn't given the one before it" {
  cartons = ["apples", "apple juice", "apple drop inn"].map(name => "{name} 400x300x200 9 90")
  (route, line, expected) = each(
    ("Juice Bar", "8 apple juice", "?"),
    ("Inn, Drop Inn", "8 apple drop inn", "?"),
    ("Inn", "8 apple juice", "8/apple juice/1"),
    ("Inn", "8 juice", "?"),
  )
  expect last_layer("Route: Deli, {route}\n8 apples Deli\n{line}", cartons.join("\n")) == expected
}

table RunLine | typed: Str {
  no_stop     | "8 flour"
  deli        | "8 flour for Deli"
  inn         | "flour x8 @2"
  blank       | ""
  remark      | "# for Inn"
  caption     | "Driver: Sam"
  heading     | "Pallet"
  route       | "Route: Deli, Inn"
  slip        | "8 fluor for Inn"
  unfinished  | "8 flour for"
  broken      | "8 flour @1 # top\u{2028}8 flour @2"
  bad_heading | "Pallet ok"
}

test "a run goes on through remarks, and ends at a heading, a route or a query" (
  drawn: List<(RunLine, Bool)>,
) {
  kinds = drawn.flat_map(((it, is_followed)) => if is_followed { [it, :no_stop] } else { [it] })
  found = sections("Route: Deli, Inn" + kinds.map(it => "\n{it.typed}").join(""))

  // The run's stop, and the line that gave it.
  var run: (Int, Int)? = none
  for section in found {
    for line in section.lines.filter(line => line.number > 1) {
      kind = kinds[line.number - 2]
      expect section.stop_line(line)?.number == if kind == :no_stop { run?.1 } else { none }
      match kind {
        :no_stop => if run is some((stop, _)) {
          expect letter(line) == "{stop}"
        } else {
          expect line.meaning is :query(query) and query.question == "Which stop is this for?"
        }
        :deli => run = (1, line.number)
        :inn => run = (2, line.number)
        :blank | :remark | :caption => continue
        else => run = none
      }
    }
  }
}

test "a layer that's broken off just before its stop is asked for it, and joins no run" {
  goods = each("8 flour", "2. flour x8", "- 8 cases of flour", "pallet wrap x2")
  lead = each(" - ", "-", " – ", "—", ": ", " (", " [", ", (", " -\u{a0}", " -> ", " @", " for ")
  ending = each("", "\r", "\t# wrap", " // to come.")
  top = "Route: Deli, Inn\n8 flour Inn\n"
  expect outline("{top}{goods}{lead}Deli{ending}") == "R21"
  expect sections("{top}{goods}{lead}{ending}")[0].lines[2].meaning is :query(query)
    and query.question == "Which stop is this for?"
  expect outline("{top}{goods} # wrap{lead}") == "R22"
}
