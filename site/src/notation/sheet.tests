import ../subjects/readings { last_layer, letter, outline, sections, stock }

expect outline("") == "-"
expect outline("8 flour stop 2\n8 flour stop 1") == "21"

expect outline("Van: 3\nRoute: Deli, Inn\nPallet A\n8 flour Inn\n----\nPallet B\n8 flour Deli")
  == "-R P2- P1"

expect outline("Pallet A\r\nRoute: Deli, Inn\r\npallet wrap x2 Inn\r\n") == "PR2-"

expect outline("8 flour stop 1\n  \"\nditto\n3.") == "1???"

expect outline("2. 8 flour stop 1\n1. 8 flour stop 1\nPallet B\n1. 8 flour stop 1") == "1? P1"

const pieces: List<Text> = [
  "\n", "\n", " ", "Pallet", "Route:", "8", "flour", "stop", "x", ",", ".", "#", "é", "L", "-",
  "\r",
]

test "no line is lost or altered" (picks: List<u8>, ending: Text) {
  text = picks.map(pick => pieces[Int(pick) % pieces.size]).join("") + ending
  lines = sections(text).flat_map(section => section.lines)
  expect lines.map(line => line.text).join("\n") == text
  for line in lines {
    expect line.text.contains(line.body().of(text))
    if line.meaning is :query(query) { expect not query.span.of(line.text).is_empty() }
  }
}

test "a number that isn't a count isn't taken for one" {
  line = each("6 pack", "flour #2", "#8 flour", "2)flour", "3.\u{a0}flour", "Layer 1-3: flour")
  expect last_layer("{line} @1", "{stock}\nbeer 6 pack 400x300x200 9 90") == "?"
}

test "a whole layer is read, and one that has lost its count or its carton is queried" {
  stop = each("Deli", "4 Mill Lane", "Unit 4", "Olive Tree", "The Black Olive")
  carton = each("olive oil", "beer 6 pack", "burger buns 12")
  label = each("", "- ", "2. ", "Layer 2: ")
  form = each("N C for S", "N C, S", "C\tN\tS", "S: N C", "S, C N")

  top = "Route: Inn, {stop}\n{label}"
  cartons = "{carton} 400x300x200 9 90"
  (count, goods) = each(("8", carton), ("", carton), ("8", ""))
  line = form.replace("N", count).replace("C", goods).replace("S", stop)
  expected = if count == "" or goods == "" { "?" } else { "8/{carton}/2" }
  expect last_layer(top + line, cartons) == expected
}

test "a line with just a count and a carton is for the stop of the layer before it" {
  line =
    each("8 flour", "flour x8", "3. 8 cases of FLOUR", "- flour 8 # for Deli", "pallet wrap x2")
  expect outline("Route: Deli, Inn\n8 flour Inn\n{line}\n8 flour\n8 flour Deli\n8 flour")
    == "R22211"
}

test "a layer with no stop still needs its number in order, and clear of its name" {
  expect outline("2. 8 flour @1\n1. 8 flour\n3. 8 flour") == "1??"
  expect outline("1. 8 flour @1\n3. 8 flour\n2. 8 flour @1") == "11?"
  expect last_layer("8 flour @1\nL2 flour x8", "{stock}\nL2 flour 400x300x200 1 2") == "?"
}

test "a caption, a heading or a route isn't taken for a layer with no stop" {
  cartons = ["dates", "pallets", "drops"].map(name => "{name} 400x300x200 9 90").join("\n")
  (line, expected) = each(
    ("Date: 12", "-"),
    ("Pallet 2", "P"),
    ("Drops: 2", "R"),
    ("dates x12", "12/dates/1"),
    ("2 pallets", "2/pallets/1"),
  )
  expect last_layer("8 dates @1\n{line}", cartons) == expected
}

test "a line that could be read with a stop isn't given the one before it" {
  cartons = ["apples", "apple juice", "apple drop inn"].map(name => "{name} 400x300x200 9 90")
  (route, line, expected) = each(
    ("Juice Bar", "8 apple juice", "?"),
    ("Inn, Drop Inn", "8 apple drop inn", "?"),
    ("Inn", "8 apple juice", "8/apple juice/1"),
    ("Inn", "8 juice", "?"),
  )
  expect last_layer("Route: Deli, {route}\n8 apples Deli\n{line}", cartons.join("\n")) == expected
}

table RunLine | typed: Str {
  no_stop     | "8 flour"
  deli        | "8 flour for Deli"
  inn         | "flour x8 @2"
  blank       | ""
  remark      | "# for Inn"
  caption     | "Driver: Sam"
  heading     | "Pallet"
  route       | "Route: Deli, Inn"
  slip        | "8 fluor for Inn"
  unfinished  | "8 flour for"
  broken      | "8 flour @1 # top\u{2028}8 flour @2"
  bad_heading | "Pallet ok"
}

test "a run goes on through remarks, and ends at a heading, a route or a query" (
  drawn: List<(RunLine, Bool)>,
) {
  kinds = drawn.flat_map(((it, is_followed)) => if is_followed { [it, :no_stop] } else { [it] })
  found = sections("Route: Deli, Inn" + kinds.map(it => "\n{it.typed}").join(""))

  // The run's stop, and the line that gave it.
  var run: (Int, Int)? = none
  for section in found {
    for line in section.lines.filter(line => line.number > 1) {
      kind = kinds[line.number - 2]
      expect section.stop_line(line)?.number == if kind == :no_stop { run?.1 } else { none }
      match kind {
        :no_stop => if run is some((stop, _)) {
          expect letter(line) == "{stop}"
        } else {
          expect line.meaning is :query(query) and query.question == "Which stop is this for?"
        }
        :deli => run = (1, line.number)
        :inn => run = (2, line.number)
        :blank | :remark | :caption => continue
        else => run = none
      }
    }
  }
}

test "a layer that's broken off just before its stop is asked for it, and joins no run" {
  goods = each("8 flour", "2. flour x8", "- 8 cases of flour", "pallet wrap x2")
  lead = each(" - ", "-", " – ", "—", ": ", " (", " [", ", (", " -\u{a0}", " -> ", " @", " for ")
  ending = each("", "\r", "\t# wrap", " // to come.")
  top = "Route: Deli, Inn\n8 flour Inn\n"
  expect outline("{top}{goods}{lead}Deli{ending}") == "R21"
  expect sections("{top}{goods}{lead}{ending}")[0].lines[2].meaning is :query(query)
    and query.question == "Which stop is this for?"
  expect outline("{top}{goods} # wrap{lead}") == "R22"
}
