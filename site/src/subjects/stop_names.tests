// What a layer may call its stop, and when two names for one stop are queried.
import test_tabs { css, open_tab }
import ../views/steps { queried_lines }
import ./readings { last_layer, outline, query_of, sections, stock, with_like_stops }

test "a stop's own number isn't taken for a count" {
  expect outline("Route: Deli, Unit 4\n{each("Unit 4: flour", "to unit 4 flour")}") == "R?"
  clear = each("Unit 4: 4 flour", "Unit: 8 flour", "4 flour for Unit", "Unit 4: flour x4")
  expect outline("Route: Deli, Unit 4\n{clear}") == "R2"
}

test "a word that could be the carton's or the stop's is queried" {
  route = "Route: Wrap Bar and Juice Bar"
  (line, expected) = each(
    ("2 pallet Wrap Bar", "R?1?"),
    ("Bar Wrap pallet x2", "R?1?"),
    ("2 pallet wrap, Wrap Bar", "R11?"),
  )
  expect outline("{route}\n{line}\n8 flour Wrap Bar\n8 flour Juice Bar") == expected
}

test "a name's first word isn't dropped for looking like notation" {
  expect outline("Route: Inn, Drop Inn\n8 flour for Inn\n8 flour for Drop Inn") == "R12"
  expect last_layer("L2 flour x8 @1", "{stock}\nL2 flour 400x300x200 1 2") == "?"
}

test "names that are typed in full mean themselves, unless the line is queried" {
  first = each("Drop", "Stop", "At", "To", "For", "Box", "Case", "L8", "Layer 8", "Old")
  (stop, carton) = (each("Inn", "{first} Inn"), each("wine", "{first} wine"))
  plain = "8 {carton} for {stop}"
  line = each(plain, "8 {carton}, {stop}", "{stop}: 8 {carton}", "{carton} x8 -> {stop}")
  found = last_layer(
    "Route: Inn, {first} Inn\n{line}",
    "wine 400x300x200 9 90\n{first} wine 400x300x200 9 90",
  )
  expect found == "8/{carton}/{if stop == "Inn" { 1 } else { 2 }}"
    or (found == "?" and (line != plain or first == "For"))
}

const joined_route = "Route: Deli, Hill School and Bay Hotel"

// The outline of a pallet that has a layer of flour for each of these.
fn flour_for(places: List<Text>) -> Text {
  outline(joined_route + places.map(place => "\n8 flour for {place}").join(""))[1..]
}

test flour_for {
  ["Hill School", "HILL SCHOOLS", "school", "School, Hill"]        => "2222"
  ["Hill School", "Deli", "Bay Hotel", "Bay Hotel", "Hill School"] => "21??2"
  ["Hill School & Bay Hotel", "School", "Hotel"]                   => "22?"
  ["School", "Hill School and Bay Hotel", "Hotel"]                 => "22?"
  ["stop 2", "Hill School", "stop 2", "stop 2 School"]             => "2222"
  ["stop 2 Hill School", "stop 2 Bay Hotel"]                       => "2?"
}

test "names are compared only within a pallet" {
  expect outline("{joined_route}\n8 flour School\nPallet B\n8 flour Hotel") == "R2 P2"
}

test "two pallets agree just when their layers would raise no query together" {
  stops = ["Deli", "Corner", "corner deli", "stop 1", "School"]
  (first, second) = ("8 flour {stops[each(0..5)]}", "8 flour {stops[each(0..5)]}")
  top = "Route: Corner Deli, Hill School\nPallet A\n{first}"
  apart = sections("{top}\nPallet B\n{second}")
  expect apart[1].agrees_with(apart[2]) == not outline("{top}\n{second}").has('?')
}

test "two names that reach one stop are queried" with test_tabs {
  tab = open_tab("/")
  for (route, second) in [
    ("Corner Deli, Hill School and Bay Hotel", "Bay Hotel"),
    ("Hill School to Park School", "Park School"),
  ] {
    tab.type(
      "Build sheet",
      "Route: {route}\nPallet A\n8 flour for Hill School\n8 flour for {second}",
    )
    expect tab.texts(css(".stamp")) == ["Queried"] and tab.count(css(".offer")) == 0
    expect tab.texts(css(queried_lines)) == ["4"] and tab.texts(css(".typed mark")) == [second]
    expect tab.texts(css(".query")) == [
      "Query. Are “Hill School” and “{second}” one stop or two? Commas divide a route. If it's one stop, use one name.",
    ]
  }
}

test "words that could be either of two stops are asked which" {
  expect query_of(with_like_stops, "8 flour for School")
    == ("School", "Which “School”: Hill School, or Park School?")
  expect query_of(with_like_stops, "8 flour Drop Inn")
    == ("Drop Inn", "Which stop is this: Drop Inn, or Inn?")
}
