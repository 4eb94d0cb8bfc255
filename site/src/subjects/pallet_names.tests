// What a pallet's name is, and when a heading that repeats one is queried.
import test_tabs { css }
import unicode
import ../views/steps { opened }
import ./readings { marks, outline, sections }

// Every word of up to six of these characters that has a letter or a digit at each end.
fn would_be_names() -> List<Text> {
  var all = List<Text>(), words: List<Text> = ["k", "7"]
  for _ in 0..6 {
    all.extend(words.filter(word => word.ends_with("k") or word.ends_with("7")))
    words = words.flat_map(word => ["k", "7", "-", "/", "."].map(next => "{word}{next}"))
  }

  all
}

fn is_allowed_name(typed: Str) -> Bool {
  // Two slashes start a remark, and punctuation after a name is forgiven.
  word = typed.cut_text("//").0.trim_end_chars(ascii_set("-."))
  before = word.cut('7').0
  after = word.cut_last('7').1 else return word == "k"
  before is "" | "k" | "kk" | "k-" | "kk-"
    and after is "" | "k" | "-k"
    and word == "{before}{"7".repeat(word.count("7"))}{after}"
}

test "a heading starts a pallet just when its word is a letter, or a number with a few letters" {
  deck_words = each("", " euro", " 800x600 # by the door")
  misread = would_be_names().first_where(word => {
    outline("\nPallet {word}{deck_words}") != if is_allowed_name(word) { "- P" } else { "-?" }
  })

  expect misread == none
}

test "a heading that's repeated in another spelling doesn't cut its pallet in two" {
  expect outline("Pallet 1\n8 flour @1\n{each("Plt 1", "Pallet  1", "Pallet #1")}\n8 flour @1")
    == "P1?1"
}

test "two headings in a row start two pallets just when their names differ" {
  (first, second) = (each("É-1", "b2"), each("É-1", "b2"))
  spelling = each("Pallet N", "plt N", "PALLET:\tN", "== Pallet  (N) ==", "Pallet N euro")
  name = each(second, unicode.lower(second), second.replace("-", ""))

  // The top of a second page may give the route again.
  route = each("", "Route: Deli, Inn\n", "Run 2:  deli -> inn\n")
  top = "Route: Deli, Inn\nPallet {first}\n8 flour @1\n"
  found = sections("{top}{route}{spelling.replace("N", name)}\n8 flour @1")
  expect found.count(section => section.is_pallet()) == if first == second { 1 } else { 2 }
}

table Drawn   | typed: Str           | pallet: Str {
  first       | "Pallet A-1"         | "a1"
  first_again | "plt a1 euro # more" | "a1"
  second      | "Pallet #2"          | "2"
  unnamed     | "Pallet"             | ""
  layer       | "8 flour @1"         | ""
  route       | "Route: Deli"        | ""
}

test "a heading is queried just when its name is taken, and is told where" (drawn: List<Drawn>) {
  text = "Route: Deli" + drawn.map(it => "\n{it.typed}").join("")
  lines = sections(text).flat_map(section => section.lines)

  // The lines of the pallets that have had a heading or a layer since the last route.
  var taken = Map<Text, Int>(), name = "", heading_line = 0
  for at, it in drawn {
    line = lines[at + 1]
    match it {
      :route => taken.clear()
      :layer => taken[name] = heading_line
      else => {
        earlier = if it.pallet == name { some(heading_line) } else { taken.get(it.pallet) }
        if it != :unnamed and earlier is some(number) {
          expect line.meaning is :query(query) and query.question.contains("line {number}")
        } else {
          expect line.meaning is :heading(_)
          name = it.pallet
          heading_line = line.number
          taken[name] = heading_line
        }
      }
    }
  }
}

test "a route that's queried frees no name, and a temperature isn't a name" {
  expect outline("Pallet A\nPallet B\nRoute Deli\nPallet A") == "P P??"
  expect outline("Pallet chilled\nPallet B\nPallet chilled") == "P P P"
  expect outline("Pallet chilled\nPallet chilled") == "P?"
  expect outline("Route: Deli\nPallet A\n8 flour @1\nRoute: Inn\nPallet A") == "R P1R P"
}

test "a pallet that's continued further down isn't checked in halves" {
  (top, rest) = ("Pallet A\n8 eggs stop 1\nPallet B\n10 flour stop 1", "Plt a\n10 flour stop 1")
  found = marks("{top}\n{rest}")
  expect found.stamps == ["Sound", "Queried"] and not found.is_passed
  expect found.queried == [5] and found.questions[0].contains("line 1")

  two_runs = marks("Route: Deli\n{top}\nRoute: Deli\n{rest}")
  expect two_runs.stamps == ["Sound", "Sound", "Sound"]
}

test "a heading that repeats a name is told where the earlier one is" with test_tabs {
  tab = opened("Pallet A\n8 eggs @1\nPallet B\n8 flour @1\nPlt b\nPlt a")
  expect tab.texts(css(".stamp")) == ["Sound", "Queried"]
    and tab.is_visible("Returned for correction")
  expect tab.texts(css(".query")) == [
    "Query. Is this the same pallet? Delete this line, or give the new one its own name. The earlier heading is on line 3.",
    "Query. Is this the same pallet as on line 1? Move its layers there, or give the new one its own name.",
  ]
}
