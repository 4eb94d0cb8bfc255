// A layer that gives no stop is for that of the layer before it, unless something ends the run.
import test_tabs { BrowserTab, css, open_tab }
import ../samples { Folder }
import ../views/steps { open_folder, opened, queried_lines }
import ./readings { last_layer, letter, marks, outline, sections, stock }

test "a line with just a count and a carton is for the stop of the layer before it" {
  line =
    each("8 flour", "flour x8", "3. 8 cases of FLOUR", "- flour 8 # for Deli", "pallet wrap x2")
  expect outline("Route: Deli, Inn\n8 flour Inn\n{line}\n8 flour\n8 flour Deli\n8 flour")
    == "R22211"
}

test "a layer with no stop still needs its number in order, and clear of its name" {
  expect outline("2. 8 flour @1\n1. 8 flour\n3. 8 flour") == "1??"
  expect outline("1. 8 flour @1\n3. 8 flour\n2. 8 flour @1") == "11?"
  expect last_layer("8 flour @1\nL2 flour x8", "{stock}\nL2 flour 400x300x200 1 2") == "?"
}

test "a caption, a heading or a route isn't taken for a layer with no stop" {
  cartons = ["dates", "pallets", "drops"].map(name => "{name} 400x300x200 9 90").join("\n")
  (line, expected) = each(
    ("Date: 12", "-"),
    ("Pallet 2", "P"),
    ("Drops: 2", "R"),
    ("dates x12", "12/dates/1"),
    ("2 pallets", "2/pallets/1"),
  )
  expect last_layer("8 dates @1\n{line}", cartons) == expected
}

test "a line that could be read with a stop isn't given the one before it" {
  cartons = ["apples", "apple juice", "apple drop inn"].map(name => "{name} 400x300x200 9 90")
  (route, line, expected) = each(
    ("Juice Bar", "8 apple juice", "?"),
    ("Inn, Drop Inn", "8 apple drop inn", "?"),
    ("Inn", "8 apple juice", "8/apple juice/1"),
    ("Inn", "8 juice", "?"),
  )
  expect last_layer("Route: Deli, {route}\n8 apples Deli\n{line}", cartons.join("\n")) == expected
}

table RunLine | typed: Str {
  no_stop     | "8 flour"
  deli        | "8 flour for Deli"
  inn         | "flour x8 @2"
  blank       | ""
  remark      | "# for Inn"
  caption     | "Driver: Sam"
  heading     | "Pallet"
  route       | "Route: Deli, Inn"
  slip        | "8 fluor for Inn"
  unfinished  | "8 flour for"
  broken      | "8 flour @1 # top\u{2028}8 flour @2"
  bad_heading | "Pallet ok"
}

test "a run goes on through remarks, and ends at a heading, a route or a query" (
  drawn: List<(RunLine, Bool)>,
) {
  kinds = drawn.flat_map(((it, is_followed)) => if is_followed { [it, :no_stop] } else { [it] })
  found = sections("Route: Deli, Inn" + kinds.map(it => "\n{it.typed}").join(""))

  // The run's stop, and the line that gave it.
  var run: (Int, Int)? = none
  for section in found {
    for line in section.lines.filter(line => line.number > 1) {
      kind = kinds[line.number - 2]
      expect section.stop_line(line)?.number == if kind == :no_stop { run?.1 } else { none }
      match kind {
        :no_stop => if run is some((stop, _)) {
          expect letter(line) == "{stop}"
        } else {
          expect line.meaning is :query(query) and query.question == "Which stop is this for?"
        }
        :deli => run = (1, line.number)
        :inn => run = (2, line.number)
        :blank | :remark | :caption => continue
        else => run = none
      }
    }
  }
}

test "a layer that's broken off just before its stop is asked for it, and joins no run" {
  goods = each("8 flour", "2. flour x8", "- 8 cases of flour", "pallet wrap x2")
  lead = each(" - ", "-", " – ", "—", ": ", " (", " [", ", (", " -\u{a0}", " -> ", " @", " for ")
  ending = each("", "\r", "\t# wrap", " // to come.")
  top = "Route: Deli, Inn\n8 flour Inn\n"
  expect outline("{top}{goods}{lead}Deli{ending}") == "R21"
  expect sections("{top}{goods}{lead}{ending}")[0].lines[2].meaning is :query(query)
    and query.question == "Which stop is this for?"
  expect outline("{top}{goods} # wrap{lead}") == "R22"
}

const after_tomatoes = "Route: Corner Deli, Hill School\nPallet A\n8 tinned tomatoes for School\n"

test "a line that has started to give a stop doesn't join a run" {
  line = each("8 flour -", "8 flour –", "8 flour:", "8 flour (", "8 flour - # wrap")
  expect marks(after_tomatoes + line).questions == ["Which stop is this for?"]
}

const route_line = "Route: Corner Deli, Hill School"

const runs =
  "{route_line}\nPallet A\n10 tinned tomatoes for School\n10 flour\n8 pasta for Deli\ncrisps x6"

const which_stop = "Query. Which stop is this for?"

// The readings of the layers, without those of the routes and headings.
fn glosses(tab: BrowserTab) -> List<Text> {
  tab.texts(css(".gloss")).filter(reading => reading.contains(", stop "))
}

fn queries(tab: BrowserTab) -> List<Text> { tab.texts(css("{queried_lines}, .query")) }

test "a stop is written once for a run of layers" with test_tabs {
  set_time_limit(120s)
  tab = opened(runs.replace("8 pasta for Deli", "8 cases of pasta"))
  expect tab.is_visible("Passed for loading")
    and glosses(tab)[1..] == [
      "10 × flour, 120 kg, stop 2, from line 3",
      "8 × pasta, 48 kg, stop 2, from line 3",
      "6 × crisps, 9 kg, stop 2, from line 3",
    ]

  tab.type("Build sheet", runs)
  expect tab.is_visible("Passed for loading")
    and glosses(tab) == [
      "10 × tinned tomatoes, 100 kg, stop 2",
      "10 × flour, 120 kg, stop 2, from line 3",
      "8 × pasta, 48 kg, stop 1",
      "6 × crisps, 9 kg, stop 1, from line 5",
    ]

  tab.click("Corner Deli")
  expect tab.screen().contains("14 cartons to deliver, and none in the way.")
}

test "a run may have layer numbers and remarks in it, or go by a stop's number" with test_tabs {
  set_time_limit(120s)
  tab = open_tab("/")
  top = "{route_line}\nPallet A\n1. 10 tinned tomatoes for School\n\n# wrap here\nDriver: Sam"
  numbered = "{top}\n2. 10 flour\n3. 8 pasta for Deli\n4. crisps x6"
  no_route =
    runs.replace("{route_line}\n", "").replace("for School", "stop 2").replace("for Deli", "stop 1")
  for (sheet, school, deli) in [(numbered, 3, 8), (no_route, 2, 4)] {
    tab.type("Build sheet", sheet)
    expect tab.is_visible("Passed for loading")
    expect glosses(tab)[1].ends_with("stop 2, from line {school}")
    expect glosses(tab)[3].ends_with("stop 1, from line {deli}")
  }
}

test "a stop isn't carried past a heading or a route" with test_tabs {
  set_time_limit(120s)
  tab = opened(runs.replace("crisps", "Pallet B\ncrisps"))
  expect tab.texts(css(".stamp")) == ["Sound", "Queried"] and queries(tab) == ["7", which_stop]
  tab.type("Build sheet", runs.replace("crisps", "{route_line}\ncrisps"))
  expect tab.texts(css(".stamp")) == ["Queried"] and queries(tab) == ["7", which_stop]
}

const misspelt_school = "Query. “Shcool” isn't on the route. Do you mean “Hill School”?"

test "a stop isn't carried past a query" with test_tabs {
  set_time_limit(120s)
  tab = opened(runs.replace("for School", "for Shcool"))
  expect queries(tab) == ["3", misspelt_school, "4", which_stop]
  expect glosses(tab) == ["8 × pasta, 48 kg, stop 1", "6 × crisps, 9 kg, stop 1, from line 5"]

  tab.type("Build sheet", runs.replace("for Deli", "for Dlei"))
  expect queries(tab)
    == ["5", "Query. “Dlei” isn't on the route. Do you mean “Corner Deli”?", "6", which_stop]
  expect glosses(tab)[1..] == ["10 × flour, 120 kg, stop 2, from line 3"]
}

test "a line with more or less than a count and a carton keeps its query" with test_tabs {
  set_time_limit(120s)
  tab = open_tab("/")
  not_a_layer =
    "Query. Is this a layer? One reads like “8 flour for Deli”, and a remark starts with #."
  for (line, underlined, question) in [
    ("10 flour for", "for", which_stop),
    ("10 flour Shcool", "Shcool", misspelt_school),
    ("10 fluor", "10 fluor", not_a_layer),
    ("10 flour?", "?", "Query. “?” isn't on the route."),
    ("flour", "flour", not_a_layer),
  ] {
    tab.type("Build sheet", runs.replace("10 flour", line))
    expect tab.texts(css(".stamp")) == ["Queried"] and queries(tab) == ["4", question]
    expect tab.texts(css(".typed mark")) == [underlined]
  }
}

test "the crisps in “Written in a hurry” get a stop once the lettuce is counted" with test_tabs {
  set_time_limit(120s)
  tab = open_tab("/")
  open_folder(tab, "Written in a hurry")
  expect queries(tab)[6..] == ["15", which_stop]
  tab.type("Build sheet", Folder.hurried.original().sheet.replace("- lettuce", "- 4 lettuce"))
  expect glosses(tab).last() == "6 × crisps, 9 kg, stop 1, from line 14"
}

test "punctuation that leads to no stop leaves a line in its run" with test_tabs {
  set_time_limit(120s)
  tab = opened("Route: Corner Deli, Hill School\nPallet A\n8 tinned tomatoes for School\n8")
  for line in ["- 8 flour", "8 flour.", "8 flour,", "(8 flour)"] {
    tab.press("shift+home")
    tab.paste("Build sheet", line)
    expect tab.texts(css("h2")) == ["Passed for loading"]
    expect tab.texts(css(".gloss")).last() == "8 × flour, 96 kg, stop 2, from line 3"
  }
}
