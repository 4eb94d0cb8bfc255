import test_tabs { BrowserTab, css, open_tab }
import ../samples { Folder }
import ./steps { noted_lines, open_folder, opened, queried_lines }

with test_tabs

test "a sentence that starts with “Pallet” doesn't hide a crushed layer" {
  tab = open_tab("/")
  for words in ["liner here", "liner", "continued", "must be wrapped"] {
    tab.type("Build sheet", "Pallet A\n8 eggs stop 1\nPallet {words}\n10 flour stop 1")
    expect tab.texts(css(".stamp")) == ["Queried"]
    expect tab.texts(css(queried_lines)) == ["3"] and tab.texts(css(noted_lines)) == ["2"]
    expect tab.texts(css(".note")) == ["Crushed: 120 kg on a layer that holds 96 kg"]
  }
}

test "a heading with a word that isn't understood is queried" {
  tab = open_tab("/")
  for words in [
    "europallet", "(half pallet)", "eruo", "not euro", "top down", "120x80 cm", "euro 1200x1000",
  ] {
    tab.type("Build sheet", "Pallet A {words}\n10 flour stop 1")
    expect tab.texts(css(".stamp")) == ["Queried"] and tab.texts(css(queried_lines)) == ["1"]
    expect tab.has_text(css(".query"), "Other words can go after a #")
    expect tab.texts(css("h2")) == ["Returned for correction"]
  }
}

test "a heading may have a name, a deck, a temperature and a remark" {
  tab = open_tab("/")
  for (heading, deck) in [
    ("Pallet", "1200 × 1000 mm"),
    ("Plt AB1", "1200 × 1000 mm"),
    ("== PALLET A-12 chilled ==", "1200 × 1000 mm"),
    ("Pallet B # half for the hotel", "1200 × 1000 mm"),
    ("Pallet #3 (Euro) frozen", "1200 × 800 mm"),
    ("Pallet C, 1200 x 1200 mm", "1200 × 1200 mm"),
  ] {
    tab.type("Build sheet", "{heading}\n8 flour stop 1")
    expect tab.texts(css(".stamp")) == ["Sound"] and tab.count(css(".query")) == 0
    expect tab.texts(css(".gloss"))[0] == "{deck}, 350 mm tall, 121 kg"
  }
}

test "a heading's query says what a name is, or asks for one" {
  tab = opened("Plt AB\n8 eggs stop 1\nPallet # continued\n10 flour stop 1")
  expect tab.texts(css(".stamp")) == ["Queried"] and tab.texts(css(queried_lines)) == ["1", "3"]
  expect tab.texts(css(".query"))[0].contains("its name is one letter or a number")
  expect tab.texts(css(".query"))[1].contains("give it a name")
  expect tab.texts(css(".note")) == ["Crushed: 120 kg on a layer that holds 96 kg"]
}

test "a heading that repeats a name is told where the earlier one is" {
  tab = opened("Pallet A\n8 eggs @1\nPallet B\n8 flour @1\nPlt b\nPlt a")
  expect tab.texts(css(".stamp")) == ["Sound", "Queried"]
    and tab.is_visible("Returned for correction")
  expect tab.texts(css(".query")) == [
    "Query. Is this the same pallet? Delete this line, or give the new one its own name. The earlier heading is on line 3.",
    "Query. Is this the same pallet as on line 1? Move its layers there, or give the new one its own name.",
  ]
}

const route_line = "Route: Corner Deli, Hill School"

const runs =
  "{route_line}\nPallet A\n10 tinned tomatoes for School\n10 flour\n8 pasta for Deli\ncrisps x6"

const which_stop = "Query. Which stop is this for?"

// The readings of the layers, without those of the routes and headings.
fn readings(tab: BrowserTab) -> List<Text> {
  tab.texts(css(".gloss")).filter(reading => reading.contains(", stop "))
}

fn queries(tab: BrowserTab) -> List<Text> { tab.texts(css("{queried_lines}, .query")) }

test "a stop is written once for a run of layers" {
  set_time_limit(120s)
  tab = opened(runs.replace("8 pasta for Deli", "8 cases of pasta"))
  expect tab.is_visible("Passed for loading")
    and readings(tab)[1..] == [
      "10 × flour, 120 kg, stop 2, from line 3",
      "8 × pasta, 48 kg, stop 2, from line 3",
      "6 × crisps, 9 kg, stop 2, from line 3",
    ]

  tab.type("Build sheet", runs)
  expect tab.is_visible("Passed for loading")
    and readings(tab) == [
      "10 × tinned tomatoes, 100 kg, stop 2",
      "10 × flour, 120 kg, stop 2, from line 3",
      "8 × pasta, 48 kg, stop 1",
      "6 × crisps, 9 kg, stop 1, from line 5",
    ]

  tab.click("Corner Deli")
  expect tab.screen().contains("14 cartons to deliver, and none in the way.")
}

test "a run may have layer numbers and remarks in it, or go by a stop's number" {
  set_time_limit(120s)
  tab = open_tab("/")
  top = "{route_line}\nPallet A\n1. 10 tinned tomatoes for School\n\n# wrap here\nDriver: Sam"
  numbered = "{top}\n2. 10 flour\n3. 8 pasta for Deli\n4. crisps x6"
  no_route =
    runs.replace("{route_line}\n", "").replace("for School", "stop 2").replace("for Deli", "stop 1")
  for (sheet, school, deli) in [(numbered, 3, 8), (no_route, 2, 4)] {
    tab.type("Build sheet", sheet)
    expect tab.is_visible("Passed for loading")
    expect readings(tab)[1].ends_with("stop 2, from line {school}")
    expect readings(tab)[3].ends_with("stop 1, from line {deli}")
  }
}

test "a stop isn't carried past a heading or a route" {
  set_time_limit(120s)
  tab = opened(runs.replace("crisps", "Pallet B\ncrisps"))
  expect tab.texts(css(".stamp")) == ["Sound", "Queried"] and queries(tab) == ["7", which_stop]
  tab.type("Build sheet", runs.replace("crisps", "{route_line}\ncrisps"))
  expect tab.texts(css(".stamp")) == ["Queried"] and queries(tab) == ["7", which_stop]
}

const misspelt_school = "Query. “Shcool” isn't on the route. Do you mean “Hill School”?"

test "a stop isn't carried past a query" {
  set_time_limit(120s)
  tab = opened(runs.replace("for School", "for Shcool"))
  expect queries(tab) == ["3", misspelt_school, "4", which_stop]
  expect readings(tab) == ["8 × pasta, 48 kg, stop 1", "6 × crisps, 9 kg, stop 1, from line 5"]

  tab.type("Build sheet", runs.replace("for Deli", "for Dlei"))
  expect queries(tab)
    == ["5", "Query. “Dlei” isn't on the route. Do you mean “Corner Deli”?", "6", which_stop]
  expect readings(tab)[1..] == ["10 × flour, 120 kg, stop 2, from line 3"]
}

test "a line with more or less than a count and a carton keeps its query" {
  set_time_limit(120s)
  tab = open_tab("/")
  not_a_layer =
    "Query. Is this a layer? One reads like “8 flour for Deli”, and a remark starts with #."
  for (line, underlined, question) in [
    ("10 flour for", "for", which_stop),
    ("10 flour Shcool", "Shcool", misspelt_school),
    ("10 fluor", "10 fluor", not_a_layer),
    ("10 flour?", "?", "Query. “?” isn't on the route."),
    ("flour", "flour", not_a_layer),
  ] {
    tab.type("Build sheet", runs.replace("10 flour", line))
    expect tab.texts(css(".stamp")) == ["Queried"] and queries(tab) == ["4", question]
    expect tab.texts(css(".typed mark")) == [underlined]
  }
}

test "the crisps in “Written in a hurry” get a stop once the lettuce is counted" {
  set_time_limit(120s)
  tab = open_tab("/")
  open_folder(tab, "Written in a hurry")
  expect queries(tab)[6..] == ["15", which_stop]
  tab.type("Build sheet", Folder.hurried.original().sheet.replace("- lettuce", "- 4 lettuce"))
  expect readings(tab).last() == "6 × crisps, 9 kg, stop 1, from line 14"
}

test "punctuation that leads to no stop leaves a line in its run" {
  set_time_limit(120s)
  tab = opened("Route: Corner Deli, Hill School\nPallet A\n8 tinned tomatoes for School\n8")
  for line in ["- 8 flour", "8 flour.", "8 flour,", "(8 flour)"] {
    tab.press("shift+home")
    tab.paste("Build sheet", line)
    expect tab.texts(css("h2")) == ["Passed for loading"]
    expect tab.texts(css(".gloss")).last() == "8 × flour, 96 kg, stop 2, from line 3"
  }
}
