import test_tabs { BrowserTab, css, open_tab }
import ../samples { Folder }
import ./steps { noted_lines, open_folder, opened, queried_lines }

with test_tabs

const route_line = "Route: Corner Deli, Hill School"

const runs =
  "{route_line}\nPallet A\n10 tinned tomatoes for School\n10 flour\n8 pasta for Deli\ncrisps x6"

const which_stop = "Query. Which stop is this for?"

// The readings of the layers, without those of the routes and headings.
fn readings(tab: BrowserTab) -> List<Text> {
  tab.texts(css(".gloss")).filter(reading => reading.contains(", stop "))
}

fn queries(tab: BrowserTab) -> List<Text> { tab.texts(css("{queried_lines}, .query")) }

test "a stop is written once for a run of layers" {
  set_time_limit(120s)
  tab = opened(runs.replace("8 pasta for Deli", "8 cases of pasta"))
  expect tab.is_visible("Passed for loading")
    and readings(tab)[1..] == [
      "10 × flour, 120 kg, stop 2, from line 3",
      "8 × pasta, 48 kg, stop 2, from line 3",
      "6 × crisps, 9 kg, stop 2, from line 3",
    ]

  tab.type("Build sheet", runs)
  expect tab.is_visible("Passed for loading")
    and readings(tab) == [
      "10 × tinned tomatoes, 100 kg, stop 2",
      "10 × flour, 120 kg, stop 2, from line 3",
      "8 × pasta, 48 kg, stop 1",
      "6 × crisps, 9 kg, stop 1, from line 5",
    ]

  tab.click("Corner Deli")
  expect tab.screen().contains("14 cartons to deliver, and none in the way.")
}

test "a run may have layer numbers and remarks in it, or go by a stop's number" {
  set_time_limit(120s)
  tab = open_tab("/")
  top = "{route_line}\nPallet A\n1. 10 tinned tomatoes for School\n\n# wrap here\nDriver: Sam"
  numbered = "{top}\n2. 10 flour\n3. 8 pasta for Deli\n4. crisps x6"
  no_route =
    runs.replace("{route_line}\n", "").replace("for School", "stop 2").replace("for Deli", "stop 1")
  for (sheet, school, deli) in [(numbered, 3, 8), (no_route, 2, 4)] {
    tab.type("Build sheet", sheet)
    expect tab.is_visible("Passed for loading")
    expect readings(tab)[1].ends_with("stop 2, from line {school}")
    expect readings(tab)[3].ends_with("stop 1, from line {deli}")
  }
}

test "a stop isn't carried past a heading or a route" {
  set_time_limit(120s)
  tab = opened(runs.replace("crisps", "Pallet B\ncrisps"))
  expect tab.texts(css(".stamp")) == ["Sound", "Queried"] and queries(tab) == ["7", which_stop]
  tab.type("Build sheet", runs.replace("crisps", "{route_line}\ncrisps"))
  expect tab.texts(css(".stamp")) == ["Queried"] and queries(tab) == ["7", which_stop]
}

const misspelt_school = "Query. “Shcool” isn't on the route. Do you mean “Hill School”?"

test "a stop isn't carried past a query" {
  set_time_limit(120s)
  tab = opened(runs.replace("for School", "for Shcool"))
  expect queries(tab) == ["3", misspelt_school, "4", which_stop]
  expect readings(tab) == ["8 × pasta, 48 kg, stop 1", "6 × crisps, 9 kg, stop 1, from line 5"]

  tab.type("Build sheet", runs.replace("for Deli", "for Dlei"))
  expect queries(tab)
    == ["5", "Query. “Dlei” isn't on the route. Do you mean “Corner Deli”?", "6", which_stop]
  expect readings(tab)[1..] == ["10 × flour, 120 kg, stop 2, from line 3"]
}

test "a line with more or less than a count and a carton keeps its query" {
  set_time_limit(120s)
  tab = open_tab("/")
  not_a_layer =
    "Query. Is this a layer? One reads like “8 flour for Deli”, and a remark starts with #."
  for (line, underlined, question) in [
    ("10 flour for", "for", which_stop),
    ("10 flour Shcool", "Shcool", misspelt_school),
    ("10 fluor", "10 fluor", not_a_layer),
    ("10 flour?", "?", "Query. “?” isn't on the route."),
    ("flour", "flour", not_a_layer),
  ] {
    tab.type("Build sheet", runs.replace("10 flour", line))
    expect tab.texts(css(".stamp")) == ["Queried"] and queries(tab) == ["4", question]
    expect tab.texts(css(".typed mark")) == [underlined]
  }
}

test "the crisps in “Written in a hurry” get a stop once the lettuce is counted" {
  set_time_limit(120s)
  tab = open_tab("/")
  open_folder(tab, "Written in a hurry")
  expect queries(tab)[6..] == ["15", which_stop]
  tab.type("Build sheet", Folder.hurried.original().sheet.replace("- lettuce", "- 4 lettuce"))
  expect readings(tab).last() == "6 × crisps, 9 kg, stop 1, from line 14"
}

test "punctuation that leads to no stop leaves a line in its run" {
  set_time_limit(120s)
  tab = opened("Route: Corner Deli, Hill School\nPallet A\n8 tinned tomatoes for School\n8")
  for line in ["- 8 flour", "8 flour.", "8 flour,", "(8 flour)"] {
    tab.press("shift+home")
    tab.paste("Build sheet", line)
    expect tab.texts(css("h2")) == ["Passed for loading"]
    expect tab.texts(css(".gloss")).last() == "8 × flour, 96 kg, stop 2, from line 3"
  }
}
