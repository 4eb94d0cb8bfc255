// How a route is divided, what may come before its colon, and which pallets it goes for.
import test_tabs { css, open_tab }
import ../proof/fixtures { pallets, verdicts }
import ../views/steps { noted_lines, opened }
import ./readings { marks, outline, query_of }

test "a route goes for the pallets below it" {
  expect outline("Route: Deli, Inn\n8 flour Inn\nRoute: Inn, Deli\nPallet B\n8 flour Inn")
    == "R2R P1"
}

test "a route that can't be read doesn't leave the last one in force" {
  expect outline("Route: Deli, Inn\n8 flour Inn\nRout Inn, Deli\nPallet B\n8 flour Inn") == "R2? P?"
}

test "a route in the middle of a pallet leaves that pallet queried" {
  expect outline("Pallet A\n8 flour stop 1\nRoute: Deli, Inn\n8 flour Inn") == "P1R?"
}

test "a layer under a new route is asked which pallet it's on" {
  expect query_of("Route: Deli\nPallet A\n8 flour for Deli\nRoute: Inn", "8 pasta for Inn").1
    == "Which pallet is this on? Put a Pallet line after the new route."
}

test "a route that says it's backwards isn't taken forwards" {
  rest = " Deli, School\nPallet A\n8 flour for School\n8 flour for Deli"
  start = each("Route (load order):", "Route in reverse:", "Drops last first:")
  found = marks(start + rest)
  expect found.queried.first() == 1 and found.stamps == ["Queried"]
  expect found.questions[0].contains("Other words can go after a # at the end of the line")

  plain = each("Route 7:", "Run B2:", "Route 06:30, van 3:")
  expect marks(plain + rest).is_passed
}

test "a stray word before a route's colon is underlined" with test_tabs {
  tab = opened("Route 7 reversed: Deli, Inn\nPallet A\n8 flour for Inn")
  expect tab.texts(css(".stamp")) == ["Queried"]
    and tab.texts(css(".typed mark")) == ["reversed", "Inn"]
  expect tab.texts(css(".query"))[0]
    .ends_with("Other words can go after a # at the end of the line.")
}

test "a delivery is found to be buried on a route that has dashes or slashes" with test_tabs {
  set_time_limit(120s)
  tab = open_tab("/")
  for mark in [" - ", " – ", " — ", " / "] {
    top = "Route: Corner Deli{mark}Hill School{mark}Bay Hotel\nPallet A"
    tab.type("Build sheet", "{top}\n8 flour for Corner Deli\n8 flour for Bay Hotel")
    expect tab.texts(css(".stamp")) == ["To correct"] and tab.texts(css(noted_lines)) == ["3"]
    expect tab.texts(css(".note")) == ["Buried: stop 1 is under 96 kg for later stops"]
    expect tab.texts(css(".thumb-index [role=tab]"))
      == ["The proof", "1 Corner Deli", "2 Hill School", "3 Bay Hotel"]

    tab.click("Accept the swap of lines 3 and 4")
    expect tab.texts(css(".stamp")) == ["Sound"]
    expect tab.value("Build sheet") == "{top}\n8 flour for Bay Hotel\n8 flour for Corner Deli"
  }
}

test "a customer's name may have a dash or an “and” in it" with test_tabs {
  tab = open_tab("/")
  sheet = """
    Route: Tesco - High Street, Rose and Crown, Co-op
    Pallet A
    8 flour for Co-op
    8 flour for Rose and Crown
    8 pasta for crown
    8 eggs for Tesco
    """

  tab.type("Build sheet", sheet)
  expect tab.texts(css(".stamp")) == ["Sound"] and tab.count(css(".query")) == 0
  expect tab.texts(css(".gloss")) == [
    "1 Tesco - High Street · 2 Rose and Crown · 3 Co-op",
    "1200 × 1000 mm, 1010 mm tall, 325 kg",
    "8 × flour, 96 kg, stop 3",
    "8 × flour, 96 kg, stop 2",
    "8 × pasta, 48 kg, stop 2",
    "8 × eggs, 60 kg, stop 1",
  ]

  tab.type("Build sheet", "Route: Co-op - Bay Hotel\nPallet A")
  expect tab.texts(css(".gloss"))[0] == "1 Co-op · 2 Bay Hotel"
}

test "a time or a stop's number in a route doesn't hide a buried delivery" {
  expect verdicts("Route 06:30, van 3: Deli, Inn\n8 tins for Deli\n8 tins stop 2") == [:faulty]
  route = each("stop 2 Inn, stop 1 Deli", "5. Inn, 4. Deli")
  expect verdicts("Route: {route}\n8 tins for Deli\n8 tins for Inn") == [:queried]
}

// The van calls on these in the order that they're listed.
table Customer | full: Str        | short: Str {
  deli         | "Corner Deli"    | "DELIS"
  hill         | "Hill School"    | "hill"
  crown        | "Rose and Crown" | "Crown"
  park         | "Park School"    | "park"
}

// What someone might put between two stops, whether or not the notation has it.
const links: List<Text> = [
  ", ", "; ", " -> ", " then ", " - ", " – ", " — ", " / ", "-", "/", " -- ", " to ", " and ",
  " & ", " + ", " via ", ". ", " ",
]

data Delivery { customer: Customer, is_short: Bool, is_name_first: Bool }

fn Delivery.line(self) -> Text {
  name = if @is_short { @customer.short } else { @customer.full }
  if @is_name_first { "{name}: 8 tins" } else { "8 tins for {name}" }
}

test "however a route is written, a pallet with a buried delivery is never sound" (
  picks: [u8; 3],
  deliveries: [Delivery; 3],
) {
  var route = "Route: {Customer.deli.full}"
  for at, pick in picks {
    route.add(links[Int(pick) % links.size] + Customer.all[at + 1].full)
  }

  pallet = pallets("{route}\n{deliveries.map(it => it.line()).join("\n")}")[0]

  calls = deliveries.map(it => Int(it.customer))
  if calls.reversed() != calls.sorted() { expect pallet.verdict() != :sound }
  if calls.min() == calls.max() { expect pallet.verdict() == :sound }
}
