import ./fixtures { pallets }

fn verdicts(sheet: Str) -> List<Verdict> { pallets(sheet).map(pallet => pallet.verdict()) }

test "each pallet gets its own verdict" {
  sheet = """
    Pallet A
    8 tins stop 2
    8 crisps stop 1
    Pallet B
    8 crisps stop 1
    8 tins stop 1
    Pallet C
    8 tins stop 1
    8 tnis stop 1
    Pallet D
    """

  expect verdicts(sheet) == [:sound, :faulty, :queried, :empty]
}

test "a layer is laid out for its own pallet's deck" {
  expect verdicts("Pallet A 1600x600\n8 tins @1\nPallet B\n8 tins @1") == [:sound, :sound]
}

test "a slip in a layer's line never makes that layer vanish from a sound pallet" {
  line = "8 tins for stop 1"
  at = each(1..line.size)
  slipped = line[..at] + each("", "#", ":", "x", "?", "\n", " ") + line[at + 1..]
  pallet = pallets("8 tins for stop 1\n{slipped}")[0]
  expect pallet.verdict() != :sound or pallet.load.layers.size == 2
}

test "nor does one for a stop whose name is like a caption's or a route's first word" {
  stop = each("Van", "Driver", "Rouge", "Route 66", "Run")
  goods = each("8 tnis", "tins", "8 tins?", "8")
  route = "Route: Van Dyke, Drivers Rest, Cafe Rouge, Route 66 Diner, Mill Run"
  expect verdicts("{route}\n8 crisps stop 1\n{stop}: {goods}") == [:queried]
}

test "a layer that just reaches the weight limit isn't the one blamed" {
  // With the pallet's 25 kg, the pasta brings it to exactly 750 kg.
  pallet = pallets("10 tins @1\n".repeat(7) + "5 pasta @1\n1 crisps @1")[0]
  too_heavy = pallet.faults.filter(fault => fault.kind == :too_heavy)
  expect too_heavy.map(fault => pallet.blamed_layer(fault)) == [8]
}

// The van calls on these in the order that they're listed.
table Customer | full: Str        | short: Str {
  deli         | "Corner Deli"    | "DELIS"
  hill         | "Hill School"    | "hill"
  crown        | "Rose and Crown" | "Crown"
  park         | "Park School"    | "park"
}

// What someone might put between two stops, whether or not the notation has it.
const links: List<Text> = [
  ", ", "; ", " -> ", " then ", " - ", " – ", " — ", " / ", "-", "/", " -- ", " to ", " and ",
  " & ", " + ", " via ", ". ", " ",
]

data Delivery { customer: Customer, is_short: Bool, is_name_first: Bool }

fn Delivery.line(self) -> Text {
  name = if @is_short { @customer.short } else { @customer.full }
  if @is_name_first { "{name}: 8 tins" } else { "8 tins for {name}" }
}

test "however a route is written, a pallet with a buried delivery is never sound" (
  picks: [u8; 3],
  deliveries: [Delivery; 3],
) {
  var route = "Route: {Customer.deli.full}"
  for at, pick in picks {
    route.add(links[Int(pick) % links.size] + Customer.all[at + 1].full)
  }

  pallet = pallets("{route}\n{deliveries.map(it => it.line()).join("\n")}")[0]

  calls = deliveries.map(it => Int(it.customer))
  if calls.reversed() != calls.sorted() { expect pallet.verdict() != :sound }
  if calls.min() == calls.max() { expect pallet.verdict() == :sound }
}

test "cartons in a caption or in a would-be route hold their pallet back" {
  line = each(
    "Note: add 10 tins for Deli",
    "Run 2: 10 tins for Deli",
    "Route 2: 10 tins for Deli",
    "Stops 1 and 2: 5 tins each",
    "Drops 1: 8 patsa",
  )
  expect verdicts("Route: Deli, Inn\n8 crisps for Inn\n{line}") == [:queried]
}

test "however a line starts, cartons that it counts are on the pallet or it isn't sound" {
  start = each(
    "Date",
    "Van",
    "Vehicle",
    "Driver",
    "Note",
    "Run",
    "Run 2",
    "Stops",
    "Drops 1 & 2",
    "Rout",
    "Deli",
    "Pallet B",
  )
  goods = each("8 tins", "8x tins", "8 cases of tins", "tins x8", "tins 8", "8 patsa")
  words = each("G", "G for Deli", "add G on top", "Deli, G each, thanks")
  pallet = pallets("Route: Deli, Inn\n8 tins for Inn\n{start}: {words.replace("G", goods)}")[0]
  expect pallet.verdict() != :sound or pallet.load.layers.size == 2
}

test "a caption or a route that counts no cartons leaves its pallet sound" {
  line = each(
    "Date: 8 Jan",
    "Van: 3",
    "Driver: Tim 07700",
    "Note: tins at the bottom, gate 4",
    "Run 2: Pasta Palace",
    "Stops: 1. Tin Cup, 2. Casa Pasta, 3. Deli",
    "Route 7: Deli, 12 Tin Lane",
    "Route: Deli, 3 Tins",
  )
  expect verdicts("Route: Deli, Inn\n8 tins for Inn\n{line}") == [:sound]
}

test "a time or a stop's number in a route doesn't hide a buried delivery" {
  expect verdicts("Route 06:30, van 3: Deli, Inn\n8 tins for Deli\n8 tins stop 2") == [:faulty]
  route = each("stop 2 Inn, stop 1 Deli", "5. Inn, 4. Deli")
  expect verdicts("Route: {route}\n8 tins for Deli\n8 tins for Inn") == [:queried]
}
