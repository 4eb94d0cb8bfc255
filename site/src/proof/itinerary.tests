import ./fixtures { pallets }

fn call_names(sheet: Str) -> List<Text> { calls_of(pallets(sheet)).map(call => call.name()) }

expect call_names("Route: Deli, Inn").is_empty()
expect call_names("8 tins @9\n8 tins @2") == ["Stop 2", "Stop 9"]

test "each route has its own calls, and counts only its own pallets" {
  sheet =
    pallets("Route: Deli, Inn\nPallet A\n8 tins Deli\n6 tins Inn\nRoute: Inn\nPallet B\n1 tins Inn")
  expect calls_of(sheet).map(call => "{call.name()}: {call.workload(sheet)}") == [
    "Deli: 8 cartons to deliver, and 6 in the way.",
    "Inn: 6 cartons to deliver, and none in the way.",
    "Inn: 1 carton to deliver, and none in the way.",
  ]
}

test "layers come off from the top, and go back in the opposite order" {
  pallet = pallets("8 tins @1\n8 pasta @3\n8 crisps @2")[0]
  expect instructions(pallet, Visit(pallet.load.layers, 1)).map(it => "{it.verb} {it.detail}") == [
    "Lift off 8 crisps, then 8 pasta (48 kg), into a pile beside the pallet",
    "Deliver 8 tins (80 kg)",
    "Put back 8 pasta, then 8 crisps (48 kg)",
  ]
}

test "a layer that's crushed at one stop stays crushed until it's delivered" {
  pallet = pallets("8 tins @1\n8 pasta @3\n8 crisps @2")[0]
  expect crushed_before(pallet, each(1, 3)).is_empty() and crushed_before(pallet, 2).size == 1
}
