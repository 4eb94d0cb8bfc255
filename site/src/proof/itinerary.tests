import ../rules/early_stops { EarlyStop, last_early_stop }
import ./fixtures { pallets }

fn call_names(sheet: Str) -> List<Text> { calls_of(pallets(sheet)).map(call => call.name()) }

expect call_names("Route: Deli, Inn").is_empty()
expect call_names("8 tins @9\n8 tins @2") == ["Stop 2", "Stop 9"]

test "each route has its own calls, and counts only its own pallets" {
  sheet =
    pallets("Route: Deli, Inn\nPallet A\n8 tins Deli\n6 tins Inn\nRoute: Inn\nPallet B\n1 tins Inn")
  expect calls_of(sheet).map(call => "{call.name()}: {call.workload(sheet)}") == [
    "Deli: 8 cartons to deliver, and 6 in the way.",
    "Inn: 6 cartons to deliver, and none in the way.",
    "Inn: 1 carton to deliver, and none in the way.",
  ]
}

test "layers come off from the top, and go back in the opposite order" {
  pallet = pallets("8 tins @1\n8 pasta @3\n8 crisps @2")[0]
  expect instructions(pallet, Visit(pallet.load.layers, 1)).map(it => "{it.verb} {it.detail}") == [
    "Lift off 8 crisps, then 8 pasta (48 kg), into a pile beside the pallet",
    "Deliver 8 tins (80 kg)",
    "Put back 8 pasta, then 8 crisps (48 kg)",
  ]
}

type Stops = List<EarlyStop> where it.size <= 12

// The layers are of 10 kg tins, and each is known by its count, which is its number from the
// bottom.
test "a driver who does just as he's told only takes what's on top, and delivers it all" (
  stops: Stops,
) {
  pallet = pallets(List.filled_by(stops.size, at => "{at + 1} tins @{stops[at]}").join("\n"))[0]
  var aboard = List.filled_by(stops.size, at => Int(at + 1))
  for stop in 1..=last_early_stop {
    due_later = aboard.filter(count => stops[count - 1] > stop)
    var pile = List<Int>(), last_verb = ""
    for step in instructions(pallet, Visit(pallet.load.layers, stop)) {
      expect step.verb != last_verb and last_verb != "Put back"
      last_verb = step.verb
      (listed, rest) = step.detail.cut_text(" (")
      counts = listed.split_text(", then ").filter_map(it => it.trim_suffix(" tins").to_int())
      place = if pile.is_empty() {
        ", into a pile beside the pallet"
      } else {
        ", onto the same pile"
      }

      expect rest == "{10 * counts.sum()} kg){if step.verb == "Lift off" { place } else { "" }}"

      for count in counts {
        match step.verb {
          "Deliver" => expect aboard.pop() == count and stops[count - 1] == stop
          "Lift off" => {
            expect aboard.pop() == count and aboard.any(below => stops[below - 1] == stop)
            pile.push(count)
          }
          else => {
            expect step.verb == "Put back" and pile.pop() == count
            aboard.push(count)
          }
        }
      }
    }

    expect pile.is_empty() and aboard == due_later
  }
}

test "a layer that's crushed at one stop stays crushed until it's delivered" {
  pallet = pallets("8 tins @1\n8 pasta @3\n8 crisps @2")[0]
  expect crushed_before(pallet, each(1, 3)).is_empty() and crushed_before(pallet, 2).size == 1
}
