import ../rules/early_stops { EarlyStop }
import ./fixtures { Cartons, Goods, pallets, swapped }

expect swapped("8 crisps stop 1\n8 tins stop 1\n8 anvils stop 1") is none

// Each fault, known by the text of its line and not by its position.
fn faults_by_text(sheet: Str) -> Map<Text, Int> {
  pallet = pallets(sheet)[0]
  Map.of(pallet.faults, fault => {
    line = fault.layer.map(at => pallet.line_of(at).text) else ""
    place = "{fault.stage.stop() else 0} {fault.stage is :rebuilt(_)}"
    ("{fault.kind.name} {place} {line}", fault.excess)
  })
}

test "accepting swaps keeps every line, and adds no fault" (
  layers: [(Cartons, Goods, EarlyStop); 5],
) {
  var lines = List<Text>()
  for tag, (count, goods, stop) in layers {
    lines.push("{count} {goods.name} stop {stop} # tag {tag}")
  }

  var sheet = lines.join("\n")
  while best_swap(pallets(sheet)[0]) is not none {
    before = faults_by_text(sheet)
    sheet = swapped(sheet) else panic("an offer was refused")
    expect sheet.lines().sorted().join("\n") == lines.sorted().join("\n")
    expect faults_by_text(sheet) != before
    for fault, excess in faults_by_text(sheet) { expect excess <= (before.get(fault) else 0) }
  }
}

test "a swap that would change a layer's stop, or leave it with none, isn't offered" {
  sheet = each(
    // The tins would be the first layer.
    "8 crisps @1\n8 tins",
    // The tins would stand on those for stop 2.
    "8 tins @2\n8 crisps @1\n8 tins",
    // The tins would come just after the route.
    "Route: Inn\n8 tins @1\nRoute: Inn\n8 crisps @1\n8 tins",
  )
  pallet = pallets(sheet)[0]
  expect pallet.verdict() == :faulty and best_swap(pallet) is none and needs_stops_written(pallet)
  expect best_swap(pallets("{sheet} @1")[0]) is not none
}

test "a swap isn't offered if it would change the stop of a layer that stays where it is" {
  // With the first and the last exchanged, the middle one would be for stop 2.
  expect swapped("8 tins @1\ntins x8 @1\n8 tins @2") == "8 tins @2\ntins x8 @1\n8 tins @1"
  expect swapped("8 tins @1\ntins x8\n8 tins @2") is none
}

test "the best swap that keeps every stop is offered, and may move the line that gives one" {
  expect swapped("8 tins @1\n8 crisps @1\n8 pasta") == "8 tins @1\n8 pasta\n8 crisps @1"
  expect swapped("8 crisps @1\n8 tins\n8 pasta @1") == "8 pasta @1\n8 tins\n8 crisps @1"
}

type Gap = remark | route

// The slow model types each swap out, and reads the sheet again.
test "a swap is said to keep every stop just when its text does, and an offer is never refused" (
  layers: [(Goods, EarlyStop, Bool, Gap?); 5],
) {
  var lines: List<Text> = ["Route: Deli, Inn, School, Hotel"]
  for at, (goods, stop, gives_stop, gap) in layers {
    if gap is some(kind) {
      lines.push(if kind == :route { copy lines[0] } else { "# wrap" })
    }

    needs_stop = at == 0 or gap == :route
    lines.push("8 {goods.name}{if gives_stop or needs_stop { " stop {stop}" } else { "" }}")
  }

  sheet = lines.join("\n")
  pallet = pallets(sheet)[0]
  for upper in 0..5 {
    for lower in 0..upper {
      var typed = copy lines
      typed.swap(pallet.line_of(lower).number - 1, pallet.line_of(upper).number - 1)
      swap = Swap { lower, upper }
      expect swap.keeps_stops(pallet.load, pallet.runs())
        == (pallets(typed.join("\n"))[0].load == swap.applied_to(pallet.load))
    }
  }

  expect (swapped(sheet) is none) == (best_swap(pallet) is none)
}
