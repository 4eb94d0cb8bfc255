import ../rules/early_stops { EarlyStop }
import ../rules/limits { Limits }
import ./elevation { illustrate }
import ./fixtures { Cartons, Goods, pallets }

// The last of a pallet's notes, with a line for each step.
fn last_note(sheet: Str) -> List<Text> {
  pallet = pallets(sheet)[0]
  note = Note(pallet, pallet.faults[pallet.faults.size - 1])
  var lines = note.working.map(it => "{it.label} = {it.figure}")
  lines.insert(0, "{note.headline}: {note.remark}")
  lines
}

expect last_note("8 crisps @1\n2 tins @1\n1 pasta @1") == [
  "Crushed: 25 kg on a layer that holds 8 kg",
  "Line 3, pasta: 1 × 5 kg = 5 kg",
  "Line 2, tins: 2 × 10 kg = 20 kg",
  "Standing on the crisps = 25 kg",
  "It holds 2 × 4 kg, with 2 of its 8 under the load = 8 kg",
  "Too much by = 17 kg",
]

expect last_note("8 tins @1\n8 pasta @2\n8 crisps @2") == [
  "Crushed in the pile at stop 1: 40 kg on a layer that holds 32 kg",
  "Line 2, pasta: 8 × 5 kg = 40 kg",
  "Standing on the crisps = 40 kg",
  "It holds 8 × 4 kg = 32 kg",
  "Too much by = 8 kg",
]

expect last_note("12 tins @1") == [
  "Overhang: 100 mm past the deck, with 20 mm allowed",
  "Width of 12 cartons of 400 × 300, laid 1200 × 1200 mm = 1200 mm",
  "Width of the deck = 1000 mm",
  "Out on each side: 200 ÷ 2 = 100 mm",
  "House limit = 20 mm",
  "Too far by = 80 mm",
]

expect last_note("4 tins @2\n6 tins @1\n10 tins @2")[0]
  == "Overhang once restacked at stop 1: 200 mm past line 1, with 150 mm allowed"

expect last_note("8 tins @2\n8 pasta @3\n8 crisps @1") == [
  "Buried: stop 2 is under 40 kg for later stops",
  "Line 2, pasta: 8 × 5 kg, for stop 3 = 40 kg",
  "To lift off at stop 2: 8 cartons = 40 kg",
]

test "the pallet itself counts toward the height and the weight" {
  expect last_note("8 tins @1\n".repeat(8))[8..] == [
    "Line 1, tins = 200 mm",
    "The pallet itself = 150 mm",
    "Height from the floor = 1750 mm",
    "House limit = 1600 mm",
    "Too tall by = 150 mm",
  ]
  expect last_note("10 tins @1\n".repeat(8))[8..] == [
    "Line 1, tins: 10 × 10 kg = 100 kg",
    "The pallet itself = 25 kg",
    "Gross weight = 825 kg",
    "House limit = 750 kg",
    "Too heavy by = 75 kg",
  ]
}

test "each fault is noted once, on its own line, with its figure and its drawing" (
  layers: [(Cartons, Goods, EarlyStop); 5],
) {
  // The layers are on lines 2, 4, 6, 8 and 10, and the fourth passes the height limit.
  sheet = layers.map(((count, goods, stop)) => "# next\n{count} {goods.name} @{stop}").join("\n")
  pallet = pallets(sheet, limits: Limits { max_height: 750, max_kg: 150 })[0]
  var noted = List<Fault>()
  for line in pallet.section.lines {
    for fault in pallet.faults_on(line) {
      noted.push(fault)
      at = line.number / 2 - 1
      expect line.number % 2 == 0 and (fault.layer is none or fault.layer == at)
      if fault.kind == :too_tall { expect at == 3 }

      outcome = Note(pallet, fault).working.last()?.figure
      if fault.kind is :crushed | :too_heavy { expect outcome == kg(fault.excess) }
      if fault.kind is :overhang | :ledge | :too_tall { expect outcome == "{fault.excess} mm" }
      expect illustrate(pallet, fault).tiers.first_where(tier => tier.accent == :faulty)?.at == at
    }
  }

  expect noted.size == pallet.faults.size and Set.of(noted) == Set.of(pallet.faults)
}
