import ./notation/cartons { read_cartons }
import ./proof/fixtures { margin_of, pallets }
import ./proof/offers { accept_move, offers }
import ./proof/summary { summarize }
import ./rules/limits { Limits }

// Each pallet's verdict, its notes by their lines, and the swap or move that it's offered.
fn findings(folder: Folder) -> List<Text> {
  job = folder.original()
  checked = pallets(job.sheet, cartons: job.cartons)
  var found = List<Text>()
  for index, offer in offers(checked, read_cartons(cartons)) {
    pallet = checked[index]
    if not pallet.section.is_pallet() { continue }
    found.push(pallet.verdict().stamp)
    found.append(margin_of(pallet).map(mark => mark.numbered()))
    if offer is some(:swap(swap)) {
      found.push("Swap {pallet.line_of(swap.lower).number} and {pallet.line_of(swap.upper).number}")
    }

    if offer is some(:move(move)) {
      to = if move.to is :new_pallet(name) { "a new {name}" } else { checked[move.host()].title() }
      found.push("Move {pallet.line_of(move.layer).number} to {to}")
    }
  }

  found
}

expect findings(:own).is_empty()

expect findings(:monday) == [
  "To correct",
  "6: Crushed: 153 kg on a layer that holds 96 kg",
  "Swap 6 and 8",
  "To correct",
  "12: Buried: stop 1 is under 199.2 kg for later stops",
  "13: Buried: stop 2 is under 147.2 kg for later stops",
  "Swap 12 and 14",
  "Sound",
]

expect findings(:kerbside) == [
  "To correct",
  "7: Buried: stop 1 is under 60 kg for later stops",
  "9: Crushed in the pile at stop 1: 48 kg on a layer that holds 40 kg",
  "Swap 7 and 8",
  "To correct",
  "12: Crushed once restacked at stop 2: 27.6 kg on a layer that holds 24 kg",
  "13: Buried: stop 2 is under 27.6 kg for later stops",
  "Move 14 to a new C",
]

expect findings(:tight) == [
  "To correct",
  "7: Overhang: 100 mm past the deck, with 20 mm allowed",
  "Move 7 to Pallet C",
  "To correct",
  "15: Too heavy: 828 kg, with 750 kg allowed",
  "17: Too tall: 1810 mm, with 1600 mm allowed",
  "Move 12 to Pallet C",
  "To correct",
  "21: Overhang: 200 mm past line 20, with 150 mm allowed",
  "Move 21 to a new D",
]

expect findings(:next_door) == [
  "To correct",
  "6: Crushed: 120 kg on a layer that holds 96 kg",
  "Move 7 to Pallet B",
  "Sound",
  "To correct",
  "20: Too tall: 1770 mm, with 1600 mm allowed",
  "Move 20 to Pallet B",
  "To correct",
  "24: Crushed: 65 kg on a layer that holds 56 kg",
  "Move 25 to a new E",
]

test "three moves mend “Room next door”, whichever end she starts from" {
  is_from_top = each(true, false)
  var job = Folder.next_door.original()
  for _ in 0..3 {
    offered = offers(pallets(job.sheet, cartons: job.cartons), read_cartons(cartons))
      .filter_map(offer => offer)
    some(:move(move)) =
      (if is_from_top { offered.first() } else { offered.last() }) else panic("a move is offered")
    job.sheet =
      (accept_move(job.sheet, read_cartons(cartons), Limits {}, move) else panic("it's made")).0
  }

  expect summarize(pallets(job.sheet, cartons: job.cartons))?.headline == "Passed for loading"
}

expect findings(:hurried) == [
  "Sound",
  "Queried",
  "11: “fluor” isn't in the carton list. Do you mean “flour”?",
  "12: Which “tomatoes”: tinned tomatoes, or cherry tomatoes?",
  "14: How many cartons?",
  "15: Which stop is this for?",
]
