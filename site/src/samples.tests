import ./notation/cartons { read_cartons }
import ./notation/sheet { read_sheet }
import ./proof/note { Note }
import ./proof/pallet { Pallet }
import ./proof/transpose { offer }
import ./rules/limits { Limits }

// Each pallet's verdict, its notes by their lines, and the swap that it's offered.
fn findings(folder: Folder) -> List<Text> {
  (job, limits) = (folder.original(), Limits {})
  sections = read_sheet(job.sheet, read_cartons(job.cartons), limits.deck())
  sections.filter(section => section.is_pallet()).flat_map(section => {
    pallet = Pallet(section, limits)
    var found: List<Text> = [pallet.verdict().stamp]
    for line in section.lines {
      if line.meaning is :query(query) { found.push("{line.number}: {query.question}") }
      for fault in pallet.faults_on(line) {
        note = Note(pallet, fault)
        found.push("{line.number}: {note.headline}: {note.remark}")
      }
    }

    if offer(pallet) is some(swap) {
      found.push("Swap {pallet.line_of(swap.lower).number} and {pallet.line_of(swap.upper).number}")
    }

    found
  })
}

expect findings(:own).is_empty()

expect findings(:monday) == [
  "To correct",
  "6: Crushed: 153 kg on a layer that holds 96 kg",
  "Swap 6 and 8",
  "To correct",
  "12: Buried: stop 1 is under 199.2 kg for later stops",
  "13: Buried: stop 2 is under 147.2 kg for later stops",
  "Swap 12 and 14",
  "Sound",
]

expect findings(:kerbside) == [
  "To correct",
  "7: Buried: stop 1 is under 60 kg for later stops",
  "9: Crushed in the pile at stop 1: 48 kg on a layer that holds 40 kg",
  "Swap 7 and 8",
  "To correct",
  "12: Crushed once restacked at stop 2: 27.6 kg on a layer that holds 24 kg",
  "13: Buried: stop 2 is under 27.6 kg for later stops",
]

expect findings(:tight) == [
  "To correct",
  "7: Overhang: 100 mm past the deck, with 20 mm allowed",
  "To correct",
  "15: Too heavy: 828 kg, with 750 kg allowed",
  "17: Too tall: 1810 mm, with 1600 mm allowed",
  "To correct",
  "21: Overhang: 200 mm past line 20, with 150 mm allowed",
]

expect findings(:hurried) == [
  "Sound",
  "Queried",
  "11: “fluor” isn't in the carton list. Do you mean “flour”?",
  "12: Which “tomatoes”: tinned tomatoes, or cherry tomatoes?",
  "14: How many cartons?",
  "15: Which stop is this for?",
]
