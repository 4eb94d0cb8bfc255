import ./notation/cartons { read_cartons }
import ./notation/sheet { read_sheet }
import ./proof/note { Note }
import ./proof/pallet { Pallet }
import ./proof/transpose { offer }
import ./rules/limits { Limits }

// Each pallet's verdict and notes, and whether it's offered a swap.
fn findings(folder: Folder) -> List<Text> {
  (job, limits) = (folder.original(), Limits {})
  sections = read_sheet(job.sheet, read_cartons(job.cartons), limits.deck())
  sections.filter(section => section.is_pallet()).map(section => {
    pallet = Pallet(section, limits)
    notes = pallet.faults.map(fault => ", {Note(pallet, fault).headline}").join("")
    "{pallet.verdict().name}{notes}{if offer(pallet) is none { "" } else { ", swap" }}"
  })
}

expect findings(:own).is_empty()
expect findings(:monday) == ["faulty, Crushed, swap", "faulty, Buried, Buried, swap", "sound"]
expect findings(:tight) == ["faulty, Overhang", "faulty, Too tall, Too heavy", "faulty, Overhang"]
expect findings(:hurried) == ["sound", "queried"]

expect findings(:kerbside) == [
  "faulty, Buried, Crushed in the pile at stop 1, swap",
  "faulty, Buried, Crushed once restacked at stop 2",
]
