import ../notation/cartons { read_cartons }
import ../rules/limits { Limits }
import ../samples { Folder }
import ./note { Note }
import ./offers { accept_swap }
import ./pallet { Pallet, Verdict, pallets_in }
import ./swap_search { best_swap }

// These have round figures, so that the tests' sums can be checked by eye.
pub const stock = """
  tins 400x300x200 10kg holds 100kg
  pasta 400x300x200 5kg holds 20kg
  crisps 400x300x200 1kg holds 4kg
  """

// What a test draws to make a layer of that stock.
pub type Goods = tins | pasta | crisps
pub type Cartons = Int where 1 <= it <= 12

pub fn choose(choices: [Text], pick: Int) -> Text { choices[pick % choices.size] }

pub const sample_cartons = Folder.monday.original().cartons

// Checks a sheet just as the page does.
pub fn pallets(sheet: Str, cartons: Str = stock, limits: Limits = Limits {}) -> List<Pallet> {
  pallets_in(sheet, read_cartons(cartons), limits)
}

pub fn verdicts(sheet: Str) -> List<Verdict> { pallets(sheet).map(pallet => pallet.verdict()) }

// The sheet once a pallet's swap is accepted. It's none if there's no swap, or if that's refused.
pub fn swapped(sheet: Str, index: Size = 0) -> Text? {
  accept_swap(sheet, read_cartons(stock), Limits {}, index, try best_swap(pallets(sheet)[index]))
}

// A query or a note, and the number of the line that it's beside.
pub data Mark { line: Int, is_query: Bool, words: Text }

pub fn Mark.numbered(self) -> Text { "{@line}: {@words}" }

pub fn margin_of(pallet: Pallet) -> List<Mark> {
  var margin = List<Mark>()
  for line in pallet.section.lines {
    if line.meaning is :query(query) {
      margin.push(Mark { line: line.number, is_query: true, words: query.question })
    }

    for fault in pallet.faults_on(line) {
      note = Note(pallet, fault)
      words = "{note.headline}: {note.remark}"
      margin.push(Mark { line: line.number, is_query: false, words })
    }
  }

  margin
}
