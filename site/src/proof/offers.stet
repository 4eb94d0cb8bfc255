// Decides what each pallet is offered: its best swap, or else its best move. Only what's on offer
// can be accepted.
import ../notation/catalog { Catalog }
import ../notation/sheet { read_sheet }
import ../rules/limits { Limits }
import ../rules/swap { Swap, helps }
import ./move_search { Survey, is_safe_move }
import ./pallet { Pallet, load_of, pallets_in }
import ./relocate { Goods, Move, Moved, manifest_of, relocate }
import ./swap_search { best_swap }
import ./transpose { exchange, is_corrected }

pub type Offer = swap(Swap) | move(Move)

// A pallet is offered its swap if it has one, and otherwise only a safe move of its own layer.
spec fn is_due(offer: Offer?, index: Int, pallets: [Pallet]) -> Bool {
  require 0 <= index < pallets.size

  swap = best_swap(pallets[index])
  match offer {
    some(:swap(offered)) => swap == offered
    some(:move(move)) => swap is none and move.from == index and is_safe_move(move, pallets)
    none => swap is none
  }
}

// There's an item for each of the sheet's sections.
pub fn offers(pallets: [Pallet], cartons: Catalog) -> List<Offer?> {
  claim result.size == pallets.size
  claim every index, offer in result { is_due(offer, index, pallets) }

  survey = Survey(pallets, cartons)
  List.filled_by(pallets.size, index => offer_for(survey, index))
}

fn offer_for(survey: Survey, index: Size) -> Offer? {
  require index < survey.pallets.size
  claim is_due(result, index, survey.pallets)

  if best_swap(survey.pallets[index]) is some(swap) { return :swap(swap) }
  :move(try survey.best_move(index))
}

// Returns the sheet with the swap made in the section at `index`, or none if it isn't on offer.
pub fn accept_swap(sheet: Str, cartons: Catalog, limits: Limits, index: Size, swap: Swap) -> Text? {
  spec sections = read_sheet(sheet, cartons, limits.deck())
  claim if result is not none {
    index < sections.size and helps(swap, load_of(sections[index]), limits)
  }

  claim if result is not none {
    index < sections.size and every line in sections[index].lines { line.meaning is not :query(_) }
  }

  claim if result is some(corrected) {
    is_corrected(sheet, corrected, cartons, limits, index, swap)
  }

  claim result is none or result == exchange(sheet, cartons, limits, index, swap)

  pallet = Pallet(try read_sheet(sheet, cartons, limits.deck()).get(index), limits)
  if best_swap(pallet) == swap { exchange(sheet, cartons, limits, index, swap) } else { none }
}

// Returns the sheet with the move made, or none if it isn't on offer.
pub fn accept_move(sheet: Str, cartons: Catalog, limits: Limits, move: Move) -> (Text, Moved)? {
  spec before = read_sheet(sheet, cartons, limits.deck())
  claim if result is not none and pallets_in(sheet, cartons, limits) returns pallets {
    is_safe_move(move, pallets)
  }

  claim result is none or result == relocate(sheet, cartons, limits, move)

  // No carton is lost or gained, or changes its stop, its route or its temperature.
  claim if result is some((corrected, _)) {
    after = read_sheet(corrected, cartons, limits.deck())
    every goods: Goods {
      goods.layers_in(after.map(manifest_of)) == goods.layers_in(before.map(manifest_of))
    }
  }

  pallets = pallets_in(sheet, cartons, limits)
  if move.from >= pallets.size { return none }
  if offer_for(Survey(pallets, cartons), move.from) != :move(move) { return none }
  relocate(sheet, cartons, limits, move)
}
