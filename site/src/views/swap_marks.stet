// The proofreader's marks for a swap: the loop that joins two lines, "tr" in the margin to offer
// it, and "stet" to let the lines stand as they were.
import ../proof/pallet { Pallet }
import ../proof/swap_search { needs_stops_written }
import ../rules/swap { Swap }
import ./offer_notes { MadeNote, OfferNote, benefit }

// The loop goes in the third column of a pallet's grid, which has a row for each line.
pub view TranspositionMark(pallet: Pallet, swap: Swap) {
  first_line = pallet.section.lines[0].number
  from = pallet.line_of(swap.lower).number - first_line + 1
  to = pallet.line_of(swap.upper).number - first_line + 1

  <div class="transposition" style.grid-row="{from} / {to}" aria-hidden="true">
    <svg viewBox="0 0 30 100" preserveAspectRatio="none">
      <path d="M0 0C36 -3 32 32 18 50S38 104 0 100"/>
    </svg>
  </div>
}

pub view SwapOffer(pallet: Pallet, swap: Swap, on.accept) {
  lines = lines_of(pallet, swap)
  left = swap.faults_left(pallet.load, pallet.limits)

  <OfferNote meaning="Transpose" change="swap of {lines}" on.accept={on.accept()}>
    "Swap {lines}? {benefit(pallet, left.size)}"
  </OfferNote>
}

pub view SwapMade(pallet: Pallet, swap: Swap, on.undo) {
  lines = lines_of(pallet, swap)

  <MadeNote change="swap of {lines}" on.undo={on.undo()}>"You swapped {lines}."</MadeNote>
}

pub view PassedOverSwap(pallet: Pallet) {
  if needs_stops_written(pallet) {
    <p class="passed-over aside">"A swap would help if each layer gave its own stop."</p>
  }
}

fn lines_of(pallet: Pallet, swap: Swap) -> Text {
  "lines {pallet.line_of(swap.lower).number} and {pallet.line_of(swap.upper).number}"
}
