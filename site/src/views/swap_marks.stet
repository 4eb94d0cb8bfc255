// The proofreader's marks for a swap: the loop that joins two lines, "tr" in the margin to offer
// it, and "stet" to let the lines stand as they were.
import ../proof/pallet { Pallet }
import ../proof/transpose { needs_stops_written }
import ../rules/swap { Swap, most_layers_searched }

// The loop goes in the third column of a pallet's grid, which has a row for each line.
pub view TranspositionMark(pallet: Pallet, swap: Swap) {
  first_line = pallet.section.lines[0].number
  from = pallet.line_of(swap.lower).number - first_line + 1
  to = pallet.line_of(swap.upper).number - first_line + 1

  <div class="transposition" style.grid-row="{from} / {to}" aria-hidden="true">
    <svg viewBox="0 0 30 100" preserveAspectRatio="none">
      <path d="M0 0C36 -3 32 32 18 50S38 104 0 100"/>
    </svg>
  </div>
}

pub view SwapOffer(pallet: Pallet, swap: Swap, on.accept) {
  lines = lines_of(pallet, swap)
  left = swap.faults_left(pallet.load, pallet.limits)

  <OfferNote meaning="Transpose" change="swap of {lines}" on.accept={on.accept()}>
    "Swap {lines}? {benefit(pallet, left.size)}"
  </OfferNote>
}

pub view SwapMade(pallet: Pallet, swap: Swap, on.undo) {
  lines = lines_of(pallet, swap)

  <MadeNote change="swap of {lines}" on.undo={on.undo()}>"You swapped {lines}."</MadeNote>
}

// A move is pencilled in with these too. `meaning` is what "tr" stands for.
pub view OfferNote(meaning: Str, change: Str, children: view(), on.accept) {
  <div class="pencilled offer">
    <abbr title={meaning}>"tr"</abbr>
    <p>children()</p>
    <button
      class="primary small screen-only"
      aria-label="Accept the {change}"
      on.click={on.accept()}
    >
      "Accept"
    </button>
  </div>
}

pub view MadeNote(change: Str, children: view(), on.undo) {
  <div class="pencilled made screen-only">
    <abbr title="Let it stand as it was">"stet"</abbr>
    <p>children()</p>
    <button class="small" aria-label="Undo the {change}" on.click={on.undo()}>"Undo"</button>
  </div>
}

pub view NoOffer(pallet: Pallet) {
  <p class="no-swap aside">
    if pallet.load.layers.size > most_layers_searched {
      "Swaps aren't tried on more than {most_layers_searched} layers. Is a Pallet line missing?"
    } else if not pallet.section.has_one_route() {
      "No single swap would safely help here. Moves need a route, on one Route line above all of "
      "this pallet's layers."
    } else {
      "No single swap or move would safely help here."
    }
  </p>
}

pub view PassedOverSwap(pallet: Pallet) {
  if needs_stops_written(pallet) {
    <p class="passed-over aside">"A swap would help if each layer gave its own stop."</p>
  }
}

fn lines_of(pallet: Pallet, swap: Swap) -> Text {
  "lines {pallet.line_of(swap.lower).number} and {pallet.line_of(swap.upper).number}"
}

// What a swap or a move mends, if it leaves the pallet with so many faults.
pub fn benefit(pallet: Pallet, left: Int) -> Text {
  if left == 0 { return "That makes the pallet sound." }
  if left == pallet.faults.size { return "That eases a fault, but clears none." }
  "That clears {pallet.faults.size - left} of {pallet.faults.size} faults."
}
