// What's pencilled in the margin for a swap or a move: "tr" to offer it, "stet" to undo it, or why
// there's none.
import ../proof/pallet { Pallet }
import ../rules/improvement { most_layers_searched }

// `meaning` is what "tr" stands for.
pub view OfferNote(meaning: Str, change: Str, children: view(), on.accept) {
  <div class="pencilled offer">
    <abbr title={meaning}>"tr"</abbr>
    <p>children()</p>
    <button
      class="primary small screen-only"
      aria-label="Accept the {change}"
      on.click={on.accept()}
    >
      "Accept"
    </button>
  </div>
}

pub view MadeNote(change: Str, children: view(), on.undo) {
  <div class="pencilled made screen-only">
    <abbr title="Let it stand as it was">"stet"</abbr>
    <p>children()</p>
    <button class="small" aria-label="Undo the {change}" on.click={on.undo()}>"Undo"</button>
  </div>
}

pub view NoOffer(pallet: Pallet) {
  <p class="no-offer aside">
    if pallet.load.layers.size > most_layers_searched {
      "Swaps aren't tried on more than {most_layers_searched} layers. Is a Pallet line missing?"
    } else if not pallet.section.has_one_route() {
      "No single swap would safely help here. Moves need a route, on one Route line above all of "
      "this pallet's layers."
    } else {
      "No single swap or move would safely help here."
    }
  </p>
}

// What a swap or a move mends, if it leaves the pallet with so many faults.
pub fn benefit(pallet: Pallet, left: Int) -> Text {
  if left == 0 { return "That makes the pallet sound." }
  if left == pallet.faults.size { return "That eases a fault, but clears none." }
  "That clears {pallet.faults.size - left} of {pallet.faults.size} faults."
}
