// Finds a pallet's best swap, of those that leave each of its layers with its stop.
import ../rules/swap { Swap, helps, suggest }
import ./pallet { Pallet }

// A queried line may be a layer, and nothing could be promised about what a swap would do to it.
pub fn best_swap(pallet: Pallet) -> Swap? {
  spec runs = pallet.runs()
  claim if result is some(swap) {
    helps(swap, pallet.load, pallet.limits) and swap.keeps_stops(pallet.load, runs)
  }

  claim if pallet.verdict() == :queried { result is none }

  // Where the margin says that no single swap would safely help, none would.
  claim if result is none and pallet.verdict() == :faulty and pallet.load.layers.size <= 24 {
    every swap: Swap {
      not (helps(swap, pallet.load, pallet.limits) and swap.keeps_stops(pallet.load, runs))
    }
  }

  if pallet.verdict() != :faulty { return none }
  suggest(pallet.load, pallet.limits, runs: pallet.runs())
}

// Whether a pallet that's offered no swap would have one, if each of its layers gave its own stop.
pub fn needs_stops_written(pallet: Pallet) -> Bool {
  pallet.verdict() == :faulty
    and not pallet.runs().carried.is_empty()
    and suggest(pallet.load, pallet.limits) is not none
}
