// Finds two layers of a pallet that would be better in each other's places.
import ./faults { Fault, Load }
import ./limits { Limits }
import ./visit { Position }

// Every pair is tried at every keystroke, which is too slow for a long sheet that has lost its
// headings. No real pallet has so many layers.
pub const most_layers_searched = 24

pub data Swap { lower: Position, upper: Position }

// Where the layer that's at `position` is once the swap has been made, or undone.
pub fn Swap.moves(self, position: Position) -> Position {
  if position == @lower { @upper } else if position == @upper { @lower } else { position }
}

pub fn Swap.applied_to(self, load: Load) -> Load {
  require @lower < @upper < load.layers.size
  claim result.deck == load.deck and is_permutation(result.layers, load.layers)
  claim every at in 0..load.layers.size { result.layers[@moves(at)] == load.layers[at] }

  var swapped = load
  swapped.layers.swap(@lower, @upper)
  swapped
}

// The faults that the pallet would have after the swap. Each names its layer by where that is now,
// so that they can be compared with the present ones.
pub fn Swap.faults_left(self, load: Load, limits: Limits) -> List<Fault> {
  require @lower < @upper < load.layers.size

  faults = @applied_to(load).faults(limits)
  faults.map(fault => Fault { ..fault, layer: fault.layer.map(at => @moves(at)) })
}

// No fault is new or worse, and at least one is gone or eased.
fn is_improvement(before: [Fault], after: [Fault]) -> Bool {
  after.all(fault => fault.is_among(before)) and before.any(fault => not fault.is_among(after))
}

pub spec fn brings_no_fault(swap: Swap, load: Load, limits: Limits) -> Bool {
  swap.lower < swap.upper < load.layers.size and every after in swap.faults_left(load, limits) {
    any before in load.faults(limits) {
      after.excess <= before.excess and after == Fault { ..before, excess: after.excess }
    }
  }
}

// Of the swaps that improve the pallet, the one that leaves the fewest faults. A tie goes to the
// one that leaves the driver least to lift.
pub fn suggest(load: Load, limits: Limits) -> Swap? {
  claim if result is some(swap) { brings_no_fault(swap, load, limits) }

  before = load.faults(limits)
  if before.is_empty() or load.layers.size > most_layers_searched { return none }

  var best: Swap? = none, least = (0, 0)
  for upper in 0..load.layers.size {
    invariant if best is some(found) { brings_no_fault(found, load, limits) }

    for lower in 0..upper {
      swap = Swap { lower, upper }
      after = swap.faults_left(load, limits)
      cost = (Int(after.size), after.filter(it => it.kind == :buried).sum(it => it.excess))
      if is_improvement(before, after) and (best is none or cost < least) {
        best = swap
        least = cost
      }
    }
  }

  best
}
