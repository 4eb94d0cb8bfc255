// Finds two layers of a pallet that would be better in each other's places.
import ./faults { Fault, Kind, Load }
import ./improvement { is_improvement, layers_to_lift, most_layers_searched }
import ./lemmas { fault_is_harm, stage_blamed }
import ./limits { Limits }
import ./measures { Place, are_distinct, are_the_faults, excess_at, is_marked, place_of }
import ./runs { Runs, carries_to }
import ./safety { harm_at }
import ./visit { Position }

pub data Swap { lower: Position, upper: Position }

// Where the layer that's at `position` is once the swap has been made, or undone.
pub fn Swap.moves(self, position: Position) -> Position {
  claim (position == @lower) == (result == @upper) and (position == @upper) == (result == @lower)
  claim result == position or position == @lower or position == @upper

  if position == @lower { @upper } else if position == @upper { @lower } else { position }
}

pub fn Swap.applied_to(self, load: Load) -> Load {
  require @lower < @upper < load.layers.size
  claim result.deck == load.deck and is_permutation(result.layers, load.layers)
  claim result.layers[@lower] == load.layers[@upper]
    and result.layers[@upper] == load.layers[@lower]
  claim every at in 0..load.layers.size { result.layers[@moves(at)] == load.layers[at] }

  var swapped = load
  swapped.layers.swap(@lower, @upper)
  swapped
}

// Whether every layer that gives no stop would still get the one that it has.
pub fn Swap.keeps_stops(self, load: Load, runs: Runs) -> Bool {
  // Where each layer gives its own stop, no swap is passed over.
  claim if runs.carried.is_empty() { result == (@lower < @upper < load.layers.size) }
  claim every at in runs.carried {
    if result {
      @moves(at) > 0 and load.layers[@moves(@moves(at) - 1)].stop == load.layers[at].stop
    }
  }

  if not @lower < @upper < load.layers.size { return false }
  swapped = @applied_to(load).layers
  runs.carried.all(at => {
    level = @moves(at)
    not runs.after_route.has(level) and carries_to(swapped, level, load.layers[at].stop)
  })
}

// The faults that the pallet would have after the swap. Each names its layer by where that is now,
// so that they can be compared with the present ones.
pub fn Swap.faults_left(self, load: Load, limits: Limits) -> List<Fault> {
  require @lower < @upper < load.layers.size
  claim @leaves(result, load, limits)

  faults = @applied_to(load).faults(limits)
  faults.map(fault => Fault { ..fault, layer: fault.layer.map(at => @moves(at)) })
}

spec fn Swap.leaves(self, faults: [Fault], load: Load, limits: Limits) -> Bool {
  require @lower < @upper < load.layers.size

  are_distinct(faults)
    and (every fault in faults {
      fault.excess > 0 and fault.excess == @excess_after(load, limits, place_of(fault))
    })
    and every place: Place {
      if @excess_after(load, limits, place) > 0 { is_marked(place, faults) }
    }
}

// The excess at a place after the swap, with its layer named by where that is now.
spec fn Swap.excess_after(self, load: Load, limits: Limits, place: Place) -> Int {
  require @lower < @upper < load.layers.size

  excess_at(@applied_to(load), limits, @follows(place))
}

spec fn Swap.follows(self, place: Place) -> Place {
  Place { ..place, layer: place.layer.map(at => @moves(at)) }
}

// These compare the two pallets themselves, so they don't depend on which faults were found.
pub spec fn brings_no_fault(swap: Swap, load: Load, limits: Limits) -> Bool {
  swap.lower < swap.upper < load.layers.size and every place: Place {
    swap.excess_after(load, limits, place) <= max(0, excess_at(load, limits, place))
  }
}

pub spec fn helps(swap: Swap, load: Load, limits: Limits) -> Bool {
  brings_no_fault(swap, load, limits) and any place: Place {
    excess_at(load, limits, place) > max(0, swap.excess_after(load, limits, place))
  }
}

proof fn improvement_helps(
  swap: Swap,
  load: Load,
  limits: Limits,
  before: [Fault],
  after: [Fault],
) {
  require swap.lower < swap.upper < load.layers.size
  require are_the_faults(before, load, limits) and swap.leaves(after, load, limits)
  claim is_improvement(before, after) == helps(swap, load, limits)

  prove after.all(fault => fault.is_among(before)) == brings_no_fault(swap, load, limits)
}

// Of the swaps that improve the pallet and keep its stops, the one that leaves the fewest faults.
// A tie goes to the one that leaves the driver least to lift.
pub fn suggest(load: Load, limits: Limits, runs: Runs = Runs {}) -> Swap? {
  claim if result is some(swap) { helps(swap, load, limits) and swap.keeps_stops(load, runs) }
  claim if result is none and load.layers.size <= most_layers_searched {
    every swap: Swap {
      not (helps(swap, load, limits) and swap.keeps_stops(load, runs))
    }
  }

  before = load.faults(limits)
  if before.is_empty() or load.layers.size > most_layers_searched { return none }

  var best: Swap? = none, least = (0, 0)
  for upper in 0..load.layers.size {
    for lower in 0..upper {
      invariant if best is none {
        every tried: Swap {
          if tried.upper < upper or (tried.upper == upper and tried.lower < lower) {
            not (helps(tried, load, limits) and tried.keeps_stops(load, runs))
          }
        }
      }

      swap = Swap { lower, upper }
      if not swap.keeps_stops(load, runs) { continue }
      after = swap.faults_left(load, limits)
      proof improvement_helps(swap, load, limits, before, after)
      cost = (Int(after.size), layers_to_lift(after))
      if is_improvement(before, after) and (best is none or cost < least) {
        best = swap
        least = cost
      }
    }
  }

  best
}

// Whatever a layer suffers on the route after the swap, it suffered as badly and as soon without
// it. That's so even where no stop is blamed, because the layer arrived in that state.
pub proof fn no_layer_fares_worse(
  swap: Swap,
  load: Load,
  limits: Limits,
  kind: Kind,
  at: Position,
  stop: Size,
) {
  require brings_no_fault(swap, load, limits)

  spec harm = harm_at(swap.applied_to(load).layers, limits, kind, swap.moves(at), stop)
  claim harm <= 0 or any when in 0..=stop { harm_at(load.layers, limits, kind, at, when) >= harm }

  if harm > 0 {
    stage = stage_blamed(swap.applied_to(load), limits, kind, swap.moves(at), stop)

    // The harm would be some stage's fault, so the pallet has that fault already.
    prove swap.excess_after(load, limits, Place { kind, stage, layer: at }) >= harm
    fault_is_harm(load, limits, kind, at, stage)
  }
}
