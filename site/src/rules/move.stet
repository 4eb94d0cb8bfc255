// Judges the two halves of a move: taking a layer off one pallet, and putting it on another.
import ./faults { Fault, Load }
import ./limits { Limits }
import ./measures { Place, are_distinct, are_the_faults, excess_at, is_marked, place_of }
import ./stack { Layer }
import ./swap { is_improvement }
import ./units { Footprint }
import ./visit { Position }

pub fn without_layer(load: Load, at: Position) -> Load {
  require at < load.layers.size
  claim result.deck == load.deck and result.layers == load.layers[..at] + load.layers[at + 1..]

  var shorter = load
  shorter.layers.remove(at)
  shorter
}

pub fn with_layer(load: Load, layer: Layer, level: Position) -> Load {
  require level <= load.layers.size
  claim result.deck == load.deck
    and result.layers == load.layers[..level] + [layer] + load.layers[level..]

  var taller = load
  taller.layers.insert(level, layer)
  taller
}

pub fn laid_on(deck: Footprint, layer: Layer) -> Layer {
  claim result.carton == layer.carton and result.count == layer.count and result.stop == layer.stop

  Layer(layer.carton, layer.count, layer.stop, deck)
}

// Each half compares a pallet that has the layer with one that has a `gap` for it. So that their
// faults can be compared, this names each layer by where it is when the gap is filled.
fn around_gap(faults: [Fault], gap: Position) -> List<Fault> {
  faults.map(fault => Fault { ..fault, layer: fault.layer.map(at => past_gap(at, gap)) })
}

fn past_gap(at: Position, gap: Position) -> Position {
  if at < gap { at } else { at + 1 }
}

// The excess at a place that's named in that way. The missing layer has no fault.
spec fn excess_around(shorter: Load, gap: Position, limits: Limits, place: Place) -> Int {
  at = place.layer else return excess_at(shorter, limits, place)
  if at < gap { return excess_at(shorter, limits, place) }
  if at == gap { 0 } else { excess_at(shorter, limits, Place { ..place, layer: at - 1 }) }
}

// These compare the pallets themselves, so they don't depend on which faults were found.
pub spec fn is_better_without(load: Load, at: Position, limits: Limits) -> Bool {
  if at >= load.layers.size { return false }
  shorter = without_layer(load, at)
  (every place: Place {
    excess_around(shorter, at, limits, place) <= max(0, excess_at(load, limits, place))
  })
    and any place: Place {
      excess_at(load, limits, place) > max(0, excess_around(shorter, at, limits, place))
    }
}

pub spec fn is_no_worse_with(load: Load, layer: Layer, level: Position, limits: Limits) -> Bool {
  level <= load.layers.size and every place: Place {
    excess_at(with_layer(load, layer, level), limits, place)
      <= max(0, excess_around(load, level, limits, place))
  }
}

// The faults that are left if this layer comes off. It's none unless that clears or eases one of
// the pallet's `faults`, and makes none new or worse.
pub fn relieved(load: Load, faults: [Fault], at: Position, limits: Limits) -> List<Fault>? {
  proved require are_the_faults(faults, load, limits)
  require at < load.layers.size
  claim (result is not none) == is_better_without(load, at, limits)

  left = around_gap(without_layer(load, at).faults(limits), at)
  if is_improvement(faults, left) { left } else { none }
}

// Where a layer goes on a pallet, and how many of that pallet's faults it clears.
pub data Berth { level: Position, cleared: Int }

// Of the levels where this layer would make none of the pallet's `faults` worse and bring no new
// one, the highest of those that clear the most.
pub fn best_berth(load: Load, faults: [Fault], layer: Layer, limits: Limits) -> Berth? {
  proved require are_the_faults(faults, load, limits)
  claim if result is some(berth) { is_no_worse_with(load, layer, berth.level, limits) }
  claim if result is none {
    every level: Position { not is_no_worse_with(load, layer, level, limits) }
  }

  var best: Berth? = none
  for level in reverse 0..=load.layers.size {
    (before, after) = (around_gap(faults, level), with_layer(load, layer, level).faults(limits))
    if not after.all(fault => fault.is_among(before)) { continue }
    cleared = faults.size - after.size
    if best is none or best is some(other) and cleared > other.cleared {
      best = Berth { level, cleared }
    }
  }

  best
}
