// Judges the two halves of a move: taking a layer off one pallet, and putting it on another.
import ./faults { Fault, Load }
import ./limits { Limits }
import ./measures { Place, are_distinct, are_the_faults, excess_at, is_marked, place_of }
import ./stack { Layer, ledge, overload, weight_of }
import ./swap { is_improvement }
import ./units { Footprint }
import ./visit { Position }

pub fn without_layer(load: Load, at: Position) -> Load {
  require at < load.layers.size
  claim result.deck == load.deck and result.layers == load.layers[..at] + load.layers[at + 1..]

  var shorter = load
  shorter.layers.remove(at)
  shorter
}

pub fn with_layer(load: Load, layer: Layer, level: Position) -> Load {
  require level <= load.layers.size
  claim result.deck == load.deck
    and result.layers == load.layers[..level] + [layer] + load.layers[level..]

  var taller = load
  taller.layers.insert(level, layer)
  taller
}

pub fn laid_on(deck: Footprint, layer: Layer) -> Layer {
  claim result.carton == layer.carton and result.count == layer.count and result.stop == layer.stop

  Layer(layer.carton, layer.count, layer.stop, deck)
}

// Each half compares a pallet that has the layer with one that has a `gap` for it. So that their
// faults can be compared, this names each layer by where it is when the gap is filled.
fn around_gap(faults: [Fault], gap: Position) -> List<Fault> {
  faults.map(fault => Fault { ..fault, layer: fault.layer.map(at => past_gap(at, gap)) })
}

fn past_gap(at: Position, gap: Position) -> Position {
  if at < gap { at } else { at + 1 }
}

// The excess at a place that's named in that way. The missing layer has no fault.
spec fn excess_around(shorter: Load, gap: Position, limits: Limits, place: Place) -> Int {
  at = place.layer else return excess_at(shorter, limits, place)
  if at < gap { return excess_at(shorter, limits, place) }
  if at == gap { 0 } else { excess_at(shorter, limits, Place { ..place, layer: at - 1 }) }
}

// These compare the pallets themselves, so they don't depend on which faults were found.
pub spec fn is_better_without(load: Load, at: Position, limits: Limits) -> Bool {
  if at >= load.layers.size { return false }
  shorter = without_layer(load, at)
  (every place: Place {
    excess_around(shorter, at, limits, place) <= max(0, excess_at(load, limits, place))
  })
    and any place: Place {
      excess_at(load, limits, place) > max(0, excess_around(shorter, at, limits, place))
    }
}

pub spec fn is_no_worse_with(load: Load, layer: Layer, level: Position, limits: Limits) -> Bool {
  level <= load.layers.size and every place: Place {
    excess_at(with_layer(load, layer, level), limits, place)
      <= max(0, excess_around(load, level, limits, place))
  }
}

// The faults that are left if this layer comes off. It's none unless that clears or eases one of
// the pallet's `faults`, and makes none new or worse.
pub fn relieved(load: Load, faults: [Fault], at: Position, limits: Limits) -> List<Fault>? {
  proved require are_the_faults(faults, load, limits)
  require at < load.layers.size
  claim (result is not none) == is_better_without(load, at, limits)

  left = around_gap(without_layer(load, at).faults(limits), at)
  if is_improvement(faults, left) { left } else { none }
}

// Where a layer goes on a pallet, and how many of that pallet's faults it clears.
pub data Berth { level: Position, cleared: Int }

// Of the levels where this layer would make none of the pallet's `faults` worse and bring no new
// one, the highest of those that clear the most.
pub fn best_berth(load: Load, faults: [Fault], layer: Layer, limits: Limits) -> Berth? {
  proved require are_the_faults(faults, load, limits)
  claim if result is some(berth) { is_no_worse_with(load, layer, berth.level, limits) }
  claim if result is none {
    every level: Position { not is_no_worse_with(load, layer, level, limits) }
  }

  if layer.footprint().overhang(load.deck) > limits.max_overhang { return none }
  var best: Berth? = none
  for level in reverse lowest_level(load, layer)..=highest_level(load, layer) {
    if best is some(berth) and faults.count(it => could_clear(it, level)) <= berth.cleared {
      continue
    }

    if not suits_neighbours(load, layer, level, limits) { continue }
    (before, after) = (around_gap(faults, level), with_layer(load, layer, level).faults(limits))
    if not after.all(fault => fault.is_among(before)) { continue }
    cleared = faults.size - after.size
    if cleared > (best?.cleared else -1) { best = Berth { level, cleared } }
  }

  best
}

// One more layer can spread a load or fill out a ledge, but can mend nothing else.
pub fn most_cleared(faults: [Fault]) -> Int {
  faults.count(fault => fault.kind is :crushed | :ledge)
}

// As the pallet is built, it has to touch the layer that it helps.
fn could_clear(fault: Fault, level: Position) -> Bool {
  match (fault.kind, fault.stage) {
    (:crushed, :built) => fault.layer.map(at => at + 1) == level
    (:ledge, :built) => fault.layer == level
    (_, stage) => stage is :rebuilt(_)
  }
}

// A lorry has tens of thousands of moves, and they're searched at every keystroke. The rest of this
// file rules most of them out by a glance at the pallet as it would be built.

// This doesn't depend on how the layer is laid out.
pub fn has_room(load: Load, layer: Layer, limits: Limits) -> Bool {
  load.height(limits) + layer.carton.height <= limits.max_height
    and (layer.weight() == 0 or load.weight(limits) + layer.weight() <= limits.max_kg * 1000)
}

// Any lower, and the layer would be buried.
fn lowest_level(load: Load, layer: Layer) -> Position {
  if load.layers.find_last_where(it => it.stop > layer.stop) is some(at) { at + 1 } else { 0 }
}

// Any higher, and it would bury a layer or crush one.
fn highest_level(load: Load, layer: Layer) -> Position {
  var above = weight_of(load.layers)
  for at, beneath in load.layers {
    if beneath.stop < layer.stop { return at }
    next = load.layers.get(at + 1) else break
    above -= beneath.weight()
    if layer.weight() > 0 and above + layer.weight() > beneath.capacity(next) { return at + 1 }
  }

  load.layers.size
}

// Whether it and the two layers that it touches would be no more crushed, or out on a ledge.
fn suits_neighbours(load: Load, layer: Layer, level: Position, limits: Limits) -> Bool {
  require level <= load.layers.size

  layers = load.layers
  if level > 0 {
    beneath = layers[level - 1]
    if layer.footprint().overhang(beneath.footprint()) > limits.max_ledge { return false }
    crush = weight_of(layers[level..]) + layer.weight() - beneath.capacity(layer)
    if crush > 0 and crush > overload(layers, level - 1) { return false }
  }

  next = layers.get(level) else return true
  next.footprint().overhang(layer.footprint()) <= max(limits.max_ledge, ledge(layers, level))
    and weight_of(layers[level..]) <= layer.capacity(next)
}
