// Judges the two halves of a move: taking a layer off one pallet, and putting it on another.
import ./faults { Fault, Kind, Load }
import ./improvement { is_improvement, most_layers_searched }
import ./lemmas { fault_is_harm, stage_blamed }
import ./limits { Limits }
import ./measures {
  Place, are_distinct, are_the_faults, crush_at, excess_at, is_marked, place_of, total_weight,
}
import ./move_lemmas {
  grows_within_limits, keeps_route_order, spares_above, spares_beneath, spares_lower_layers,
  stays_on_deck,
}
import ./runs { Runs, carries_to }
import ./safety { harm_at }
import ./stack { Layer, ledge, overload, weight_of }
import ./units { Footprint }
import ./visit { Position }

pub fn without_layer(load: Load, at: Position) -> Load {
  require at < load.layers.size
  claim result.deck == load.deck and result.layers == load.layers[..at] + load.layers[at + 1..]

  var shorter = load
  shorter.layers.remove(at)
  shorter
}

pub fn with_layer(load: Load, layer: Layer, level: Position) -> Load {
  require level <= load.layers.size
  claim result.deck == load.deck
    and result.layers == load.layers[..level] + [layer] + load.layers[level..]

  var taller = load
  taller.layers.insert(level, layer)
  taller
}

pub fn laid_on(deck: Footprint, layer: Layer) -> Layer {
  claim result.carton == layer.carton and result.count == layer.count and result.stop == layer.stop

  Layer(layer.carton, layer.count, layer.stop, deck)
}

pub fn on_its_own(layer: Layer, deck: Footprint) -> Load {
  Load { deck, layers: [laid_on(deck, layer)] }
}

// Each half compares a pallet that has the layer with one that has a `gap` for it. So that their
// faults can be compared, this names each layer by where it is when the gap is filled.
fn around_gap(faults: [Fault], gap: Position) -> List<Fault> {
  faults.map(fault => Fault { ..fault, layer: fault.layer.map(at => past_gap(at, gap)) })
}

fn past_gap(at: Position, gap: Position) -> Position {
  if at < gap { at } else { at + 1 }
}

// The excess at a place that's named in that way. The missing layer has no fault.
pub spec fn excess_around(shorter: Load, gap: Position, limits: Limits, place: Place) -> Int {
  at = place.layer else return excess_at(shorter, limits, place)
  if at < gap { return excess_at(shorter, limits, place) }
  if at == gap { 0 } else { excess_at(shorter, limits, Place { ..place, layer: at - 1 }) }
}

spec fn are_around(faults: [Fault], shorter: Load, gap: Position, limits: Limits) -> Bool {
  are_distinct(faults)
    and (every fault in faults {
      fault.excess > 0 and fault.excess == excess_around(shorter, gap, limits, place_of(fault))
    })
    and every place: Place {
      if excess_around(shorter, gap, limits, place) > 0 { is_marked(place, faults) }
    }
}

proof fn gap_keeps_faults(faults: [Fault], shorter: Load, gap: Position, limits: Limits) {
  require are_the_faults(faults, shorter, limits) and gap <= shorter.layers.size
  claim if around_gap(faults, gap) returns named { are_around(named, shorter, gap, limits) }
}

// Comparing two lists of faults is the same as comparing the pallets at every place.
proof fn lists_compare(
  longer: Load,
  shorter: Load,
  gap: Position,
  limits: Limits,
  with_it: [Fault],
  without: [Fault],
) {
  require are_the_faults(with_it, longer, limits) and are_around(without, shorter, gap, limits)
  claim without.all(fault => fault.is_among(with_it)) == every place: Place {
    excess_around(shorter, gap, limits, place) <= max(0, excess_at(longer, limits, place))
  }

  claim with_it.all(fault => fault.is_among(without)) == every place: Place {
    excess_at(longer, limits, place) <= max(0, excess_around(shorter, gap, limits, place))
  }
}

// These compare the pallets themselves, so they don't depend on which faults were found.
pub spec fn is_better_without(load: Load, at: Position, limits: Limits) -> Bool {
  if at >= load.layers.size { return false }
  shorter = without_layer(load, at)
  (every place: Place {
    excess_around(shorter, at, limits, place) <= max(0, excess_at(load, limits, place))
  })
    and any place: Place {
      excess_at(load, limits, place) > max(0, excess_around(shorter, at, limits, place))
    }
}

pub spec fn is_no_worse_with(load: Load, layer: Layer, level: Position, limits: Limits) -> Bool {
  level <= load.layers.size < most_layers_searched and every place: Place {
    excess_at(with_layer(load, layer, level), limits, place)
      <= max(0, excess_around(load, level, limits, place))
  }
}

// Whatever a layer suffers on the route once another has come off, it suffered as badly and as soon
// before. That's so even where no stop is blamed, because the layer arrived in that state.
pub proof fn none_left_fares_worse(
  load: Load,
  gone: Position,
  limits: Limits,
  kind: Kind,
  at: Position,
  stop: Size,
) {
  require is_better_without(load, gone, limits) and at + 1 < load.layers.size

  spec harm = harm_at(without_layer(load, gone).layers, limits, kind, at, stop)
  claim harm <= 0 or any when in 0..=stop {
    harm_at(load.layers, limits, kind, past_gap(at, gone), when) >= harm
  }

  if harm > 0 {
    shorter = without_layer(load, gone)
    stage = stage_blamed(shorter, limits, kind, at, stop)
    fault_is_harm(load, limits, kind, past_gap(at, gone), stage)
  }
}

// It's the same for the pallet that's given a layer, and that layer itself suffers nothing.
pub proof fn none_joined_fares_worse(
  load: Load,
  layer: Layer,
  level: Position,
  limits: Limits,
  kind: Kind,
  at: Position,
  stop: Size,
) {
  require is_no_worse_with(load, layer, level, limits)

  spec harm = harm_at(with_layer(load, layer, level).layers, limits, kind, at, stop)
  spec was_at = if at > level { Position(at - 1) } else { at }
  claim harm <= 0
    or (at != level
      and any when in 0..=stop { harm_at(load.layers, limits, kind, was_at, when) >= harm })

  if harm > 0 {
    stage = stage_blamed(with_layer(load, layer, level), limits, kind, at, stop)
    fault_is_harm(load, limits, kind, was_at, stage)
  }
}

// A layer that takes its stop from the one beneath it still gets that stop once another has come
// off.
pub proof fn none_left_changes_stop(load: Load, runs: Runs, gone: Position, at: Position) {
  require gone < load.layers.size and runs.can_spare(load.layers, gone)
  require at + 1 < load.layers.size and runs.carried.has(past_gap(at, gone))

  spec was_at = past_gap(at, gone)
  spec stop = load.layers[was_at].stop
  claim if carries_to(load.layers, was_at, stop) {
    carries_to(without_layer(load, gone).layers, at, stop)
  }
}

// The search needn't look at the other pallet's runs. A layer for another stop would bury the one
// beneath it, or be buried by the one above.
pub proof fn none_joined_changes_stop(
  load: Load,
  layer: Layer,
  level: Position,
  limits: Limits,
  at: Position,
) {
  require is_no_worse_with(load, layer, level, limits) and at < load.layers.size

  spec stop = load.layers[at].stop
  claim if carries_to(load.layers, at, stop) {
    carries_to(with_layer(load, layer, level).layers, past_gap(at, level), stop)
  }

  keeps_route_order(load, layer, level, limits, at)
  if at > 0 { keeps_route_order(load, layer, level, limits, at - 1) }
}

// The faults that are left if this layer comes off. It's none unless that clears or eases one of
// the pallet's `faults`, and makes none new or worse.
pub fn relieved(load: Load, faults: [Fault], at: Position, limits: Limits) -> List<Fault>? {
  proved require are_the_faults(faults, load, limits)
  require at < load.layers.size
  claim (result is not none) == is_better_without(load, at, limits)

  shorter = without_layer(load, at)
  found = shorter.faults(limits)
  left = around_gap(found, at)
  proof gap_keeps_faults(found, shorter, at, limits)
  proof lists_compare(load, shorter, at, limits, faults, left)
  if is_improvement(faults, left) { left } else { none }
}

// Where a layer goes on a pallet, and how many of that pallet's faults it clears.
pub data Berth { level: Position, cleared: Int }

pub spec fn is_berth(
  load: Load,
  layer: Layer,
  level: Position,
  limits: Limits,
  is_carried: Bool,
) -> Bool {
  is_no_worse_with(load, layer, level, limits)
    and (not is_carried or carries_to(load.layers, level, layer.stop))
}

// Of the levels where this layer would make none of the pallet's `faults` worse and bring no new
// one, the highest of those that clear the most. If its stop `is_carried`, it has to get that
// there.
pub fn best_berth(
  load: Load,
  faults: [Fault],
  layer: Layer,
  limits: Limits,
  is_carried: Bool = false,
) -> Berth? {
  proved require are_the_faults(faults, load, limits) and load.layers.size < most_layers_searched
  claim if result is some(berth) { is_berth(load, layer, berth.level, limits, is_carried) }
  claim if result is none {
    every level: Position { not is_berth(load, layer, level, limits, is_carried) }
  }

  if not fits_deck(load, layer, limits) { return none }
  var best: Berth? = none
  (lowest, highest) = (lowest_level(load, layer), highest_level(load, layer))
  prove every level: Position {
    level <= highest or not is_no_worse_with(load, layer, level, limits)
  } by {
    keeps_route_order(load, layer, level, limits, highest)
    if highest > 0 { spares_lower_layers(load, layer, level, limits, highest - 1) }
  }

  for level in reverse lowest..=highest {
    invariant if best is none {
      every tried: Position {
        if tried > level { not is_berth(load, layer, tried, limits, is_carried) }
      }
    }

    if best is some(berth) and faults.count(it => could_clear(it, level)) <= berth.cleared {
      continue
    }

    if is_carried and not carries_to(load.layers, level, layer.stop) { continue }
    if not suits_neighbours(load, layer, level, limits) { continue }
    longer = with_layer(load, layer, level)
    (before, after) = (around_gap(faults, level), longer.faults(limits))
    proof gap_keeps_faults(faults, load, level, limits)
    proof lists_compare(longer, load, level, limits, after, before)
    if not after.all(fault => fault.is_among(before)) { continue }
    cleared = faults.size - after.size
    if best.map(berth => cleared > berth.cleared) else true { best = Berth { level, cleared } }
  }

  best
}

// One more layer can spread a load or fill out a ledge, but can mend nothing else.
pub fn most_cleared(faults: [Fault]) -> Int {
  faults.count(fault => fault.kind is :crushed | :ledge)
}

// As the pallet is built, it has to touch the layer that it helps.
fn could_clear(fault: Fault, level: Position) -> Bool {
  match (fault.kind, fault.stage) {
    (:crushed, :built) => fault.layer.map(at => at + 1) == level
    (:ledge, :built) => fault.layer == level
    (_, stage) => stage is :rebuilt(_)
  }
}

// A lorry has tens of thousands of moves, and they're searched at every keystroke. The rest of this
// file rules most of them out by a glance at the pallet as it would be built.

// This doesn't depend on how the layer is laid out.
pub fn has_room(load: Load, layer: Layer, limits: Limits) -> Bool {
  claim every level: Position {
    result or not is_no_worse_with(load, laid_on(load.deck, layer), level, limits)
  } by {
    grows_within_limits(load, laid_on(load.deck, layer), level, limits)
  }

  load.height(limits) + layer.carton.height <= limits.max_height
    and (layer.weight() == 0 or load.weight(limits) + layer.weight() <= limits.max_kg * 1000)
}

fn fits_deck(load: Load, layer: Layer, limits: Limits) -> Bool {
  claim every level: Position { result or not is_no_worse_with(load, layer, level, limits) } by {
    stays_on_deck(load, layer, level, limits)
  }

  layer.footprint().overhang(load.deck) <= limits.max_overhang
}

// Any lower, and the layer would be buried.
fn lowest_level(load: Load, layer: Layer) -> Position {
  claim every limits: Limits {
    every level: Position {
      level >= result or not is_no_worse_with(load, layer, level, limits)
    }
  } by {
    if result > 0 { keeps_route_order(load, layer, level, limits, result - 1) }
  }

  if load.layers.find_last_where(it => it.stop > layer.stop) is some(at) { at + 1 } else { 0 }
}

// Any higher, and it would bury a layer or crush one.
fn highest_level(load: Load, layer: Layer) -> Position {
  claim result <= load.layers.size
  claim result == load.layers.size
    or load.layers[result].stop < layer.stop
    or (result > 0
      and layer.weight() > 0
      and crush_at(load.layers, result - 1) + layer.weight() > 0)

  var above = weight_of(load.layers)
  for at, beneath in load.layers {
    invariant above == total_weight(load.layers[at..])

    if beneath.stop < layer.stop { return at }
    next = load.layers.get(at + 1) else break
    above -= beneath.weight()
    if layer.weight() > 0 and above + layer.weight() > beneath.capacity(next) { return at + 1 }
  }

  load.layers.size
}

// Whether it and the two layers that it touches would be no more crushed, or out on a ledge.
fn suits_neighbours(load: Load, layer: Layer, level: Position, limits: Limits) -> Bool {
  require level <= load.layers.size
  claim result or not is_no_worse_with(load, layer, level, limits) by {
    spares_beneath(load, layer, level, limits)
    spares_above(load, layer, level, limits)
  }

  layers = load.layers
  if level > 0 {
    beneath = layers[level - 1]
    if layer.footprint().overhang(beneath.footprint()) > limits.max_ledge { return false }
    crush = weight_of(layers[level..]) + layer.weight() - beneath.capacity(layer)
    if crush > 0 and crush > overload(layers, level - 1) { return false }
  }

  next = layers.get(level) else return true
  next.footprint().overhang(layer.footprint()) <= max(limits.max_ledge, ledge(layers, level))
    and weight_of(layers[level..]) <= layer.capacity(next)
}
