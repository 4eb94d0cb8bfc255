// How far a pallet is past each limit, by the rules in README.md. The claims hold the code to this,
// so it does its own sums, and mustn't be made to share the code's. None of it is ever run.
import ./faults { Fault, Kind, Load, Stage }
import ./limits { Limits }
import ./stack { Layer }
import ./units { Footprint }
import ./visit { Position }

pub spec fn total_weight(stack: [Layer]) -> Int {
  stack.sum(layer => layer.count * layer.carton.weight)
}

pub spec fn total_height(stack: [Layer]) -> Int { stack.sum(layer => Int(layer.carton.height)) }

// The grams that stand on a layer, less what's held by the fewest of its cartons that could cover
// the next one.
pub spec fn crush_at(stack: [Layer], level: Int) -> Int {
  require 0 <= level < stack.size

  if level == stack.size - 1 { return 0 }
  (layer, next) = (stack[level], stack[level + 1])
  covered = next.count * next.carton.length * next.carton.width
  bearers = min(layer.count, covered.ceil_div(layer.carton.length * layer.carton.width))
  total_weight(stack[level + 1..]) - bearers * layer.carton.bears
}

pub spec fn sticks_out(outline: Footprint, base: Footprint) -> Int {
  max((outline.length - base.length).ceil_div(2), (outline.width - base.width).ceil_div(2))
}

pub spec fn ledge_at(stack: [Layer], level: Int) -> Int {
  require 0 <= level < stack.size

  if level == 0 {
    0
  } else {
    sticks_out(stack[level].footprint(), stack[level - 1].footprint())
  }
}

// Where a fault could be.
pub data Place { kind: Kind, stage: Stage, layer: Position? }

pub spec fn place_of(fault: Fault) -> Place {
  Place { kind: fault.kind, stage: fault.stage, layer: fault.layer }
}

pub spec fn are_distinct(faults: [Fault]) -> Bool {
  every at, fault in faults {
    every earlier in 0..at { place_of(faults[earlier]) != place_of(fault) }
  }
}

pub spec fn is_marked(place: Place, faults: [Fault]) -> Bool {
  any fault in faults { place_of(fault) == place }
}

pub spec fn excess_as_built(load: Load, limits: Limits, kind: Kind, layer: Position?) -> Int {
  layers = load.layers
  match (kind, layer) {
    (:too_tall, none) => limits.deck_height + total_height(layers) - limits.max_height
    (:too_heavy, none) => total_weight(layers) + (limits.deck_kg - limits.max_kg) * 1000
    (_, some(at)) if at >= layers.size => 0
    (:crushed, some(at)) => crush_at(layers, at)
    (:overhang, some(at)) => sticks_out(layers[at].footprint(), load.deck) - limits.max_overhang
    (:ledge, some(at)) => ledge_at(layers, at) - limits.max_ledge
    (:buried, some(at)) => layers[at + 1..].count(above => above.stop > layers[at].stop)
    else => 0
  }
}

// The layers that are still on the pallet after so many stops, from the bottom up.
pub spec fn aboard_after(layers: [Layer], stops: Int) -> [Int] {
  claim every at in result { 0 <= at < layers.size }

  range_list(0, layers.size).filter(at => layers[at].stop > stops)
}

// Those that stood over this stop's goods, upside down.
pub spec fn piled_at(layers: [Layer], stop: Int) -> [Int] {
  claim every at in result { 0 <= at < layers.size }

  aboard_after(layers, stop).filter(at => layers[..at].any(below => below.stop == stop)).reversed()
}

// What the layer that was built at `layer` suffers, when some are stacked in this order.
pub spec fn strain(
  layers: [Layer],
  order: [Int],
  limits: Limits,
  kind: Kind,
  layer: Position?,
) -> Int {
  require every at in order { 0 <= at < layers.size }

  level = order.find_where(at => layer == at) else return 0
  stack = order.map(at => layers[at])
  match kind {
    :crushed => crush_at(stack, level)
    :ledge => ledge_at(stack, level) - limits.max_ledge
    else => 0
  }
}

// There's a fault at this place just when this is above zero.
pub spec fn excess_at(load: Load, limits: Limits, place: Place) -> Int {
  (layers, kind, layer) = (load.layers, place.kind, place.layer)
  match place.stage {
    :built => excess_as_built(load, limits, kind, layer)
    :set_aside(stop) => if kind == :crushed {
      strain(layers, piled_at(layers, stop), limits, kind, layer)
    } else {
      0
    }
    :rebuilt(stop) => {
      // A stop is blamed only for what it makes worse.
      on_arrival = strain(layers, aboard_after(layers, stop - 1), limits, kind, layer)
      on_leaving = strain(layers, aboard_after(layers, stop), limits, kind, layer)
      if on_leaving > on_arrival { on_leaving } else { 0 }
    }
  }
}

// None is missed, none is listed twice, and each is really there and is as bad as it says.
pub spec fn are_the_faults(faults: [Fault], load: Load, limits: Limits) -> Bool {
  are_distinct(faults) and are_real(faults, load, limits) and every place: Place {
    if excess_at(load, limits, place) > 0 { is_marked(place, faults) }
  }
}

pub spec fn are_real(faults: [Fault], load: Load, limits: Limits) -> Bool {
  every fault in faults {
    fault.excess > 0 and fault.excess == excess_at(load, limits, place_of(fault))
  }
}
