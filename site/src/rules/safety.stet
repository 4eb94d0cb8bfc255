// What the warehouse is promised, in terms of harm to the goods and not of which stop is blamed.
import ./faults { Fault, Kind, Load }
import ./lemmas { no_lifting_does_no_harm }
import ./limits { Limits }
import ./measures {
  Place, aboard_after, are_the_faults, excess_at, piled_at, strain, total_height, total_weight,
  crush_at,
}
import ./stack { Layer, Stop }
import ./units { Footprint }
import ./visit { Position }

// This holds for just those pallets that have no faults.
pub spec fn is_safely_built(load: Load, limits: Limits) -> Bool {
  layers = load.layers
  limits.deck_height + total_height(layers) <= limits.max_height
    and limits.deck_kg * 1000 + total_weight(layers) <= limits.max_kg * 1000
    and (every level in 0..layers.size { is_safely_placed(load, level, limits) })
    and every stop: Stop { is_safely_unloaded(layers, stop, limits) }
}

spec fn is_safely_placed(load: Load, level: Int, limits: Limits) -> Bool {
  require 0 <= level < load.layers.size

  (layer, above) = (load.layers[level], load.layers[level + 1..])
  total_weight(above) <= layer.count * layer.carton.bears
    and stays_within(layer.footprint(), load.deck, limits.max_overhang)
    and (every other in above { other.stop <= layer.stop })
    and if above.first() is some(next) {
      stays_within(next.footprint(), layer.footprint(), limits.max_ledge)
        and bears_on_any_cartons(layer, next, total_weight(above))
    }
}

spec fn stays_within(outline: Footprint, base: Footprint, margin: Int) -> Bool {
  outline.length <= base.length + 2 * margin and outline.width <= base.width + 2 * margin
}

// However few of the cartons are under the next layer, they hold the load if they could cover it.
spec fn bears_on_any_cartons(layer: Layer, next: Layer, grams: Int) -> Bool {
  every few in 1..=layer.count {
    if could_carry(few, layer, next) { grams <= few * layer.carton.bears }
  }
}

spec fn could_carry(few: Int, layer: Layer, next: Layer) -> Bool {
  few == layer.count
    or few * (layer.carton.length * layer.carton.width)
      >= next.count * next.carton.length * next.carton.width
}

// There's no pile beside the pallet, and what drives on is neither crushed nor on a ledge.
spec fn is_safely_unloaded(layers: [Layer], stop: Stop, limits: Limits) -> Bool {
  piled_at(layers, stop).size == 0 and every kind: Kind {
    every at: Position {
      strain(layers, aboard_after(layers, stop), limits, kind, at) <= 0
    }
  }
}

// A layer that's crushed or on a ledge anywhere on the road, or is crushed in a pile, has a fault
// by then that says so, and doesn't understate it.
pub spec fn marks_all_harm(faults: [Fault], load: Load, limits: Limits) -> Bool {
  every stops: Size {
    every kind: Kind {
      every at: Position {
        warns_of(faults, kind, at, stops, harm_at(load.layers, limits, kind, at, stops))
      }
    }
  }
}

// The worst that a layer suffers at this stop or on the way to the next. Stop 0 is the warehouse.
pub spec fn harm_at(layers: [Layer], limits: Limits, kind: Kind, at: Position, stop: Size) -> Int {
  on_the_road = strain(layers, aboard_after(layers, stop), limits, kind, at)
  in_the_pile = strain(layers, piled_at(layers, stop), limits, kind, at)
  if kind == :crushed { max(on_the_road, in_the_pile) } else { on_the_road }
}

pub spec fn warns_of(faults: [Fault], kind: Kind, at: Position, stop: Size, harm: Int) -> Bool {
  harm <= 0 or any fault in faults {
    fault.kind == kind
      and fault.layer == at
      and fault.excess >= harm
      and (fault.stage.stop() is none or fault.stage.stop() is some(when) and when <= stop)
  }
}

pub proof fn no_harm_goes_unmarked(faults: [Fault], load: Load, limits: Limits) {
  require are_the_faults(faults, load, limits)
  claim marks_all_harm(faults, load, limits)

  prove every stop: Size {
    every kind: Kind {
      every at: Position {
        warns_of(faults, kind, at, stop, harm_at(load.layers, limits, kind, at, stop))
      }
    }
  } by {
    road_harm_is_marked(faults, load, limits, kind, at, stop)
    if stop == 0 {
      prove piled_at(load.layers, 0).size == 0
    } else {
      prove warns_of(faults, kind, at, stop, excess_at(load, limits, Place {
        kind,
        stage: :set_aside(stop),
        layer: at,
      }))
    }
  }
}

// Either this stop made it worse, and is blamed, or it was at least as bad on the way here.
proof fn road_harm_is_marked(
  faults: [Fault],
  load: Load,
  limits: Limits,
  kind: Kind,
  at: Position,
  stop: Size,
) {
  require are_the_faults(faults, load, limits)
  claim warns_of(
    faults,
    kind,
    at,
    stop,
    strain(load.layers, aboard_after(load.layers, stop), limits, kind, at),
  )

  layers = load.layers
  if stop == 0 {
    filter_all(range_list(0, layers.size), it => layers[it].stop > 0)
    prove aboard_after(layers, 0) == range_list(0, layers.size)
    prove aboard_after(layers, 0).map(it => layers[it]) == layers
    prove warns_of(faults, kind, at, 0, excess_at(load, limits, Place {
      kind,
      stage: :built,
      layer: at,
    }))
  } else {
    road_harm_is_marked(faults, load, limits, kind, at, stop - 1)
    prove warns_of(faults, kind, at, stop, excess_at(load, limits, Place {
      kind,
      stage: :rebuilt(stop),
      layer: at,
    }))
  }
}

pub proof fn no_fault_is_safe(faults: [Fault], load: Load, limits: Limits) {
  require are_the_faults(faults, load, limits)
  claim if faults.is_empty() { is_safely_built(load, limits) }

  if faults.is_empty() {
    layers = load.layers
    prove excess_at(load, limits, Place { kind: :too_tall, stage: :built, layer: none }) <= 0
    prove excess_at(load, limits, Place { kind: :too_heavy, stage: :built, layer: none }) <= 0
    prove every level in 0..layers.size { is_safely_placed(load, level, limits) } by {
      placed_by_measures(load, level, limits)
    }

    prove every stop: Stop { piled_at(layers, stop).size == 0 } by { nothing_to_lift(layers, stop) }
    prove every stop: Stop {
      every kind: Kind {
        every at: Position {
          strain(layers, aboard_after(layers, stop), limits, kind, at) <= 0
        }
      }
    } by {
      road_harm_is_marked(faults, load, limits, kind, at, stop)
    }
  }
}

proof fn placed_by_measures(load: Load, level: Position, limits: Limits) {
  require level < load.layers.size
  claim is_safely_placed(load, level, limits)
    == (excess_at(load, limits, Place { kind: :crushed, stage: :built, layer: level }) <= 0
      and excess_at(load, limits, Place { kind: :overhang, stage: :built, layer: level }) <= 0
      and excess_at(load, limits, Place { kind: :buried, stage: :built, layer: level }) <= 0
      and excess_at(load, limits, Place { kind: :ledge, stage: :built, layer: level + 1 }) <= 0)

  if level + 1 < load.layers.size { fewest_cartons_decide(load.layers, level) }
}

proof fn fewest_cartons_decide(stack: [Layer], level: Position) {
  require level + 1 < stack.size
  claim bears_on_any_cartons(stack[level], stack[level + 1], total_weight(stack[level + 1..]))
    == (crush_at(stack, level) <= 0)

  (layer, next) = (stack[level], stack[level + 1])
  (covered, area) =
    (next.count * next.carton.length * next.carton.width, layer.carton.length * layer.carton.width)
  fewest = min(layer.count, covered.ceil_div(area))
  prove could_carry(fewest, layer, next) and 1 <= fewest
  prove every few in 1..=layer.count {
    if could_carry(few, layer, next) { few >= fewest }
  }
}

proof fn nothing_to_lift(layers: [Layer], stop: Stop) {
  require every level, layer in layers {
    every other in layers[level + 1..] { other.stop <= layer.stop }
  }

  claim piled_at(layers, stop).size == 0

  filter_none(aboard_after(layers, stop), at => layers[..at].any(below => below.stop == stop))
}

pub proof fn safe_has_no_fault(faults: [Fault], load: Load, limits: Limits) {
  require are_the_faults(faults, load, limits)
  claim if is_safely_built(load, limits) { faults.is_empty() }

  if is_safely_built(load, limits) and faults.first() is some(fault) {
    if fault.stage.stop() is some(stop) { prove is_safely_unloaded(load.layers, stop, limits) }
    if fault.layer is some(at) and at < load.layers.size {
      placed_by_measures(load, at, limits)
      if at > 0 { placed_by_measures(load, at - 1, limits) }
    }
  }
}
