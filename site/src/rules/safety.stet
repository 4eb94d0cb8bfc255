// What the warehouse is promised, in terms of harm to the goods and not of which stop is blamed.
import ./faults { Fault, Kind, Load, Stage }
import ./limits { Limits }
import ./measures { aboard_after, piled_at, strain, total_height, total_weight }
import ./stack { Layer, Stop }
import ./units { Footprint }
import ./visit { Position }

// This holds for just those pallets that have no faults.
pub spec fn is_safely_built(load: Load, limits: Limits) -> Bool {
  layers = load.layers
  limits.deck_height + total_height(layers) <= limits.max_height
    and limits.deck_kg * 1000 + total_weight(layers) <= limits.max_kg * 1000
    and (every level in 0..layers.size { is_safely_placed(load, level, limits) })
    and every stop: Stop { is_safely_unloaded(layers, stop, limits) }
}

pub spec fn is_safely_placed(load: Load, level: Int, limits: Limits) -> Bool {
  require 0 <= level < load.layers.size

  (layer, above) = (load.layers[level], load.layers[level + 1..])
  total_weight(above) <= layer.count * layer.carton.bears
    and stays_within(layer.footprint(), load.deck, limits.max_overhang)
    and (every other in above { other.stop <= layer.stop })
    and if above.first() is some(next) {
      stays_within(next.footprint(), layer.footprint(), limits.max_ledge)
        and bears_on_any_cartons(layer, next, total_weight(above))
    }
}

spec fn stays_within(outline: Footprint, base: Footprint, margin: Int) -> Bool {
  outline.length <= base.length + 2 * margin and outline.width <= base.width + 2 * margin
}

// However few of the cartons are under the next layer, they hold the load if they could cover it.
pub spec fn bears_on_any_cartons(layer: Layer, next: Layer, grams: Int) -> Bool {
  every few in 1..=layer.count {
    if could_carry(few, layer, next) { grams <= few * layer.carton.bears }
  }
}

pub spec fn could_carry(few: Int, layer: Layer, next: Layer) -> Bool {
  few == layer.count
    or few * (layer.carton.length * layer.carton.width)
      >= next.count * next.carton.length * next.carton.width
}

// There's no pile beside the pallet, and what drives on is neither crushed nor on a ledge.
pub spec fn is_safely_unloaded(layers: [Layer], stop: Stop, limits: Limits) -> Bool {
  piled_at(layers, stop).size == 0 and every kind: Kind {
    every at: Position {
      strain(layers, aboard_after(layers, stop), limits, kind, at) <= 0
    }
  }
}

// A layer that's crushed or on a ledge anywhere on the road, or is crushed in a pile, has a fault
// by then that says so, and doesn't understate it.
pub spec fn marks_all_harm(faults: [Fault], load: Load, limits: Limits) -> Bool {
  every stop: Size {
    every kind: Kind {
      every at: Position {
        warns_of(faults, kind, at, stop, harm_at(load.layers, limits, kind, at, stop))
      }
    }
  }
}

// The worst that a layer suffers at this stop or on the way to the next. Stop 0 is the warehouse.
pub spec fn harm_at(layers: [Layer], limits: Limits, kind: Kind, at: Position, stop: Size) -> Int {
  on_the_road = strain(layers, aboard_after(layers, stop), limits, kind, at)
  in_the_pile = strain(layers, piled_at(layers, stop), limits, kind, at)
  if kind == :crushed { max(on_the_road, in_the_pile) } else { on_the_road }
}

pub spec fn warns_of(faults: [Fault], kind: Kind, at: Position, stop: Size, harm: Int) -> Bool {
  harm <= 0 or any fault in faults {
    fault.kind == kind
      and fault.layer == at
      and fault.excess >= harm
      and stops_made(fault.stage) <= stop
  }
}

pub spec fn stops_made(stage: Stage) -> Size {
  if stage.stop() is some(stop) { stop } else { 0 }
}
