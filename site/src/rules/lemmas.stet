// Facts about the measures, which the proofs of faults and swaps rest on. None of it is ever run.
import ./faults { Fault, Kind, Load, Stage }
import ./limits { Limits }
import ./measures {
  Place, aboard_after, are_the_faults, crush_at, excess_at, piled_at, strain, total_weight,
}
import ./safety {
  bears_on_any_cartons, could_carry, harm_at, is_safely_built, is_safely_placed, is_safely_unloaded,
  marks_all_harm, stops_made, warns_of,
}
import ./stack { Layer, Stop }
import ./visit { Position }

// If the driver lifts nothing, the delivery came off the top, and that can't hurt what's under it.
pub proof fn no_lifting_does_no_harm(layers: [Layer], stop: Stop, limits: Limits, place: Place) {
  require piled_at(layers, stop).size == 0

  spec arriving = aboard_after(layers, stop - 1)
  spec leaving = aboard_after(layers, stop)
  claim strain(layers, leaving, limits, place.kind, place.layer)
    <= max(0, strain(layers, arriving, limits, place.kind, place.layer))

  delivery_is_on_top(layers, stop)
  top_can_come_off(layers, leaving, arriving, limits, place)
}

proof fn delivery_is_on_top(layers: [Layer], stop: Stop) {
  require piled_at(layers, stop).size == 0
  claim aboard_after(layers, stop).is_prefix_of(aboard_after(layers, stop - 1))

  lowest = layers.find_where(layer => layer.stop == stop) else layers.size
  (under, over) = (range_list(0, lowest), range_list(lowest, layers.size))
  prove every at in lowest..layers.size { layers[at].stop <= stop } by {
    prove if layers[at].stop > stop {
      layers[..at][lowest].stop == stop and aboard_after(layers, stop).has(at)
    }
  }

  range_list_join(0, lowest, layers.size)
  filter_join(under, over, at => layers[at].stop > stop)
  filter_join(under, over, at => layers[at].stop > stop - 1)
  filter_none(over, at => layers[at].stop > stop)
  filter_same(under, at => layers[at].stop > stop, at => layers[at].stop > stop - 1)
}

proof fn top_can_come_off(
  layers: [Layer],
  lower: [Int],
  whole: [Int],
  limits: Limits,
  place: Place,
) {
  require lower.is_prefix_of(whole) and every at in whole { 0 <= at < layers.size }
  claim strain(layers, lower, limits, place.kind, place.layer)
    <= max(0, strain(layers, whole, limits, place.kind, place.layer))

  if lower.find_where(at => place.layer == at) is some(level) {
    (short, tall) = (lower.map(at => layers[at]), whole.map(at => layers[at]))
    prove tall[level + 1..] == short[level + 1..] + tall[short.size..]

    // The layer has the same neighbours, and no more weight on it.
    prove total_weight(short[level + 1..]) <= total_weight(tall[level + 1..])
  }
}

pub proof fn no_harm_goes_unmarked(faults: [Fault], load: Load, limits: Limits) {
  require are_the_faults(faults, load, limits)
  claim marks_all_harm(faults, load, limits)

  prove every stop: Size {
    every kind: Kind {
      every at: Position {
        warns_of(faults, kind, at, stop, harm_at(load.layers, limits, kind, at, stop))
      }
    }
  } by {
    blamed = Place { kind, stage: stage_blamed(load, limits, kind, at, stop), layer: at }
    prove warns_of(faults, kind, at, stop, excess_at(load, limits, blamed))
  }
}

pub proof fn no_fault_is_safe(faults: [Fault], load: Load, limits: Limits) {
  require are_the_faults(faults, load, limits)
  claim if faults.is_empty() { is_safely_built(load, limits) }

  if faults.is_empty() {
    layers = load.layers
    prove excess_at(load, limits, Place { kind: :too_tall, stage: :built, layer: none }) <= 0
    prove excess_at(load, limits, Place { kind: :too_heavy, stage: :built, layer: none }) <= 0
    prove every level in 0..layers.size { is_safely_placed(load, level, limits) } by {
      placed_by_measures(load, level, limits)
    }

    prove every stop: Stop { piled_at(layers, stop).size == 0 } by { nothing_to_lift(layers, stop) }
    prove every stop: Stop {
      every kind: Kind {
        every at: Position {
          strain(layers, aboard_after(layers, stop), limits, kind, at) <= 0
        }
      }
    } by {
      no_harm_goes_unmarked(faults, load, limits)
    }
  }
}

proof fn placed_by_measures(load: Load, level: Position, limits: Limits) {
  require level < load.layers.size
  claim is_safely_placed(load, level, limits)
    == (excess_at(load, limits, Place { kind: :crushed, stage: :built, layer: level }) <= 0
      and excess_at(load, limits, Place { kind: :overhang, stage: :built, layer: level }) <= 0
      and excess_at(load, limits, Place { kind: :buried, stage: :built, layer: level }) <= 0
      and excess_at(load, limits, Place { kind: :ledge, stage: :built, layer: level + 1 }) <= 0)

  if level + 1 < load.layers.size { fewest_cartons_decide(load.layers, level) }
}

proof fn fewest_cartons_decide(stack: [Layer], level: Position) {
  require level + 1 < stack.size
  claim bears_on_any_cartons(stack[level], stack[level + 1], total_weight(stack[level + 1..]))
    == (crush_at(stack, level) <= 0)

  (layer, next) = (stack[level], stack[level + 1])
  (covered, area) =
    (next.count * next.carton.length * next.carton.width, layer.carton.length * layer.carton.width)
  fewest = min(layer.count, covered.ceil_div(area))
  prove could_carry(fewest, layer, next) and 1 <= fewest
}

proof fn nothing_to_lift(layers: [Layer], stop: Stop) {
  require every level, layer in layers {
    every other in layers[level + 1..] { other.stop <= layer.stop }
  }

  claim piled_at(layers, stop).size == 0
}

pub proof fn safe_has_no_fault(faults: [Fault], load: Load, limits: Limits) {
  require are_the_faults(faults, load, limits)
  claim if is_safely_built(load, limits) { faults.is_empty() }

  if is_safely_built(load, limits) and faults.first() is some(fault) {
    if fault.stage.stop() is some(stop) { prove is_safely_unloaded(load.layers, stop, limits) }
    if fault.layer is some(at) and at < load.layers.size {
      placed_by_measures(load, at, limits)
      if at > 0 { placed_by_measures(load, at - 1, limits) }
    }
  }
}

// The stage whose fault accounts for a layer's harm at this stop. Either this stop made it worse,
// or it was at least as bad on the way here.
pub spec fn stage_blamed(
  load: Load,
  limits: Limits,
  kind: Kind,
  at: Position,
  stop: Size,
) -> Stage {
  claim stops_made(result) <= stop
  claim harm_at(load.layers, limits, kind, at, stop)
      <= max(0, excess_at(load, limits, Place { kind, stage: result, layer: at })) by {
    starts_as_built(load.layers)
  }

  if stop == 0 { return :built }
  harm = harm_at(load.layers, limits, kind, at, stop)
  in_the_pile = Place { kind, stage: :set_aside(stop), layer: at }
  restacked = Place { kind, stage: :rebuilt(stop), layer: at }
  if excess_at(load, limits, in_the_pile) >= harm { return in_the_pile.stage }
  if excess_at(load, limits, restacked) >= harm { return restacked.stage }
  stage_blamed(load, limits, kind, at, stop - 1)
}

pub proof fn fault_is_harm(load: Load, limits: Limits, kind: Kind, at: Position, stage: Stage) {
  require kind is :crushed | :ledge
  claim excess_at(load, limits, Place { kind, stage, layer: at })
    <= max(0, harm_at(load.layers, limits, kind, at, stops_made(stage)))

  starts_as_built(load.layers)
}

proof fn starts_as_built(layers: [Layer]) {
  claim aboard_after(layers, 0) == range_list(0, layers.size) and piled_at(layers, 0).size == 0
  claim aboard_after(layers, 0).map(at => layers[at]) == layers
}
