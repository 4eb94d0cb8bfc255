// Finds everything that's wrong with a pallet, as it's built and at each of its stops.
import ./limits { Limits }
import ./stack { Layer, Stop, height_of, ledge, overload, weight_of }
import ./units { Footprint }
import ./visit { Position, Visit, pick, positions, stops_of }

pub data Load { deck: Footprint, layers: List<Layer> }

pub fn Load.height(self, limits: Limits) -> Int { limits.deck_height + height_of(@layers) }
pub fn Load.weight(self, limits: Limits) -> Int { limits.deck_kg * 1000 + weight_of(@layers) }

pub type Kind = crushed | overhang | ledge | buried | too_tall | too_heavy

// Which stack a fault is in: the pallet as it's built, the pile beside it at a stop, or the pallet
// once that pile is back on.
pub type Stage = built | set_aside(Stop) | rebuilt(Stop)

pub fn Stage.stop(self) -> Stop? {
  match self {
    :built => none
    :set_aside(stop) | :rebuilt(stop) => stop
  }
}

// `layer` is none for a fault of the whole pallet. `excess` says how bad the fault is, in grams, in
// millimetres, or for a buried delivery in the number of layers to lift.
pub data Fault { kind: Kind, stage: Stage, layer: Position?, excess: Int }

// Whether these are the same fault in the same place, however bad each is.
pub fn Fault.is_same_as(self, other: Fault) -> Bool {
  other.kind == @kind and other.stage == @stage and other.layer == @layer
}

// Whether one of `known` is this fault, and at least as bad.
pub fn Fault.is_among(self, known: [Fault]) -> Bool {
  known.any(other => @is_same_as(other) and other.excess >= @excess)
}

// What the warehouse is promised about a pallet that has no faults.
pub spec fn is_safely_built(load: Load, limits: Limits) -> Bool {
  layers = load.layers
  limits.deck_height + height_of(layers) <= limits.max_height
    and limits.deck_kg * 1000 + weight_of(layers) <= limits.max_kg * 1000
    and every level in 0..layers.size { is_safely_placed(load, level, limits) }
}

spec fn is_safely_placed(load: Load, level: Int, limits: Limits) -> Bool {
  require 0 <= level < load.layers.size

  (layer, above) = (load.layers[level], load.layers[level + 1..])
  weight_of(above) <= layer.count * layer.carton.bears
    and layer.footprint().length <= load.deck.length + 2 * limits.max_overhang
    and layer.footprint().width <= load.deck.width + 2 * limits.max_overhang
    and every other in above { other.stop <= layer.stop }
}

pub fn Load.faults(self, limits: Limits) -> List<Fault> {
  claim if result.is_empty() { is_safely_built(self, limits) }

  @faults_as_built(limits) + stops_of(@layers).flat_map(stop => @faults_at(stop, limits))
}

fn Load.faults_as_built(self, limits: Limits) -> List<Fault> {
  claim if result.is_empty() { is_safely_built(self, limits) }

  var found = List<Fault>()
  for at, layer in @layers {
    invariant if found.is_empty() {
      every level in 0..at { is_safely_placed(self, level, limits) }
    }

    overhang = layer.footprint().overhang(@deck)
    later_layers = @layers[at + 1..].count(above => above.stop > layer.stop)
    report(edit found, :crushed, :built, at, overload(@layers, at))
    report(edit found, :overhang, :built, at, overhang - limits.max_overhang)
    report(edit found, :ledge, :built, at, ledge(@layers, at) - limits.max_ledge)
    report(edit found, :buried, :built, at, later_layers)
  }

  report(edit found, :too_tall, :built, none, @height(limits) - limits.max_height)
  report(edit found, :too_heavy, :built, none, @weight(limits) - limits.max_kg * 1000)
  found
}

// The harm that's done by restacking at one stop.
fn Load.faults_at(self, stop: Stop, limits: Limits) -> List<Fault> {
  visit = Visit(@layers, stop)
  if visit.side_pile.is_empty() { return [] }

  // The side pile doesn't travel, so a ledge in it does no harm.
  in_pile = @strains(visit.side_pile, :set_aside(stop), limits).filter(it => it.kind == :crushed)
  on_arrival = @strains(visit.arriving, :rebuilt(stop), limits)
  on_leaving = @strains(visit.leaving, :rebuilt(stop), limits)
  in_pile + on_leaving.filter(fault => not fault.is_among(on_arrival))
}

// What some of the layers do to each other when they're stacked in this order.
pub fn Load.strains(self, order: [Position], stage: Stage, limits: Limits) -> List<Fault> {
  stacked = pick(@layers, order)
  var found = List<Fault>()
  for level, at in order {
    report(edit found, :crushed, stage, at, overload(stacked, level))
    report(edit found, :ledge, stage, at, ledge(stacked, level) - limits.max_ledge)
  }

  found
}

// To be exactly at a limit isn't a fault.
fn report(edit found: List<Fault>, kind: Kind, stage: Stage, layer: Position?, excess: Int) {
  if excess > 0 { found.push(Fault { kind, stage, layer, excess }) }
}
