// Finds everything that's wrong with a pallet, as it's built and at each of its stops.
import ./lemmas {
  no_fault_is_safe, no_harm_goes_unmarked, no_lifting_does_no_harm, safe_has_no_fault,
}
import ./limits { Limits }
import ./measures {
  Place, are_distinct, are_real, are_the_faults, excess_as_built, excess_at, is_marked, strain,
}
import ./safety { is_safely_built, marks_all_harm }
import ./stack { Layer, Stop, height_of, ledge, overload, weight_of }
import ./units { Footprint }
import ./visit { Position, Visit, numbers, pick, positions, stops_of }

pub data Load { deck: Footprint, layers: List<Layer> }

pub fn Load.height(self, limits: Limits) -> Int { limits.deck_height + height_of(@layers) }
pub fn Load.weight(self, limits: Limits) -> Int { limits.deck_kg * 1000 + weight_of(@layers) }

pub type Kind = crushed | overhang | ledge | buried | too_tall | too_heavy

// Which stack a fault is in: the pallet as it's built, the pile beside it at a stop, or the pallet
// once that pile is back on.
pub type Stage = built | set_aside(Stop) | rebuilt(Stop)

pub fn Stage.stop(self) -> Stop? {
  match self {
    :built => none
    :set_aside(stop) | :rebuilt(stop) => stop
  }
}

// Whether the pallet has been through this stage, once it has made these stops.
spec fn Stage.is_within(self, stops: [Stop]) -> Bool {
  if @stop() is some(stop) { stops.has(stop) }
}

// `layer` is none for a fault of the whole pallet. `excess` says how bad the fault is, in grams, in
// millimetres, or for a buried delivery in the number of layers to lift.
pub data Fault { kind: Kind, stage: Stage, layer: Position?, excess: Int }

// Whether these are the same fault in the same place, however bad each is.
pub fn Fault.is_same_as(self, other: Fault) -> Bool {
  other.kind == @kind and other.stage == @stage and other.layer == @layer
}

// Whether one of `known` is this fault, and at least as bad.
pub fn Fault.is_among(self, known: [Fault]) -> Bool {
  known.any(other => @is_same_as(other) and other.excess >= @excess)
}

pub fn Load.faults(self, limits: Limits) -> List<Fault> {
  claim are_the_faults(result, self, limits)
  claim marks_all_harm(result, self, limits)
  claim result.is_empty() == is_safely_built(self, limits)

  stops = stops_of(@layers)
  prove every place: Place {
    if place.stage.stop() is some(stop) and not stops.has(stop) {
      excess_at(self, limits, place) <= 0
    }
  } by {
    no_lifting_does_no_harm(@layers, place.stage.stop() else 1, limits, place)
  }

  var found = @faults_as_built(limits)
  for at, stop in stops {
    invariant are_distinct(found) and are_real(found, self, limits)
    invariant every fault in found { fault.stage.is_within(stops[..at]) }
    invariant every place: Place {
      if place.stage.is_within(stops[..at]) and excess_at(self, limits, place) > 0 {
        is_marked(place, found)
      }
    }

    found.append(@faults_at(stop, limits))
  }

  proof no_harm_goes_unmarked(found, self, limits)
  proof safe_has_no_fault(found, self, limits)
  proof no_fault_is_safe(found, self, limits)
  found
}

fn Load.faults_as_built(self, limits: Limits) -> List<Fault> {
  claim are_distinct(result)
  claim every fault in result {
    fault.stage == :built
      and fault.excess > 0
      and fault.excess == excess_as_built(self, limits, fault.kind, fault.layer)
  }

  claim every place: Place {
    if place.stage == :built and excess_as_built(self, limits, place.kind, place.layer) > 0 {
      is_marked(place, result)
    }
  }

  var found = List<Fault>()
  for at, layer in @layers {
    invariant every fault in found { fault.layer is some(done) and done < at }
    invariant every fault in found {
      fault.stage == :built
        and fault.excess > 0
        and fault.excess == excess_as_built(self, limits, fault.kind, fault.layer)
    }

    invariant every place: Place {
      if place.stage == :built
          and place.layer is some(done)
          and done < at
          and excess_as_built(self, limits, place.kind, place.layer) > 0 {
        is_marked(place, found)
      }
    }

    overhang = layer.footprint().overhang(@deck)
    later_layers = @layers[at + 1..].count(above => above.stop > layer.stop)
    report(edit found, :crushed, :built, at, overload(@layers, at))
    report(edit found, :overhang, :built, at, overhang - limits.max_overhang)
    report(edit found, :ledge, :built, at, ledge(@layers, at) - limits.max_ledge)
    report(edit found, :buried, :built, at, later_layers)
  }

  report(edit found, :too_tall, :built, none, @height(limits) - limits.max_height)
  report(edit found, :too_heavy, :built, none, @weight(limits) - limits.max_kg * 1000)
  found
}

// The harm that's done by restacking at one stop.
fn Load.faults_at(self, stop: Stop, limits: Limits) -> List<Fault> {
  claim are_distinct(result) and are_real(result, self, limits)
  claim every fault in result { fault.stage.stop() == stop }
  claim every place: Place {
    if place.stage.stop() == stop and excess_at(self, limits, place) > 0 {
      is_marked(place, result)
    }
  }

  visit = Visit(@layers, stop)
  if visit.side_pile.is_empty() {
    prove every place: Place {
      if place.stage.stop() == stop { excess_at(self, limits, place) <= 0 }
    } by {
      no_lifting_does_no_harm(@layers, stop, limits, place)
    }

    return []
  }

  // The side pile doesn't travel, so a ledge in it does no harm.
  in_pile = @strains(visit.side_pile, :set_aside(stop), limits).filter(it => it.kind == :crushed)
  on_arrival = @strains(visit.arriving, :rebuilt(stop), limits)
  on_leaving = @strains(visit.leaving, :rebuilt(stop), limits)
  in_pile + on_leaving.filter(fault => not fault.is_among(on_arrival))
}

// What some of the layers do to each other when they're stacked in this order.
fn Load.strains(self, order: [Position], stage: Stage, limits: Limits) -> List<Fault> {
  proved require every level, at in order {
    at < @layers.size and every below in 0..level { order[below] != at }
  }

  claim are_distinct(result)
  claim every fault in result {
    fault.stage == stage
      and fault.excess > 0
      and fault.excess == strain(@layers, numbers(order), limits, fault.kind, fault.layer)
  }

  claim every place: Place {
    if place.stage == stage
        and strain(@layers, numbers(order), limits, place.kind, place.layer) > 0 {
      is_marked(place, result)
    }
  }

  stacked = pick(@layers, order)
  var found = List<Fault>()
  prove stacked == numbers(order).map(at => @layers[at])
  for level, at in order {
    invariant every fault in found {
      any below in 0..level { fault.layer == order[below] }
    }

    invariant every fault in found {
      fault.stage == stage
        and fault.excess > 0
        and fault.excess == strain(@layers, numbers(order), limits, fault.kind, fault.layer)
    }

    invariant every place: Place {
      if place.stage == stage
          and (any below in 0..level { place.layer == order[below] })
          and strain(@layers, numbers(order), limits, place.kind, place.layer) > 0 {
        is_marked(place, found)
      }
    }

    report(edit found, :crushed, stage, at, overload(stacked, level))
    report(edit found, :ledge, stage, at, ledge(stacked, level) - limits.max_ledge)
  }

  found
}

// To be exactly at a limit isn't a fault.
fn report(edit found: List<Fault>, kind: Kind, stage: Stage, layer: Position?, excess: Int) {
  if excess > 0 { found.push(Fault { kind, stage, layer, excess }) }
}
