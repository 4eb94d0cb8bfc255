// What has to be so wherever a layer does no harm. These show that the search's quick looks never
// rule out a safe move. None of it is ever run.
import ./faults { Kind, Load }
import ./improvement { most_layers_searched }
import ./limits { Limits }
import ./measures { Place, crush_at, excess_at, ledge_at, total_height, total_weight }
import ./move { excess_around, is_no_worse_with, with_layer }
import ./stack { Layer }
import ./visit { Position }

// One kind of fault as the pallet is built, on the layer that's then at `at`, is no worse.
spec fn is_no_worse_at(
  load: Load,
  layer: Layer,
  level: Position,
  limits: Limits,
  kind: Kind,
  at: Position?,
) -> Bool {
  require level <= load.layers.size < most_layers_searched

  place = Place { kind, stage: :built, layer: at }
  excess_at(with_layer(load, layer, level), limits, place)
    <= max(0, excess_around(load, level, limits, place))
}

pub proof fn grows_within_limits(load: Load, layer: Layer, level: Position, limits: Limits) {
  claim if is_no_worse_with(load, layer, level, limits) {
    (height, weight) = (total_height(load.layers), total_weight(load.layers))
    limits.deck_height + height + layer.carton.height <= limits.max_height
      and (layer.weight() == 0
        or limits.deck_kg * 1000 + weight + layer.weight() <= limits.max_kg * 1000)
  }

  if is_no_worse_with(load, layer, level, limits) {
    prove is_no_worse_at(load, layer, level, limits, :too_tall, none)
    prove is_no_worse_at(load, layer, level, limits, :too_heavy, none)
  }
}

pub proof fn stays_on_deck(load: Load, layer: Layer, level: Position, limits: Limits) {
  claim if is_no_worse_with(load, layer, level, limits) {
    layer.footprint().overhang(load.deck) <= limits.max_overhang
  }

  if is_no_worse_with(load, layer, level, limits) {
    prove is_no_worse_at(load, layer, level, limits, :overhang, level)
  }
}

pub proof fn keeps_route_order(
  load: Load,
  layer: Layer,
  level: Position,
  limits: Limits,
  at: Position,
) {
  claim if is_no_worse_with(load, layer, level, limits) and load.layers.get(at) is some(other) {
    if at < level { other.stop >= layer.stop } else { other.stop <= layer.stop }
  }

  if is_no_worse_with(load, layer, level, limits) and at < load.layers.size {
    (layers, longer) = (load.layers, with_layer(load, layer, level).layers)
    if at < level {
      prove is_no_worse_at(load, layer, level, limits, :buried, at)
      prove longer[at + 1..] == layers[at + 1..level] + [layer] + layers[level..]
    } else {
      prove is_no_worse_at(load, layer, level, limits, :buried, level)
    }
  }
}

pub proof fn spares_lower_layers(
  load: Load,
  layer: Layer,
  level: Position,
  limits: Limits,
  at: Position,
) {
  claim if is_no_worse_with(load, layer, level, limits) and at + 1 < level {
    layer.weight() == 0 or crush_at(load.layers, at) + layer.weight() <= 0
  }

  if is_no_worse_with(load, layer, level, limits) and at + 1 < level {
    (layers, longer) = (load.layers, with_layer(load, layer, level).layers)
    prove is_no_worse_at(load, layer, level, limits, :crushed, at)
    prove longer[at + 1..] == layers[at + 1..level] + [layer] + layers[level..]
    prove crush_at(longer, at) == crush_at(layers, at) + layer.weight()
  }
}

pub proof fn spares_beneath(load: Load, layer: Layer, level: Position, limits: Limits) {
  claim if is_no_worse_with(load, layer, level, limits) and level > 0 {
    beneath = load.layers[level - 1]
    layer.footprint().overhang(beneath.footprint()) <= limits.max_ledge
      and total_weight(load.layers[level..]) + layer.weight() - beneath.capacity(layer)
        <= max(0, crush_at(load.layers, level - 1))
  }

  if is_no_worse_with(load, layer, level, limits) and level > 0 {
    prove is_no_worse_at(load, layer, level, limits, :ledge, level)
    prove is_no_worse_at(load, layer, level, limits, :crushed, level - 1)
    prove with_layer(load, layer, level).layers[level..] == [layer] + load.layers[level..]
    crush_is_over_capacity(with_layer(load, layer, level).layers, level - 1)
  }
}

pub proof fn spares_above(load: Load, layer: Layer, level: Position, limits: Limits) {
  claim if is_no_worse_with(load, layer, level, limits) and load.layers.get(level) is some(next) {
    next.footprint().overhang(layer.footprint())
        <= max(limits.max_ledge, ledge_at(load.layers, level))
      and total_weight(load.layers[level..]) <= layer.capacity(next)
  }

  if is_no_worse_with(load, layer, level, limits) and level < load.layers.size {
    prove is_no_worse_at(load, layer, level, limits, :ledge, level + 1)
    prove is_no_worse_at(load, layer, level, limits, :crushed, level)
    prove with_layer(load, layer, level).layers[level + 1..] == load.layers[level..]
    crush_is_over_capacity(with_layer(load, layer, level).layers, level)
  }
}

proof fn crush_is_over_capacity(stack: [Layer], level: Position) {
  require level + 1 < stack.size
  claim crush_at(stack, level)
    == total_weight(stack[level + 1..]) - stack[level].capacity(stack[level + 1])
}
