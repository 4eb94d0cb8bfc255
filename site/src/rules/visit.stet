// What happens to a pallet at one stop. The driver lifts off whatever is in the way, top layer
// first, and piles it beside the pallet, so that pile is upside down. Once the delivery is out, the
// pile goes back on, which puts it in its old order.
import ./measures { aboard_after, piled_at }
import ./stack { Layer, Stop }

// A layer is known all along the route by its position in the pallet as it was built.
pub type Position = Size

// Each list is from the bottom up.
pub data Visit {
  arriving: List<Position>,
  side_pile: List<Position>,
  delivered: List<Position>,
  leaving: List<Position>,
}

// Each of these is one of the layers, and stands over just those that it was built over.
pub spec fn is_in_built_order(stack: [Position], layers: [Layer]) -> Bool {
  every level, at in stack {
    at < layers.size and every below in 0..level { stack[below] < at }
  }
}

pub spec fn is_upside_down(stack: [Position], layers: [Layer]) -> Bool {
  every level, at in stack {
    at < layers.size and every below in 0..level { stack[below] > at }
  }
}

pub spec fn numbers(stack: [Position]) -> [Int] { stack.map(at => Int(at)) }

pub fn Visit.new(layers: [Layer], stop: Stop) -> Visit {
  claim every at in 0..layers.size { result.arriving.has(at) == (layers[at].stop >= stop) }
  claim every at in 0..layers.size { result.delivered.has(at) == (layers[at].stop == stop) }
  claim every at in 0..layers.size { result.leaving.has(at) == (layers[at].stop > stop) }

  // The driver lifts all that's on top of this delivery, and nothing else.
  claim every at in 0..layers.size {
    result.side_pile.has(at)
      == (layers[at].stop > stop and any below in 0..at { layers[below].stop == stop })
  }

  // The pallet keeps the order that it was built in, and the pile beside it is upside down.
  claim is_in_built_order(result.arriving, layers) and is_in_built_order(result.leaving, layers)
  claim is_in_built_order(result.delivered, layers)
  claim is_upside_down(result.side_pile, layers)

  claim numbers(result.arriving) == aboard_after(layers, stop - 1)
  claim numbers(result.leaving) == aboard_after(layers, stop)
  claim numbers(result.side_pile) == piled_at(layers, stop)

  lowest = layers.find_where(layer => layer.stop == stop) else layers.size
  all = positions(layers)
  leaving = all.filter(at => layers[at].stop > stop)
  prove numbers(all) == range_list(0, layers.size)
  prove numbers(leaving) == aboard_after(layers, stop)
  prove numbers(leaving.filter(at => at > lowest)) == numbers(leaving).filter(at => at > lowest)
  proof filter_same(
    aboard_after(layers, stop),
    at => at > lowest,
    at => layers[..at].any(below => below.stop == stop),
  )
  Visit {
    arriving: all.filter(at => layers[at].stop >= stop),
    side_pile: leaving.filter(at => at > lowest).reversed(),
    delivered: all.filter(at => layers[at].stop == stop),
    leaving,
  }
}

// Layers that come off one after another, from the top down, and are all delivered or all piled.
pub data Stretch { layers: List<Position>, is_delivered: Bool }

pub fn Visit.stretches(self) -> List<Stretch> {
  // Each layer is on top when its turn comes, and they stop at the last one that's delivered.
  spec last = @arriving.find_where(at => @delivered.has(at)) else @arriving.size
  claim result.flat_map(stretch => stretch.layers) == @arriving[last..].reversed()
  claim every stretch in result {
    stretch.layers.size > 0
      and every at in stretch.layers { @delivered.has(at) == stretch.is_delivered }
  }

  claim every next in 1..result.size { result[next - 1].is_delivered != result[next].is_delivered }

  lowest = @arriving.find_where(at => @delivered.has(at)) else return []
  var stretches = List<Stretch>()
  from_top = @arriving[lowest..].reversed()
  for done, at in from_top {
    invariant stretches.flat_map(stretch => stretch.layers) == from_top[..done]

    is_delivered = @delivered.has(at)
    if stretches.last()?.is_delivered == is_delivered {
      stretches[stretches.size - 1].layers.push(at)
    } else {
      stretches.push(Stretch { layers: [at], is_delivered })
    }
  }

  stretches
}

pub fn positions(layers: [Layer]) -> List<Position> {
  claim result.size == layers.size and every at in 0..layers.size { result[at] == at }

  List.filled_by(layers.size, at => Position(at))
}

pub fn pick(layers: [Layer], chosen: [Position]) -> List<Layer> { chosen.map(at => layers[at]) }

// The stops that these layers go to, in the route's order.
pub fn stops_of(layers: [Layer]) -> List<Stop> {
  claim every layer in layers { result.has(layer.stop) }
  claim every stop in result {
    any layer in layers { layer.stop == stop }
  }

  claim every at, stop in result {
    every earlier in 0..at { result[earlier] < stop }
  }

  var stops = List<Stop>()
  for layer in layers {
    invariant every at, stop in stops {
      every earlier in 0..at { stops[earlier] != stop }
    }

    if not stops.has(layer.stop) { stops.push(layer.stop) }
  }

  stops.sorted()
}
