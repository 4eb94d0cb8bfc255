// Facts about the measures, which the proofs of the faults rest on. None of it is ever run.
import ./faults { Fault, Kind, Load }
import ./limits { Limits }
import ./measures {
  Place, aboard_after, are_distinct, piled_at, strain, total_weight, crush_at, ledge_at,
}
import ./stack { Layer, Stop }
import ./visit { Position }

// If the driver lifts nothing, the delivery came off the top, and that can't hurt what's under it.
pub proof fn no_lifting_does_no_harm(layers: [Layer], stop: Stop, limits: Limits, place: Place) {
  require piled_at(layers, stop).size == 0

  spec arriving = aboard_after(layers, stop - 1)
  spec leaving = aboard_after(layers, stop)
  claim strain(layers, leaving, limits, place.kind, place.layer)
    <= max(0, strain(layers, arriving, limits, place.kind, place.layer))

  delivery_is_on_top(layers, stop)
  top_can_come_off(layers, leaving, arriving, limits, place)
}

proof fn delivery_is_on_top(layers: [Layer], stop: Stop) {
  require piled_at(layers, stop).size == 0
  claim aboard_after(layers, stop).is_prefix_of(aboard_after(layers, stop - 1))

  lowest = layers.find_where(layer => layer.stop == stop) else layers.size
  (under, over) = (range_list(0, lowest), range_list(lowest, layers.size))
  prove every at in lowest..layers.size { layers[at].stop <= stop } by {
    prove if layers[at].stop > stop {
      layers[..at][lowest].stop == stop and aboard_after(layers, stop).has(at)
    }
  }

  range_list_join(0, lowest, layers.size)
  filter_join(under, over, at => layers[at].stop > stop)
  filter_join(under, over, at => layers[at].stop > stop - 1)
  filter_none(over, at => layers[at].stop > stop)
  filter_same(under, at => layers[at].stop > stop, at => layers[at].stop > stop - 1)
}

proof fn top_can_come_off(
  layers: [Layer],
  lower: [Int],
  whole: [Int],
  limits: Limits,
  place: Place,
) {
  require lower.is_prefix_of(whole) and every at in whole { 0 <= at < layers.size }
  claim strain(layers, lower, limits, place.kind, place.layer)
    <= max(0, strain(layers, whole, limits, place.kind, place.layer))

  if lower.find_where(at => place.layer == at) is some(level) {
    (short, tall) = (lower.map(at => layers[at]), whole.map(at => layers[at]))
    prove whole.find_where(at => place.layer == at) == level
    prove tall[level + 1..] == short[level + 1..] + tall[short.size..]
    prove total_weight(tall[short.size..]) >= 0
    prove total_weight(short[level + 1..]) <= total_weight(tall[level + 1..])
    prove crush_at(short, level) <= max(0, crush_at(tall, level))
    prove ledge_at(short, level) == ledge_at(tall, level)
  }
}
