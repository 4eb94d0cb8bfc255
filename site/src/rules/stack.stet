// What a pallet is built from, and the weight that its layers put on each other. A stack is a list
// of layers from the bottom up.
import ./layout { Layout, all_fit, arrange }
import ./measures { crush_at, ledge_at, total_height, total_weight }
import ./units { Count, Footprint, Grams, Length }

// `bears` is the stacking limit: the most that may stand on one carton.
pub data Carton {
  name: Text,
  length: Length,
  width: Length,
  height: Length,
  weight: Grams,
  bears: Grams,
}

pub fn Carton.area(self) -> Int { @length * @width }

// Stops are numbered from 1, in the order that the driver reaches them.
pub type Stop = Size where it >= 1

pub type Layer {
  pub readonly carton: Carton,
  pub readonly count: Count,
  pub readonly stop: Stop,
  pub readonly layout: Layout,
}
  claim @layout.is_of(@count, @carton.length, @carton.width)

// Overhang is measured from a layer's outline, so one that was too small would hide it.
pub proof fn outline_has_room(layer: Layer) {
  spec spots = layer.layout.spots()
  claim spots.size == layer.count and all_fit(spots, layer.footprint())
  claim every spot in spots { spot.measures(layer.carton.length, layer.carton.width) }
}

pub fn Layer.new(carton: Carton, count: Count, stop: Stop, deck: Footprint) -> Layer {
  claim result.carton == carton and result.count == count and result.stop == stop

  Layer { carton, count, stop, layout: arrange(count, carton.length, carton.width, deck) }
}

pub fn Layer.weight(self) -> Int { @count * @carton.weight }
pub fn Layer.area(self) -> Int { @count * @carton.area() }
pub fn Layer.footprint(self) -> Footprint { @layout.footprint() }

// A small layer doesn't spread its weight over a large one. So the load is taken to fall on the
// fewest cartons that could be under the layer above.
pub fn Layer.bearers(self, above: Layer) -> Int {
  claim 1 <= result <= @count
  claim result == @count or result * @carton.area() >= above.area()
  claim (result - 1) * @carton.area() < above.area()

  min(@count, above.area().ceil_div(@carton.area()))
}

pub fn Layer.capacity(self, above: Layer) -> Int {
  claim 0 <= result <= @count * @carton.bears

  @bearers(above) * @carton.bears
}

pub fn weight_of(stack: [Layer]) -> Int {
  claim result == total_weight(stack)

  stack.sum(layer => layer.weight())
}

pub fn height_of(stack: [Layer]) -> Int {
  claim result == total_height(stack)

  stack.sum(layer => Int(layer.carton.height))
}

// How many grams too many stand on the layer at `level`. It's crushed if that's above zero.
pub fn overload(stack: [Layer], level: Size) -> Int {
  require level < stack.size
  claim result == crush_at(stack, level)
  claim result >= weight_of(stack[level + 1..]) - stack[level].count * stack[level].carton.bears

  above = stack.get(level + 1) else return 0
  weight_of(stack[level + 1..]) - stack[level].capacity(above)
}

// How far the layer at `level` sticks out past the one that it stands on.
pub fn ledge(stack: [Layer], level: Size) -> Int {
  require level < stack.size
  claim result == ledge_at(stack, level)

  if level == 0 { return 0 }
  stack[level].footprint().overhang(stack[level - 1].footprint())
}
