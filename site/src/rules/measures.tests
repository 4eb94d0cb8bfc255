// The faults are proved to match the measures. This checks both against a driver who moves one
// layer at a time, with cartons of mixed sizes.
import ./early_stops { EarlyStop, last_early_stop }
import ./fixtures { deck }
import ./stack { Carton, Stop }

type Side = Int where 2 <= it <= 5
type Kilos = Int where 0 <= it <= 20
type Cartons = Int where 1 <= it <= 10

data Goods {
  length: Side,
  width: Side,
  weight: Kilos,
  bears: Kilos,
  count: Cartons,
  stop: EarlyStop,
}

fn Goods.layer(self) -> Layer {
  (length, width, weight, bears) = (@length * 101, @width * 100, @weight * 1000, @bears * 3000)
  Layer(Carton { name: "goods", length, width, height: 200, weight, bears }, @count, @stop, deck)
}

fn crushes(layers: [Layer], stack: [Position], stage: Stage) -> List<Fault> {
  var found = List<Fault>(), grams = 0, covered = 0
  for at in stack.reversed() {
    (count, carton) = (layers[at].count, layers[at].carton)
    var under = 1
    while under < count and under * carton.length * carton.width < covered { under += 1 }
    found.push(Fault { kind: :crushed, stage, layer: at, excess: grams - under * carton.bears })
    grams += count * carton.weight
    covered = count * carton.length * carton.width
  }

  found.filter(fault => fault.excess > 0)
}

fn ledges(layers: [Layer], stack: [Position], stage: Stage) -> List<Fault> {
  var found = List<Fault>()
  for level in 1..stack.size {
    (top, base) = (layers[stack[level]].footprint(), layers[stack[level - 1]].footprint())
    var out = 0
    while top.length > base.length + 2 * out or top.width > base.width + 2 * out { out += 1 }
    found.push(Fault { kind: :ledge, stage, layer: stack[level], excess: out - 150 })
  }

  found.filter(fault => fault.excess > 0)
}

fn harm(layers: [Layer], stack: [Position], stage: Stage) -> List<Fault> {
  crushes(layers, stack, stage) + ledges(layers, stack, stage)
}

test "the crushes and ledges are those that a driver would see" (goods: [Goods; 5]) {
  layers = goods.map(it => it.layer())
  var pallet: List<Position> = [0, 1, 2, 3, 4]
  var seen = harm(layers, pallet, :built)
  for stop in 1..=last_early_stop {
    on_arrival = harm(layers, pallet, :rebuilt(stop))
    var pile = List<Position>()
    while pallet.any(at => goods[at].stop == stop) {
      top = pallet.pop() else break
      if goods[top].stop != stop { pile.push(top) }
    }

    seen.append(crushes(layers, pile, :set_aside(stop)))
    while pile.pop() is some(top) { pallet.push(top) }
    for now in harm(layers, pallet, :rebuilt(stop)) {
      before = on_arrival.first_where(it => it.kind == now.kind and it.layer == now.layer)
      if now.excess > (before?.excess else 0) { seen.push(now) }
    }
  }

  found = Load { deck, layers }.faults(Limits {}).filter(it => it.kind is :crushed | :ledge)
  expect found.size == seen.size and Set.of(found) == Set.of(seen)
}
