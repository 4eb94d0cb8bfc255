import ./fixtures { crisps, deck, pasta, tins }
import ./stack { Carton }

// The positions of the layers that the pallet would be better without.
fn spare(layers: List<Layer>) -> List<Int> {
  load = Load { deck, layers }
  all = List.filled_by(layers.size, at => Int(at))
  all.filter(at => relieved(load, load.faults(Limits {}), at, Limits {}) is not none)
}

expect spare([tins(8, 2), crisps(8, 1)]) == []
expect spare([crisps(8, 2), tins(8, 1)]) == [0, 1]

test "easing a fault is enough, wherever its layer ends up" {
  expect spare([tins(8, 1), crisps(8, 1), tins(8, 1), tins(8, 1)]) == [1, 2, 3]
}

test "a layer stays if it's all that keeps another off a ledge" {
  // The pallet is 150 mm too tall. Nine tins stand well on six, and six on four.
  lower = List.filled(5, tins(4, 1))
  expect spare(lower + [tins(6, 1), tins(9, 1), tins(9, 1)]) == [0, 1, 2, 3, 4, 6, 7]
}

fn berth(layers: List<Layer>, layer: Layer, limits: Limits = Limits {}) -> (Position, Int)? {
  load = Load { deck, layers }
  best_berth(load, load.faults(limits), layer, limits).map(it => (it.level, it.cleared))
}

test "a layer goes as high as it can, with nothing crushed or buried" {
  expect berth([tins(8, 1), tins(8, 1)], tins(8, 1)) == (2, 0)
  expect berth([tins(8, 1), crisps(8, 1)], tins(8, 1)) == (1, 0)
  expect berth([tins(8, 2), tins(8, 1)], tins(8, 3)) == (0, 0)
  expect berth([pasta(8, 2), tins(8, 1)], crisps(8, 2)) is none
}

test "a fault that's there may stay, but not grow" {
  crushed = [crisps(8, 1), tins(8, 1)].list()
  expect berth(crushed, tins(8, 1)) == (0, 0) and berth(crushed, crisps(8, 1)) is none
  expect berth(List.filled(8, tins(4, 1)), tins(4, 1)) is none
}

test "any fault of the layer itself is new, though its neighbour has the same one" {
  expect berth([tins(12, 1)], tins(12, 1)) is none
}

test "a lower place is chosen if it mends a fault" {
  expect berth([tins(4, 1), tins(9, 1)], tins(6, 1)) == (1, 1)

  // Five tins put 50 kg on two cartons of pasta, but a weightless layer would spread that over
  // eight.
  narrow = Carton { ..tins(1, 1).carton, length: 200, width: 200 }
  small = Layer(narrow, 5, 1, deck)
  limits = Limits { max_ledge: 1000 }
  air = Layer(Carton { ..tins(1, 1).carton, weight: 0 }, 8, 1, deck)
  expect berth([pasta(8, 1), small], air, limits: limits) == (1, 1)

  // Once stop 2 is made, the nine would stand on the four, unless the six are between them.
  expect berth([tins(4, 3), tins(6, 2), tins(9, 3)], tins(6, 3)) == (1, 1)
}

test "to be exactly at a limit isn't a fault" {
  over = each(0, 1)
  expect (berth([tins(8, 1)], tins(8, 1), Limits { max_height: 550 - over }) is none) == (over == 1)
  expect (berth([tins(8, 1)], tins(8, 1), Limits { max_kg: 185 - over }) is none) == (over == 1)
  expect (berth([crisps(8, 2)], crisps(8, 1), Limits { max_overhang: 0 }) is not none)
}
