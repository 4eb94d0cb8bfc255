import ./early_stops { EarlyStop }
import ./fixtures { crisps, deck, pasta, tins }
import ./stack { Layer }

fn suggestion(layers: List<Layer>) -> (Position, Position)? {
  suggest(Load { deck, layers }, Limits {}).map(swap => (swap.lower, swap.upper))
}

expect suggestion([]) is none
expect suggestion([tins(8, 2), crisps(8, 1)]) is none
expect suggestion([crisps(8, 1), tins(8, 1)]) == (0, 1)

test "the swap that mends most is chosen" {
  expect suggestion([tins(8, 1), tins(8, 2), tins(8, 3)]) == (0, 2)
}

test "a crush isn't traded for a burial, or a burial for a crush or a ledge" {
  expect suggestion([crisps(8, 2), tins(8, 1)]) is none
  expect suggestion([tins(8, 1), crisps(8, 2)]) is none
  expect suggestion([tins(10, 1), tins(4, 2)]) is none
}

test "a swap isn't offered if it would crush something in the side pile" {
  // Crisps over pasta would ride well, but at stop 1 the two are piled upside down.
  expect suggestion([tins(10, 1), crisps(8, 2), pasta(8, 2)]) is none
}

test "a fault isn't passed from one layer to another" {
  expect suggestion([
    crisps(8, 1), crisps(8, 1), crisps(8, 1), crisps(8, 1), crisps(8, 1), crisps(8, 1),
  ]) is none
}

test "swaps are tried on 24 layers, and no more" {
  limits = Limits { max_height: 10_000 }
  size = each(24, 25)
  layers = List.filled_by(size, at => tins(1, if at == size - 2 { 1 } else { 2 }))
  expect (suggest(Load { deck, layers }, limits) is none) == (size == 25)
}

test "sturdy layers end up in the route's order if every swap is accepted" (stops: [EarlyStop; 7]) {
  var load = Load { deck, layers: stops.map(stop => tins(8, stop)) }
  while suggest(load, Limits {}) is some(swap) { load = swap.applied_to(load) }
  expect load.layers.map(it => Int(it.stop)) == stops.map(it => Int(it)).sorted().reversed()
}
