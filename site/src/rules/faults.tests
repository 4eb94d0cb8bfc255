import ./fixtures { crisps, deck, pasta, tins }

fn faults_of(
  layers: List<Layer>,
  limits: Limits = Limits {},
) -> List<(Kind, Stage, Position?, Int)> {
  Load { deck, layers }.faults(limits).map(it => (it.kind, it.stage, it.layer, it.excess))
}

expect faults_of([]).is_empty()
expect faults_of([tins(8, 3), pasta(8, 2), crisps(8, 1)]).is_empty()
expect faults_of([crisps(8, 1), pasta(8, 1)]) == [(:crushed, :built, 0, 8_000)]
expect faults_of([tins(4, 1), tins(10, 1)]) == [(:ledge, :built, 1, 50)]

test "each limit may be reached, but not passed" {
  layers: List<Layer> = [tins(12, 1), tins(12, 1)]
  expect faults_of(layers, Limits { max_height: 550, max_kg: 265, max_overhang: 100 }).is_empty()
  expect faults_of(layers, Limits { max_height: 549, max_kg: 264, max_overhang: 99 }) == [
    (:overhang, :built, 0, 1),
    (:overhang, :built, 1, 1),
    (:too_tall, :built, none, 1),
    (:too_heavy, :built, none, 1000),
  ]
}

test "a delivery is buried by every later one above it, and not by its own stop's" {
  expect faults_of([tins(8, 1), tins(8, 1), tins(8, 3), tins(8, 2)])
    == [(:buried, :built, 0, 2), (:buried, :built, 1, 2)]
}

test "the top layer is crushed at the bottom of the side pile" {
  expect faults_of([tins(8, 1), pasta(8, 2), crisps(8, 2)])
    == [(:buried, :built, 0, 2), (:crushed, :set_aside(1), 2, 8_000)]
}

test "a small layer crushes what's under it once the layer that spread its weight has gone" {
  expect faults_of([crisps(8, 2), crisps(8, 1), tins(1, 2)]).has((:crushed, :rebuilt(1), 0, 6_000))
}

test "two small ledges become a large one when the layer between them has gone" {
  expect faults_of([tins(4, 2), tins(6, 1), tins(10, 2)])
    == [(:buried, :built, 1, 1), (:ledge, :rebuilt(1), 2, 50)]
}

test "restacking isn't blamed for a layer that arrived crushed" {
  expect faults_of([crisps(8, 2), tins(8, 1), tins(8, 2)])
    == [(:crushed, :built, 0, 128_000), (:buried, :built, 1, 1)]
}
