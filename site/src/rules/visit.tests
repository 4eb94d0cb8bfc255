import ./early_stops { EarlyStop, last_early_stop }
import ./fixtures { tins }

test "the side pile is upside down, and leaves out what's under the delivery" {
  layers = [tins(8, 3), tins(8, 2), tins(8, 4), tins(8, 1), tins(8, 2), tins(8, 3)]
  expect Visit(layers, 2)
    == Visit { arriving: [0, 1, 2, 4, 5], side_pile: [5, 2], delivered: [1, 4], leaving: [0, 2, 5] }
}

test "it matches a driver who moves one layer at a time" (stops: List<EarlyStop>) {
  layers = stops.map(stop => tins(1, stop))
  var pallet = positions(layers)
  for stop in 1..=last_early_stop {
    visit = Visit(layers, stop)
    expect visit.arriving == pallet

    var pile = List<Position>()
    while pallet.any(at => stops[at] == stop) {
      top = pallet.pop() else break
      if stops[top] != stop { pile.push(top) }
    }

    expect visit.side_pile == pile
    while pile.pop() is some(top) { pallet.push(top) }
    expect visit.leaving == pallet
  }

  expect pallet.is_empty()
}
