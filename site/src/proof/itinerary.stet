// The calls that a sheet's pallets make, and what the driver has to do at each.
import ../rules/faults { Fault }
import ../rules/stack { Stop, weight_of }
import ../rules/units { kg }
import ../rules/visit { Position, Visit, pick, stops_of }
import ./pallet { Pallet }

// One stop of one route. Pallets that have no route share an empty one, and go by stop numbers.
pub data Call { route: List<Text>, stop: Stop }

pub fn Call.name(self) -> Text { @route.get(@stop - 1) else "Stop {@stop}" }

pub fn Call.is_made_by(self, pallet: Pallet) -> Bool {
  pallet.section.is_pallet() and route_of(pallet) == @route
}

fn route_of(pallet: Pallet) -> List<Text> { pallet.section.route.map(stop => stop.text) }

pub fn calls_of(pallets: [Pallet]) -> List<Call> {
  var calls = List<Call>()
  for route in Set.of(pallets.filter(pallet => pallet.section.is_pallet()).map(route_of)) {
    layers =
      pallets.filter(pallet => route_of(pallet) == route).flat_map(pallet => pallet.load.layers)
    stops = if route.is_empty() {
      stops_of(layers)
    } else {
      List.filled_by(route.size, at => Stop(at + 1))
    }

    for stop in stops { calls.push(Call { route, stop }) }
  }

  calls
}

pub data Instruction { verb: Text, detail: Text }

// There are none if the pallet has nothing for this stop.
pub fn instructions(pallet: Pallet, visit: Visit) -> List<Instruction> {
  var steps = List<Instruction>(), place = "into a pile beside the pallet"
  for stretch in visit.stretches() {
    taken = goods(pallet, stretch.layers)
    if stretch.is_delivered {
      steps.push(Instruction { verb: "Deliver", detail: taken })
    } else {
      steps.push(Instruction { verb: "Lift off", detail: "{taken}, {place}" })
      place = "onto the same pile"
    }
  }

  if not visit.side_pile.is_empty() {
    steps.push(Instruction { verb: "Put back", detail: goods(pallet, visit.side_pile.reversed()) })
  }

  steps
}

fn goods(pallet: Pallet, chosen: [Position]) -> Text {
  layers = pick(pallet.load.layers, chosen)
  listed = layers.map(layer => "{layer.count} {layer.carton.name}").join(", then ")
  "{listed} ({kg(weight_of(layers))})"
}

pub fn faults_at(pallet: Pallet, stop: Stop) -> List<Fault> {
  pallet.faults.filter(fault => fault.stage.stop() == stop)
}

// The crushing that has been done before this stop, to layers that are still aboard.
pub fn crushed_before(pallet: Pallet, stop: Stop) -> List<Fault> {
  pallet.faults.filter(fault => {
    is_aboard = fault.layer is some(at) and pallet.load.layers[at].stop >= stop
    is_earlier = if fault.stage.stop() is some(when) { when < stop } else { true }
    fault.kind == :crushed and is_aboard and is_earlier
  })
}

pub fn Call.workload(self, pallets: [Pallet]) -> Text {
  var delivered = 0, lifted = 0
  for pallet in pallets {
    if not @is_made_by(pallet) { continue }
    visit = Visit(pallet.load.layers, @stop)
    delivered += visit.delivered.sum(at => Int(pallet.load.layers[at].count))
    lifted += visit.side_pile.sum(at => Int(pallet.load.layers[at].count))
  }

  is_partial = pallets.any(pallet => @is_made_by(pallet) and pallet.verdict() == :queried)
  in_the_way = if lifted == 0 { "none" } else { "{lifted}" }
  caveat = if is_partial { ", leaving out what's queried" } else { "" }
  "{delivered.with_noun("carton", "cartons")} to deliver, and {in_the_way} in the way{caveat}."
}
