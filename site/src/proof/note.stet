// Puts a fault into words for the margin, with the arithmetic behind it.
import ../rules/faults { Fault, Stage }
import ../rules/stack { weight_of }
import ../rules/units { Footprint, kg }
import ../rules/visit { Position, pick, positions }
import ./pallet { Pallet }

pub data Note { headline: Text, remark: Text, working: List<Step> }

// One line of a sum. A `total` has a rule above it, and the `outcome` comes last.
pub data Step { label: Text, figure: Text, role: Role = :term }
pub type Role = term | total | outcome

fn step(label: Str, figure: Str, role: Role = :term) -> Step { Step { label, figure, role } }

pub fn Note.new(pallet: Pallet, fault: Fault) -> Note {
  stack = pallet.stack_at(fault.stage)
  level = stack.find_where(at => fault.layer == at) else 0
  var note = match fault.kind {
    :crushed => crushed(pallet, fault, stack[level], stack[level + 1..])
    :overhang =>
      overhanging(pallet, stack[level], "the deck", pallet.load.deck, pallet.limits.max_overhang)
    :ledge => {
      beneath = stack[level - 1]
      base = pallet.load.layers[beneath].footprint()
      overhanging(
        pallet,
        stack[level],
        "line {pallet.line_of(beneath).number}",
        base,
        pallet.limits.max_ledge,
      )
    }
    :buried => buried(pallet, stack[level], stack[level + 1..])
    :too_tall => too_tall(pallet, fault)
    :too_heavy => too_heavy(pallet, fault)
  }

  note.headline.add(occasion(fault.stage))
  note
}

fn occasion(stage: Stage) -> Text {
  match stage {
    :built => ""
    :set_aside(stop) => " in the pile at stop {stop}"
    :rebuilt(stop) => " once restacked at stop {stop}"
  }
}

fn cite(pallet: Pallet, at: Position) -> Text {
  "Line {pallet.line_of(at).number}, {pallet.load.layers[at].carton.name}"
}

// Sums are listed from the top layer down, as the drawing beside them is.
fn weighed(pallet: Pallet, stack: [Position]) -> List<Step> {
  stack.reversed().map(at => {
    layer = pallet.load.layers[at]
    step("{cite(pallet, at)}: {layer.count} × {kg(layer.carton.weight)}", kg(layer.weight()))
  })
}

fn crushed(pallet: Pallet, fault: Fault, at: Position, above: [Position]) -> Note {
  layer = pallet.load.layers[at]
  next = pallet.load.layers[above[0]]
  (load, capacity) = (kg(weight_of(pick(pallet.load.layers, above))), kg(layer.capacity(next)))
  bearers = layer.bearers(next)
  share = if bearers < layer.count {
    ", with {bearers} of its {layer.count} under the load"
  } else {
    ""
  }

  var working = weighed(pallet, above)
  working.push(step("Standing on the {layer.carton.name}", load, :total))
  working.push(step("It holds {bearers} × {kg(layer.carton.bears)}{share}", capacity))
  working.push(step("Too much by", kg(fault.excess), :outcome))
  Note { headline: "Crushed", remark: "{load} on a layer that holds {capacity}", working }
}

fn overhanging(
  pallet: Pallet,
  at: Position,
  base_name: Str,
  base: Footprint,
  allowed: Int,
) -> Note {
  layer = pallet.load.layers[at]
  footprint = layer.footprint()
  (way, size, room) = if footprint.is_worse_across(base) {
    ("Width", footprint.width, base.width)
  } else {
    ("Length", footprint.length, base.length)
  }

  overhang = footprint.overhang(base)
  cartons =
    "{layer.count.with_noun("carton", "cartons")} of {layer.carton.length} × {layer.carton.width}"
  Note {
    headline: "Overhang",
    remark: "{overhang} mm past {base_name}, with {allowed} mm allowed",
    working: [
      step("{way} of {cartons}, laid {footprint.describe()}", "{size} mm"),
      step("{way} of {base_name}", "{room} mm"),
      step("Out on each side: {size - room} ÷ 2", "{overhang} mm", :total),
      step("House limit", "{allowed} mm"),
      step("Too far by", "{overhang - allowed} mm", :outcome),
    ],
  }
}

fn buried(pallet: Pallet, at: Position, above: [Position]) -> Note {
  layers = pallet.load.layers
  stop = layers[at].stop
  later = above.filter(other => layers[other].stop > stop)
  weight = kg(weight_of(pick(layers, later)))
  cartons = later.sum(other => Int(layers[other].count)).with_noun("carton", "cartons")

  var working = weighed(pallet, later)
  for row, other in later.reversed() { working[row].label.add(", for stop {layers[other].stop}") }
  working.push(step("To lift off at stop {stop}: {cartons}", weight, :outcome))
  Note { headline: "Buried", remark: "stop {stop} is under {weight} for later stops", working }
}

fn too_tall(pallet: Pallet, fault: Fault) -> Note {
  (height, limit) = (pallet.load.height(pallet.limits), pallet.limits.max_height)
  var working = positions(pallet.load.layers)
    .reversed()
    .map(at => step(cite(pallet, at), "{pallet.load.layers[at].carton.height} mm"))
  working.push(step("The pallet itself", "{pallet.limits.deck_height} mm"))
  working.push(step("Height from the floor", "{height} mm", :total))
  working.push(step("House limit", "{limit} mm"))
  working.push(step("Too tall by", "{fault.excess} mm", :outcome))
  Note { headline: "Too tall", remark: "{height} mm, with {limit} mm allowed", working }
}

fn too_heavy(pallet: Pallet, fault: Fault) -> Note {
  (weight, limit) = (kg(pallet.load.weight(pallet.limits)), "{pallet.limits.max_kg} kg")
  var working = weighed(pallet, positions(pallet.load.layers))
  working.push(step("The pallet itself", "{pallet.limits.deck_kg} kg"))
  working.push(step("Gross weight", weight, :total))
  working.push(step("House limit", limit))
  working.push(step("Too heavy by", kg(fault.excess), :outcome))
  Note { headline: "Too heavy", remark: "{weight}, with {limit} allowed", working }
}
