// Works out a side view of a stack, in millimetres. Across the drawing, 0 is the stack's centre.
import ../rules/faults { Fault }
import ../rules/stack { Stop }
import ../rules/units { Footprint }
import ../rules/visit { Position, Visit }
import ./itinerary { crushed_before, faults_at }
import ./pallet { Pallet }

// How a layer is picked out. One that's `pressing` stands on a crushed one.
pub type Accent = plain | faulty | pressing | lifted | set_down | delivered

// One layer. `faces` has the width of each carton that can be seen.
pub data Tier {
  key at: Position,
  stop: Int,
  caption: Text,
  bottom: Int,
  height: Int,
  faces: List<Int>,
  accent: Accent = :plain,
  is_crushed: Bool = false,
}

pub fn Tier.width(self) -> Int { @faces.sum() }
pub fn Tier.top(self) -> Int { @bottom + @height }

// A ruled line that shows a limit.
pub type Guide = ceiling(height: Int) | edges(width: Int, overhang: Int)

// A stack on the ground has no `deck`. The view is from the pallet's end if it `is_across`.
pub data Elevation { deck: Deck?, tiers: List<Tier>, is_across: Bool, guide: Guide? = none }
pub data Deck { width: Int, height: Int }

pub fn Elevation.new(
  pallet: Pallet,
  stack: [Position],
  is_on_deck: Bool = true,
  is_across: Bool = false,
) -> Elevation {
  deck = Deck { width: extent(pallet.load.deck, is_across), height: pallet.limits.deck_height }
  var tiers = List<Tier>(), bottom = if is_on_deck { deck.height } else { 0 }
  for at in stack {
    layer = pallet.load.layers[at]
    (caption, faces) = ("{layer.count} {layer.carton.name}", layer.layout.faces(is_across))
    tiers.push(Tier { at, stop: layer.stop, caption, bottom, height: layer.carton.height, faces })
    bottom += layer.carton.height
  }

  Elevation { deck: if is_on_deck { deck } else { none }, tiers, is_across }
}

fn extent(footprint: Footprint, is_across: Bool) -> Int {
  if is_across { footprint.width } else { footprint.length }
}

pub fn Elevation.height(self) -> Int { @tiers.last()?.top() else @deck?.height else 0 }

pub fn Elevation.width(self) -> Int {
  max(@tiers.map(tier => tier.width()).max() else 0, @deck?.width else 0)
}

pub fn Elevation.pick_out(edit self, layers: [Position], accent: Accent) {
  for edit tier in @tiers {
    if layers.has(tier.at) { tier.accent = accent }
  }
}

pub fn Elevation.mark(edit self, faults: [Fault]) {
  for edit tier in @tiers {
    own = faults.filter(fault => fault.layer == tier.at)
    tier.is_crushed = own.any(fault => fault.kind == :crushed)
    if tier.accent == :plain and not own.is_empty() { tier.accent = :faulty }
  }
}

// The pallet as it leaves the dock.
pub fn as_built(pallet: Pallet) -> Elevation {
  var drawing = Elevation(pallet, pallet.stack_at(:built))
  drawing.mark(pallet.faults.filter(fault => fault.stage == :built))
  drawing
}

// The drawing that goes beside a note's arithmetic.
pub fn illustrate(pallet: Pallet, fault: Fault) -> Elevation {
  stack = pallet.stack_at(fault.stage)
  level = stack.find_where(at => pallet.blamed_layer(fault) == at) else return as_built(pallet)
  if fault.kind is :overhang | :ledge { return illustrate_overhang(pallet, fault, stack, level) }

  (layers, above) = (pallet.load.layers[..], stack[level + 1..])
  var drawing = Elevation(pallet, stack, is_on_deck: fault.stage is not :set_aside(_))
  drawing.mark([fault])
  match fault.kind {
    :crushed => drawing.pick_out(above, :pressing)
    :buried =>
      drawing.pick_out(above.filter(at => layers[at].stop > layers[stack[level]].stop), :lifted)
    else => drawing.pick_out(stack[level..], :faulty)
  }

  if fault.kind == :too_tall { drawing.guide = :ceiling(pallet.limits.max_height) }
  drawing
}

// This looks from whichever side shows the overhang.
fn illustrate_overhang(pallet: Pallet, fault: Fault, stack: [Position], level: Int) -> Elevation {
  layers = pallet.load.layers
  footprint = layers[stack[level]].footprint()
  base = if fault.kind == :ledge { layers[stack[level - 1]].footprint() } else { pallet.load.deck }
  is_across = footprint.is_worse_across(base)
  var drawing = Elevation(pallet, stack, is_across: is_across)
  drawing.mark([fault])
  drawing.guide = :edges(extent(base, is_across), footprint.overhang(base))
  drawing
}

// The pallet as it arrives at a stop, the pile beside it and the pallet as it leaves, with
// captions.
pub fn scenes_at(pallet: Pallet, stop: Stop) -> List<(Text, Elevation)> {
  visit = Visit(pallet.load.layers, stop)
  (damage, faults) = (crushed_before(pallet, stop), faults_at(pallet, stop))

  var arriving = Elevation(pallet, visit.arriving)
  arriving.pick_out(visit.delivered, :delivered)
  arriving.pick_out(visit.side_pile, :lifted)
  arriving.mark(damage)

  var leaving = Elevation(pallet, visit.leaving)
  leaving.mark(damage + faults)
  if visit.side_pile.is_empty() { return [("On arrival", arriving), ("Driving on", leaving)] }

  var pile = Elevation(pallet, visit.side_pile, is_on_deck: false)
  pile.pick_out(visit.side_pile, :set_down)
  pile.mark(damage + faults.filter(fault => fault.stage is :set_aside(_)))
  [("On arrival", arriving), ("The pile beside it", pile), ("Restacked", leaving)]
}
