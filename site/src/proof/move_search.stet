// Finds a pallet's best move: which layer should come off it, and where on the sheet that should
// go.
import ../notation/catalog { Catalog }
import ../notation/headings { TemperatureWord, read_label, without_number }
import ../notation/names { Name }
import ../notation/section { Section }
import ../notation/sheet { read_sheet }
import ../rules/improvement { layers_to_lift, most_layers_searched }
import ../rules/move {
  best_berth, has_room, is_berth, is_better_without, laid_on, most_cleared, on_its_own, relieved,
}
import ../rules/safety { is_safely_built }
import ../rules/stack { Layer }
import ../rules/units { Footprint }
import ../rules/visit { Position }
import ./pallet { Pallet }
import ./relocate { Move, new_heading }

// The pallet that's left is better for it, and the one that's reached is no worse, has the same
// route and temperature, and has no query. No layer on either loses its stop.
pub spec fn is_safe_move(move: Move, pallets: [Pallet]) -> Bool {
  source = pallets.get(move.from) else return false
  layer = source.load.layers.get(move.layer) else return false
  is_carried = source.runs().carried.has(move.layer)
  source.verdict() == :faulty
    and not source.section.route.is_empty()
    and 2 <= source.load.layers.size <= 24
    and is_better_without(source.load, move.layer, source.limits)
    and source.runs().can_spare(source.load.layers, move.layer)
    and match move.to {
      :onto(to, level) => to != move.from
        and pallets.get(to) is some(target)
        and can_share(source, target)
        and is_berth(
          target.load,
          laid_on(target.load.deck, layer),
          level,
          target.limits,
          is_carried,
        )
      :new_pallet(_) =>
        not is_carried and is_safely_built(on_its_own(layer, source.load.deck), source.limits)
    }
}

spec fn can_share(source: Pallet, target: Pallet) -> Bool {
  target.verdict() is :sound | :faulty
    and target.load.layers.size < 24
    and target.section.route == source.section.route
    and target.section.temperatures() == source.section.temperatures()
}

// Layers move only between pallets of one group. These have the same Route line, and no query
// between them. `start` is the number of the last route or query above them.
data Group { start: Int, route_line: Text, route: List<Name>, temperatures: List<TemperatureWord> }

// What every pallet's search needs to know about the whole sheet.
pub type Survey {
  pub readonly pallets: [Pallet],
  cartons: read Catalog,
  groups: List<Group?>,
  free_letter: Text?,
  free_number: Int,
}
  claim are_grouped(@pallets, @groups)

spec fn are_grouped(pallets: [Pallet], groups: [Group?]) -> Bool {
  groups.size == pallets.size and every at, pallet in pallets {
    if groups[at] is some(group) { is_in(group, pallet) }
  }
}

spec fn is_in(group: Group, pallet: Pallet) -> Bool {
  pallet.verdict() is :sound | :faulty
    and not group.route.is_empty()
    and group.route == pallet.section.route
    and group.temperatures == pallet.section.temperatures()
}

pub fn Survey.new(pallets: [Pallet], cartons: Catalog) -> Survey {
  claim result.pallets == pallets

  names = Set.of(pallets.map(pallet => pallet.section.name().join(" ")))
  numbers = Set.of(names.keys().filter_map(name => name.to_int()))
  var free_number = 1
  while numbers.has(free_number) { free_number += 1 }
  letters = "ABCDEFGHIJKLMNOPQRSTUVWXYZ".char_list().map(letter => "{letter}")
  free_letter = letters.first_where(letter => not names.has(letter.lower_ascii()))
  Survey { pallets, cartons, groups: groups_of(pallets), free_letter, free_number }
}

// A section that can neither give nor take a layer is in no group.
fn groups_of(pallets: [Pallet]) -> List<Group?> {
  claim are_grouped(pallets, result)

  var groups = List<Group?>(), start = 0, route_line = ""
  for pallet in pallets {
    section = pallet.section
    takes_part = pallet.verdict() is :sound | :faulty and section.has_one_route()
    var group: Group? = none
    for line in section.lines {
      invariant if group is some(found) { is_in(found, pallet) }

      if line.meaning is :route(_) { route_line = line.text }
      if line.meaning is :route(_) | :query(_) { start = line.number }
      if line.meaning is :layer(_, _) and takes_part and group is none {
        group = Group {
          start,
          route_line,
          route: section.route,
          temperatures: section.temperatures(),
        }
      }
    }

    groups.push(group)
  }

  groups
}

// A new pallet is the last resort. Then come the sheet's faults, and the layers to lift. A move is
// only compared with others off the same pallet, so each count may be out by the same amount.
data Rank { is_new_pallet: Bool, faults: Int, lifts: Int }
Rank is Ordered

pub fn Survey.best_move(self, from: Size) -> Move? {
  claim if result is some(move) { move.from == from and is_safe_move(move, @pallets) }

  (source, group) = (@pallets[from], try @groups[from])
  if source.verdict() != :faulty or not 2 <= source.load.layers.size <= most_layers_searched {
    return none
  }

  var best: (Move, Rank)? = none
  (targets, runs) = (@targets(from), source.runs())
  for at, layer in reverse source.load.layers {
    invariant if best is some((move, _)) { move.from == from and is_safe_move(move, @pallets) }

    if not runs.can_spare(source.load.layers, at) { continue }
    is_carried = runs.carried.has(at)
    left = relieved(source.load, source.faults, at, source.limits) else continue
    alone = @read_alone(group, source, at) else continue

    // A safe move buries nothing on the other pallet, and can't uncover anything there.
    plain = Rank { is_new_pallet: false, faults: left.size, lifts: layers_to_lift(left) }
    var laid = Map<Footprint, Layer>()
    for to in targets {
      invariant if best is some((move, _)) { move.from == from and is_safe_move(move, @pallets) }
      invariant every deck, it in laid { it == laid_on(deck, layer) }

      target = @pallets[to]
      (load, faults, limits) = (target.load, target.faults, target.limits)
      if not beats(plain.clearing(most_cleared(faults)), best) { continue }
      if not has_room(load, layer, limits) or not alone.agrees_with(target.section) { continue }
      if not laid.has(load.deck) { laid[load.deck] = laid_on(load.deck, layer) }
      berth =
        best_berth(load, faults, laid[load.deck], limits, is_carried: is_carried) else continue
      rank = plain.clearing(berth.cleared)
      if beats(rank, best) {
        best = (Move { from, layer: at, to: :onto(to, berth.level) }, rank)
      }
    }

    rank = Rank { ..plain, is_new_pallet: true }
    if not is_carried and beats(rank, best) and @can_start_pallet(group, source, layer) {
      best = (Move { from, layer: at, to: :new_pallet(@new_name(source)) }, rank)
    }
  }

  best.map(((move, _)) => move)
}

fn Rank.clearing(self, faults: Int) -> Rank { Rank { ..self, faults: @faults - faults } }

fn beats(rank: Rank, best: (Move, Rank)?) -> Bool {
  if best is some((_, least)) { rank < least } else { true }
}

// The pallets that may be given one of this one's layers.
fn Survey.targets(self, from: Size) -> List<Size> {
  require from < @pallets.size and @groups[from] is not none
  claim every to in result {
    to != from and to < @pallets.size and can_share(@pallets[from], @pallets[to])
  }

  List.filled_by(@pallets.size, to => Size(to)).filter(to => {
    to != from
      and @groups[to] == @groups[from]
      and @pallets[to].load.layers.size < most_layers_searched
  })
}

// To read the whole sheet for each move would be too slow, so this reads one line under its route.
fn Survey.read_under_route(self, group: Group, line: Str, deck: Footprint) -> List<Section> {
  read_sheet("{group.route_line}\n{line}", @cartons, deck)
}

// A layer's line as it would be moved. It's none if that would read differently, as the "8." of
// "1. 8. flour" would be the layer's number. A line with no stop is read under the one that gives
// it, but doesn't take that one's name for the stop with it.
fn Survey.read_alone(self, group: Group, source: Pallet, at: Position) -> Section? {
  typed = source.line_of(at)
  (line, lead) = (without_number(typed.text), source.section.stop_line(typed))
  var section = @read_under_route(group, "{lead?.text else ""}\n{line}", source.load.deck)[0]
  if lead is not none { section.stop_names.clear() }
  is_same = section.lines.get(2)?.layer() == source.load.layers[at]
  if is_same and read_label(line).number is none { section } else { none }
}

fn Survey.can_start_pallet(self, group: Group, source: Pallet, layer: Layer) -> Bool {
  claim if result {
    is_safely_built(on_its_own(layer, source.load.deck), source.limits)
  }

  deck = source.load.deck
  heading = new_heading(@new_name(source), source.section)
  on_its_own(layer, deck).faults(source.limits).is_empty()
    and @read_under_route(group, heading, deck).size == 2
}

fn Survey.new_name(self, source: Pallet) -> Text {
  is_letter = source.section.name() is [word] and not word[0].is_digit()
  if is_letter and @free_letter is some(letter) { letter } else { "{@free_number}" }
}
