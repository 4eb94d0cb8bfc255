// Decides what each pallet is offered: its swap, or else its best move.
import ../notation/cartons { Entry }
import ../notation/headings { TemperatureWord, read_label, without_number }
import ../notation/sheet { Section, read_sheet }
import ../rules/faults { Load }
import ../rules/limits { Limits }
import ../rules/move { best_berth, has_room, laid_on, most_cleared, relieved }
import ../rules/stack { Layer }
import ../rules/swap { Swap, layers_to_lift, most_layers_searched }
import ../rules/units { Footprint }
import ../rules/visit { Position }
import ./pallet { Pallet, load_of }
import ./relocate { Move, Moved, new_heading, relocate }
import ./transpose

pub type Offer = swap(Swap) | move(Move)

// There's an item for each of the sheet's sections.
pub fn offers(pallets: [Pallet], cartons: [Entry]) -> List<Offer?> {
  survey = Survey(pallets, cartons)
  List.filled_by(pallets.size, index => survey.offer(index))
}

// Returns the sheet with the move made, or none if it isn't on offer.
pub fn accept(sheet: Str, cartons: [Entry], limits: Limits, move: Move) -> (Text, Moved)? {
  pallets = read_sheet(sheet, cartons, limits.deck()).map(section => Pallet(section, limits))
  if move.from >= pallets.size { return none }
  if Survey(pallets, cartons).offer(move.from) != :move(move) { return none }
  relocate(sheet, cartons, limits, move)
}

// Layers move only between pallets of one group. These have the same Route line, and no query
// between them. `start` is the number of the last route or query above them.
data Group { start: Int, route_line: Text, temperatures: List<TemperatureWord> }

// What every pallet's search needs to know about the whole sheet.
data Survey {
  pallets: [Pallet],
  cartons: [Entry],
  groups: List<Group?>,
  free_letter: Text?,
  free_number: Int,
}

fn Survey.new(pallets: [Pallet], cartons: [Entry]) -> Survey {
  names = Set.of(pallets.map(pallet => pallet.section.name().join(" ")))
  numbers = Set.of(names.keys().filter_map(name => name.to_int()))
  var free_number = 1
  while numbers.has(free_number) { free_number += 1 }
  letters = "ABCDEFGHIJKLMNOPQRSTUVWXYZ".char_list().map(letter => "{letter}")
  free_letter = letters.first_where(letter => not names.has(letter.lower_ascii()))
  Survey { pallets, cartons, groups: groups_of(pallets), free_letter, free_number }
}

// A section that can neither give nor take a layer is in no group.
fn groups_of(pallets: [Pallet]) -> List<Group?> {
  var groups = List<Group?>(), start = 0, route_line = ""
  for pallet in pallets {
    section = pallet.section
    takes_part = pallet.verdict() is :sound | :faulty and section.has_one_route()
    var group: Group? = none
    for line in section.lines {
      if line.meaning is :route(_) { route_line = line.text }
      if line.meaning is :route(_) | :query(_) { start = line.number }
      if line.meaning is :layer(_) and takes_part and group is none {
        group = Group { start, route_line, temperatures: section.temperatures() }
      }
    }

    groups.push(group)
  }

  groups
}

fn Survey.offer(self, index: Size) -> Offer? {
  if transpose.offer(@pallets[index]) is some(swap) { return :swap(swap) }
  :move(try @best_move(index))
}

// A new pallet is the last resort. Then come the sheet's faults, and the layers to lift. A move is
// only compared with others off the same pallet, so each count may be out by the same amount.
data Rank { is_new_pallet: Bool, faults: Int, lifts: Int }
Rank is Ordered

fn Survey.best_move(self, from: Size) -> Move? {
  (source, group) = (@pallets[from], try @groups[from])
  if source.verdict() != :faulty or not 2 <= source.load.layers.size <= most_layers_searched {
    return none
  }

  var best: (Move, Rank)? = none
  targets = @targets(from)
  for at, layer in reverse source.load.layers {
    left = relieved(source.load, source.faults, at, source.limits) else continue
    alone = @read_alone(group, source, at) else continue

    // A safe move buries nothing on the other pallet, and can't uncover anything there.
    plain = Rank { is_new_pallet: false, faults: left.size, lifts: layers_to_lift(left) }
    var laid = Map<Footprint, Layer>()
    for to in targets {
      target = @pallets[to]
      (load, faults, limits) = (target.load, target.faults, target.limits)
      if not beats(plain.clearing(most_cleared(faults)), best) { continue }
      if not has_room(load, layer, limits) or not alone.agrees_with(target.section) { continue }
      if not laid.has(load.deck) { laid[load.deck] = laid_on(load.deck, layer) }
      berth = best_berth(load, faults, laid[load.deck], limits) else continue
      rank = plain.clearing(berth.cleared)
      if beats(rank, best) {
        best = (Move { from, layer: at, to: :onto(to, berth.level) }, rank)
      }
    }

    rank = Rank { ..plain, is_new_pallet: true }
    if beats(rank, best) and @can_start_pallet(group, source, layer) {
      best = (Move { from, layer: at, to: :new_pallet(@new_name(source)) }, rank)
    }
  }

  best.map(((move, _)) => move)
}

fn Rank.clearing(self, faults: Int) -> Rank { Rank { ..self, faults: @faults - faults } }

fn beats(rank: Rank, best: (Move, Rank)?) -> Bool {
  if best is some((_, least)) { rank < least } else { true }
}

// The pallets that may be given one of this one's layers.
fn Survey.targets(self, from: Size) -> List<Size> {
  List.filled_by(@pallets.size, to => Size(to)).filter(to => {
    to != from
      and @groups[to] == @groups[from]
      and @pallets[to].load.layers.size < most_layers_searched
  })
}

// To read the whole sheet for each move would be too slow, so this reads one line under its route.
fn Survey.read_under_route(self, group: Group, line: Str, deck: Footprint) -> List<Section> {
  read_sheet("{group.route_line}\n{line}", @cartons, deck)
}

// A layer's line as it would be moved. It's none if that would read differently, as the "8." of
// "1. 8. flour" would be the layer's number.
fn Survey.read_alone(self, group: Group, source: Pallet, at: Position) -> Section? {
  line = without_number(source.line_of(at).text)
  section = @read_under_route(group, line, source.load.deck)[0]
  is_same = load_of(section).layers == [source.load.layers[at]]
  if is_same and read_label(line).number is none { section } else { none }
}

fn Survey.can_start_pallet(self, group: Group, source: Pallet, layer: Layer) -> Bool {
  deck = source.load.deck
  load = Load { deck, layers: [laid_on(deck, layer)] }
  heading = new_heading(@new_name(source), source.section)
  load.faults(source.limits).is_empty() and @read_under_route(group, heading, deck).size == 2
}

fn Survey.new_name(self, source: Pallet) -> Text {
  is_letter = source.section.name() is [word] and not word[0].is_digit()
  if is_letter and @free_letter is some(letter) { letter } else { "{@free_number}" }
}
