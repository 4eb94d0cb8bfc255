// Decides what each pallet is offered: its swap, or else its best move.
import ../notation/cartons { Entry }
import ../notation/headings { read_label, without_number }
import ../notation/sheet { Section, read_sheet }
import ../rules/faults { Load }
import ../rules/limits { Limits }
import ../rules/move { best_berth, laid_on, relieved }
import ../rules/swap { Swap, layers_to_lift, most_layers_searched }
import ../rules/visit { Position }
import ./pallet { Pallet, load_of }
import ./relocate { Move, Moved, new_heading, relocate }
import ./transpose

pub type Offer = swap(Swap) | move(Move)

// There's an item for each of the sheet's sections.
pub fn offers(pallets: [Pallet], cartons: [Entry]) -> List<Offer?> {
  survey = Survey(pallets, cartons)
  List.filled_by(pallets.size, index => survey.offer(index))
}

// Returns the sheet with the move made, or none if it isn't on offer.
pub fn accept(sheet: Str, cartons: [Entry], limits: Limits, move: Move) -> (Text, Moved)? {
  pallets = read_sheet(sheet, cartons, limits.deck()).map(section => Pallet(section, limits))
  if move.from >= pallets.size { return none }
  if Survey(pallets, cartons).offer(move.from) != :move(move) { return none }
  relocate(sheet, cartons, limits, move)
}

// A stretch of the sheet with no route or query in it. Layers move only within one. `start` is the
// line that it comes after, and `route` is the Route line that it's under.
data Run { start: Int, route: Text }

// What every pallet's search needs to know about the whole sheet. `runs` has the one that each
// section starts in, or else that its bottom layer is in.
data Survey {
  pallets: [Pallet],
  cartons: [Entry],
  runs: List<Run>,
  free_letter: Text?,
  free_number: Int,
}

fn Survey.new(pallets: [Pallet], cartons: [Entry]) -> Survey {
  names = Set.of(pallets.map(pallet => pallet.section.name().join(" ")))
  numbers = Set.of(names.keys().filter_map(name => name.to_int()))
  var free_number = 1
  while numbers.has(free_number) { free_number += 1 }
  letters = "ABCDEFGHIJKLMNOPQRSTUVWXYZ".char_list().map(letter => "{letter}")
  free_letter = letters.first_where(letter => not names.has(letter.lower_ascii()))
  Survey { pallets, cartons, runs: runs_of(pallets), free_letter, free_number }
}

fn runs_of(pallets: [Pallet]) -> List<Run> {
  var runs = List<Run>(), run = Run { start: 0, route: "" }
  for pallet in pallets {
    bottom = pallet.section.lines.find_where(line => line.meaning is :layer(_)) else 0
    for row, line in pallet.section.lines {
      if row == bottom { runs.push(run) }
      if line.meaning is :route(_) { run.route = line.text }
      if line.meaning is :route(_) | :query(_) { run.start = line.number }
    }
  }

  runs
}

fn Survey.offer(self, index: Size) -> Offer? {
  if transpose.offer(@pallets[index]) is some(swap) { return :swap(swap) }
  :move(try @best_move(index))
}

// A new pallet is the last resort. Then come the sheet's faults, and the layers to lift. A move is
// only compared with others off the same pallet, so each count may be out by the same amount.
data Rank { is_new_pallet: Bool, faults: Int, lifts: Int }
Rank is Ordered

fn Survey.best_move(self, from: Size) -> Move? {
  source = @pallets[from]
  (load, limits) = (source.load, source.limits)
  if source.verdict() != :faulty or not source.section.has_one_route() { return none }
  if not 2 <= load.layers.size <= most_layers_searched { return none }

  var best: (Move, Rank)? = none
  targets = @targets(from)
  for at in reverse 0..load.layers.size {
    left = relieved(load, source.faults, at, limits) else continue
    alone = @read_alone(from, at) else continue

    // A safe move buries nothing on the other pallet, and can't uncover anything there.
    plain = Rank { is_new_pallet: false, faults: left.size, lifts: layers_to_lift(left) }
    for to in targets {
      target = @pallets[to]
      if not alone.agrees_with(target.section) { continue }
      layer = laid_on(target.load.deck, load.layers[at])
      berth = best_berth(target.load, target.faults, layer, target.limits) else continue
      rank = Rank { ..plain, faults: plain.faults - berth.cleared }
      if beats(rank, best) {
        best = (Move { from, layer: at, to: :onto(to, berth.level) }, rank)
      }
    }

    rank = Rank { ..plain, is_new_pallet: true }
    if beats(rank, best) and @can_start_pallet(from, at) {
      best = (Move { from, layer: at, to: :new_pallet(@new_name(from)) }, rank)
    }
  }

  best.map(((move, _)) => move)
}

fn beats(rank: Rank, best: (Move, Rank)?) -> Bool {
  if best is some((_, least)) { rank < least } else { true }
}

// The pallets that may be given one of this one's layers.
fn Survey.targets(self, from: Size) -> List<Size> {
  temperatures = @pallets[from].section.temperatures()
  List.filled_by(@pallets.size, to => Size(to)).filter(to => {
    target = @pallets[to]
    to != from
      and @runs[to].start == @runs[from].start
      and target.load.layers.size < most_layers_searched
      and target.verdict() is :sound | :faulty
      and target.section.has_one_route()
      and target.section.temperatures() == temperatures
  })
}

// To read the whole sheet for each move would be too slow, so this reads one line under its route.
fn Survey.read_under_route(self, from: Size, line: Str) -> List<Section> {
  read_sheet("{@runs[from].route}\n{line}", @cartons, @pallets[from].load.deck)
}

// A layer's line as it would be moved. It's none if that would read differently, as the "8." of
// "1. 8. flour" would be the layer's number.
fn Survey.read_alone(self, from: Size, at: Position) -> Section? {
  source = @pallets[from]
  line = without_number(source.line_of(at).text)
  section = @read_under_route(from, line)[0]
  is_same = load_of(section).layers == [source.load.layers[at]]
  if is_same and read_label(line).number is none { section } else { none }
}

fn Survey.can_start_pallet(self, from: Size, at: Position) -> Bool {
  source = @pallets[from]
  deck = source.load.deck
  load = Load { deck, layers: [laid_on(deck, source.load.layers[at])] }
  heading = new_heading(@new_name(from), source.section)
  load.faults(source.limits).is_empty() and @read_under_route(from, heading).size == 2
}

fn Survey.new_name(self, from: Size) -> Text {
  is_letter = @pallets[from].section.name() is [word] and not word[0].is_digit()
  if is_letter and @free_letter is some(letter) { letter } else { "{@free_number}" }
}
