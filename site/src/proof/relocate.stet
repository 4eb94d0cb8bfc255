// Makes a move in the text that was typed, and takes it back.
import unicode
import ../notation/catalog { Catalog }
import ../notation/headings { TemperatureWord, without_number }
import ../notation/names { Name }
import ../notation/section { Line, Section }
import ../notation/sheet { read_sheet }
import ../notation/sheet_spec { are_consecutive, lines_in }
import ../rules/faults { Load }
import ../rules/limits { Limits }
import ../rules/move { laid_on, on_its_own, with_layer, without_layer }
import ../rules/stack { Carton, Stop }
import ../rules/units { Count }
import ../rules/visit { Position }
import ./pallet { load_of }

// Pallets are known by their places among the sheet's sections.
pub type Destination = onto(pallet: Size, level: Position) | new_pallet(name: Text)
pub data Move { from: Size, layer: Position, to: Destination }

// The section that the layer's line is put in. A new pallet is written inside the old one's.
pub fn Move.host(self) -> Size {
  if @to is :onto(pallet, _) { pallet } else { @from }
}

// The number of the line in the `host` section that the new lines go after.
pub fn Destination.follows(self, host: Section) -> Int {
  layers = host.layer_lines()
  match self {
    :onto(_, 0) => layers[0].number - 1
    :onto(_, level) => layers[level - 1].number
    :new_pallet(_) => {
      last = layers[layers.size - 1].number
      end = host.lines.find_where(line => line.number > last and ends_pallet(line))
      host.lines[(end else host.lines.size) - 1].number
    }
  }
}

fn ends_pallet(line: Line) -> Bool {
  line.meaning is :route(_) or unicode.trim(line.text).is_empty()
}

pub fn new_heading(name: Str, source: Section) -> Text {
  "Pallet {name}{source.heading()?.particulars else ""}"
}

fn Move.new_lines(self, source: Section) -> List<Text> {
  line = without_number(source.layer_lines()[@layer].text)
  :new_pallet(name) = @to else return [line]
  ending = if line.ends_with("\r") { "\r" } else { "" }
  [ending, "{new_heading(name, source)}{ending}", line]
}

// A move that has been made: where its layer now is, and the lines that the two pallets had. A new
// pallet had none.
pub data Moved { from: Size, to: Size, level: Position, source: List<Text>, target: List<Text> }

pub fn Moved.made_pallet(self) -> Bool { @target.is_empty() }

// The sheet with those two pallets as they were typed, and the others as they are now.
pub fn Moved.taken_back(self, sections: [Section]) -> Text {
  var typed = sections.map(section => section.texts())
  typed[@from] = @source
  typed[@to] = @target
  typed.flatten().join("\n")
}

// All that a section tells the warehouse, and the lines that it can't.
pub data Manifest {
  load: Load,
  route: List<Name>,
  temperatures: List<TemperatureWord>,
  queried: List<Text>,
}

pub fn manifest_of(section: Section) -> Manifest {
  Manifest {
    load: load_of(section),
    route: section.route,
    temperatures: section.temperatures(),
    queried: section.lines.filter(line => line.meaning is :query(_)).map(line => line.text),
  }
}

// A layer as its customer knows it, whichever pallet it's on.
pub data Goods {
  carton: Carton,
  count: Count,
  stop: Stop,
  route: List<Name>,
  temperatures: List<TemperatureWord>,
}

pub spec fn Goods.layers_in(self, manifests: [Manifest]) -> Int {
  manifests.sum(manifest => @layers_on(manifest))
}

spec fn Goods.layers_on(self, manifest: Manifest) -> Int {
  if manifest.route != @route or manifest.temperatures != @temperatures { return 0 }
  manifest.load.layers.count(it => it.carton == @carton and it.count == @count and it.stop == @stop)
}

// Whether the pallet that the layer goes to has the same route and temperature as its own.
pub spec fn Move.is_between_like(self, manifests: [Manifest]) -> Bool {
  :onto(to, _) = @to else return true
  to != @from
    and manifests.get(@from) is some(source)
    and manifests.get(to) is some(target)
    and target.route == source.route
    and target.temperatures == source.temperatures
}

pub fn Move.applied_to(self, manifests: [Manifest]) -> List<Manifest> {
  claim if @is_between_like(manifests) {
    every goods: Goods { goods.layers_in(result) == goods.layers_in(manifests) }
  }

  source = manifests[@from]
  layer = source.load.layers[@layer]
  var moved = manifests.list()
  moved[@from].load = without_layer(source.load, @layer)
  match @to {
    :onto(pallet, level) => {
      target = manifests[pallet].load
      moved[pallet].load = with_layer(target, laid_on(target.deck, layer), level)
    }
    :new_pallet(_) => {
      load = on_its_own(layer, source.load.deck)
      moved.insert(@from + 1, Manifest { ..source, load, queried: [] })
    }
  }

  moved
}

// Returns the new text, and what's needed to undo it. It's none if that text would be read as
// anything but the same pallets with this one layer moved, or couldn't be undone exactly.
pub fn relocate(sheet: Str, cartons: Catalog, limits: Limits, move: Move) -> (Text, Moved)? {
  spec before = read_sheet(sheet, cartons, limits.deck())
  claim if result is some((corrected, moved)) {
    after = read_sheet(corrected, cartons, limits.deck())
    has_one_line_moved(before, move, corrected)
      and after.map(manifest_of) == move.applied_to(before.map(manifest_of))
      and moved.taken_back(after) == sheet
  }

  sections = read_sheet(sheet, cartons, limits.deck())
  corrected = with_line_moved(sections, move)
  reread = read_sheet(corrected, cartons, limits.deck())
  if reread.map(manifest_of) != move.applied_to(sections.map(manifest_of)) { return none }

  (from, source) = (move.from, sections[move.from].texts())
  moved = match move.to {
    :onto(to, level) => Moved { from, to, level, source, target: sections[to].texts() }
    :new_pallet(_) => Moved { from, to: from + 1, level: 0, source, target: [] }
  }

  if moved.taken_back(reread) != sheet { return none }
  (corrected, moved)
}

// The other lines are as they were typed and in order. Somewhere among them is the moved one, with
// just a blank line and a heading before it if it starts a pallet.
spec fn has_one_line_moved(sections: [Section], move: Move, corrected: Str) -> Bool {
  source = sections.get(move.from) else return false
  line = source.layer_lines().get(move.layer) else return false
  typed = lines_in(sections).map(it => it.text)
  if not 1 <= line.number <= typed.size { return false }
  others = typed.without(line.number - 1)
  added = move.new_lines(source)
  typed[line.number - 1] == line.text
    and added.size == (if move.to is :new_pallet(_) { 3 } else { 1 })
    and added.last() == without_number(line.text)
    and any at in 0..=others.size {
      corrected == (others[..at] + added + others[at..]).join("\n")
    }
}

fn with_line_moved(sections: [Section], move: Move) -> Text {
  proved require are_consecutive(lines_in(sections))
  claim has_one_line_moved(sections, move, result)

  source = sections[move.from]
  number = source.layer_lines()[move.layer].number
  follows = move.to.follows(sections[move.host()])
  var lines = sections.flat_map(section => section.lines).map(line => line.text)
  lines.remove(number - 1)
  spec others = lines
  (at, added) = (if follows < number { follows } else { follows - 1 }, move.new_lines(source))
  spec inserted = added
  lines.replace_range(at, at, added)
  prove others == lines_in(sections).map(it => it.text).without(number - 1)
  prove lines == others[..at] + inserted + others[at..]
  lines.join("\n")
}
