// Checks one section of a sheet, and gives its verdict.
import ../notation/catalog { Catalog }
import ../notation/section { Line, Section }
import ../notation/sheet { read_sheet }
import ../rules/faults { Fault, Load, Stage }
import ../rules/limits { Limits }
import ../rules/measures { aboard_after, are_the_faults, piled_at }
import ../rules/runs { Runs }
import ../rules/safety { is_safely_built }
import ../rules/stack { height_of, weight_of }
import ../rules/visit { Position, Visit, numbers, positions }

pub table Verdict | stamp: Str {
  sound           | "Sound"
  faulty          | "To correct"
  queried         | "Queried"
  empty           | "Empty"
}

pub type Pallet {
  pub readonly section: Section,
  pub readonly limits: Limits,
  pub readonly load: Load,
  pub readonly faults: List<Fault>,
}
  // Every layer that was read is checked.
  claim @load == load_of(@section)
  claim @faults == @load.faults(@limits)
  claim are_the_faults(@faults, @load, @limits)
  claim @faults.is_empty() == is_safely_built(@load, @limits)

pub fn load_of(section: Section) -> Load {
  spec lines = section.layer_lines()
  claim result.deck == section.deck and result.layers.size == lines.size
  claim every at, line in lines { result.layers.get(at) == line.layer() }
  claim every line in section.lines {
    if line.meaning is :layer(layer, _) { result.layers.has(layer) }
  }

  Load { deck: section.deck, layers: section.lines.filter_map(line => line.layer()) }
}

pub fn Pallet.new(section: Section, limits: Limits) -> Pallet {
  claim result.section == section and result.limits == limits

  load = load_of(section)
  Pallet { section, limits, faults: load.faults(limits), load }
}

pub fn pallets_in(sheet: Str, cartons: Catalog, limits: Limits) -> List<Pallet> {
  spec sections = read_sheet(sheet, cartons, limits.deck())
  claim result.size == sections.size
  claim every at, pallet in result { pallet.section == sections[at] and pallet.limits == limits }

  read_sheet(sheet, cartons, limits.deck()).map(section => Pallet(section, limits))
}

pub fn Pallet.verdict(self) -> Verdict {
  spec has_query = any line in @section.lines { line.meaning is :query(_) }
  claim (result == :queried) == has_query
  claim (result == :sound) == (not has_query and @faults.is_empty() and not @load.layers.is_empty())
  claim if result == :sound { is_safely_built(@load, @limits) }

  if @section.lines.any(line => line.meaning is :query(_)) { return :queried }
  if @load.layers.is_empty() { return :empty }
  if @faults.is_empty() { :sound } else { :faulty }
}

pub fn Pallet.title(self) -> Text { @section.title else "Unnamed pallet" }

pub fn Pallet.line_of(self, layer: Position) -> Line {
  require layer < @load.layers.size
  claim result.layer() == @load.layers[layer]

  @section.layer_lines()[layer]
}

pub fn Pallet.runs(self) -> Runs {
  claim every at in result.carried { at < @load.layers.size }
  claim every at, line in @section.layer_lines() {
    result.carried.has(at) == (line.meaning is :layer(_, :carried))
  }

  var runs = Runs {}, at: Position = 0
  for row, line in @section.lines {
    spec done = @section.lines[..row].filter(it => it.meaning is :layer(_, _))

    invariant at == done.size and every it in runs.carried { it < at }
    invariant every level, it in done {
      runs.carried.has(level) == (it.meaning is :layer(_, :carried))
    }

    if line.meaning is :route(_) { runs.after_route.push(at) }
    if line.meaning is :layer(_, :carried) { runs.carried.push(at) }
    if line.meaning is :layer(_, _) { at += 1 }
  }

  runs
}

pub fn Pallet.position_of(self, line: Line) -> Position? {
  if line.meaning is not :layer(_, _) { return none }
  @section.lines.count(other => other.meaning is :layer(_, _) and other.number < line.number)
}

// The layers in one of the pallet's stacks, from the bottom up.
pub fn Pallet.stack_at(self, stage: Stage) -> List<Position> {
  claim numbers(result) == match stage {
    :built => range_list(0, @load.layers.size)
    :set_aside(stop) => piled_at(@load.layers, stop)
    :rebuilt(stop) => aboard_after(@load.layers, stop)
  }

  match stage {
    :built => positions(@load.layers)
    :set_aside(stop) => Visit(@load.layers, stop).side_pile
    :rebuilt(stop) => Visit(@load.layers, stop).leaving
  }
}

// The layer that a fault is marked on. For the whole pallet's height or weight, that's the first
// one to pass the limit.
pub fn Pallet.blamed_layer(self, fault: Fault) -> Position? {
  claim if fault.layer is not none { result == fault.layer }
  claim if fault.excess > 0 and not @load.layers.is_empty() { result is not none }

  if fault.layer is some(at) { return at }

  // That's the lowest layer for which taking off all those above it wouldn't be enough.
  positions(@load.layers).first_where(at => {
    above = @load.layers[at + 1..]
    saved = if fault.kind == :too_tall { height_of(above) } else { weight_of(above) }
    saved < fault.excess
  })
}

pub fn Pallet.faults_on(self, line: Line) -> List<Fault> {
  at = @position_of(line) else return []
  @faults.filter(fault => @blamed_layer(fault) == at)
}
