// Compares the moves on offer with a slow model, which types out every move and reads the whole
// sheet again. It shares nothing with the search, and knows each fault and stop by its line's tag.
import random
import ../notation/cartons { read_cartons }
import ../notation/sheet { read_sheet }
import ../rules/limits { Limits }
import ./offers { Offer, accept, offers }
import ./pallet { Pallet }

pub const stock = """
  tins 400x300x200 10kg holds 100kg
  pasta 400x300x300 5kg holds 12kg
  oil 300x200x250 9kg holds 30kg
  foam 400x300x100 0kg holds 2kg
  """

pub const house = Limits { max_height: 1100, max_kg: 280 }

fn choose(choices: [Text], pick: Int) -> Text { choices[pick % choices.size] }

data Goods { count: Int, carton: Int, stop: Int, label: Int, gives_stop: Bool = true }
data Plan { above: Int, deck: Int, temperature: Int, layers: List<Goods> }

// Generated values lean toward the first of each choice, which would seldom need a move.
fn drawn(seed: u32) -> List<Plan> {
  var rng = random.new(seed)
  List.filled_by(4, _ => Plan {
    above: rng.below(60),
    deck: rng.below(60),
    temperature: rng.below(60),
    layers: List.filled_by(1 + rng.below(5), _ => Goods {
      count: rng.below(60),
      carton: rng.below(60),
      stop: rng.below(60),
      label: rng.below(60),
    }),
  })
}

// The same sheet, with the stop left off about half of the layers that stand on another.
fn in_runs(plans: [Plan], seed: u32) -> List<Plan> {
  var rng = random.new(Int(seed) + 1), shortened = plans.list()
  for edit plan in shortened {
    for row in 1..plan.layers.size { plan.layers[row].gives_stop = rng.below(2) == 0 }
  }

  shortened
}

pub fn drawn_sheet(seed: u32, has_runs: Bool) -> Text {
  typed(if has_runs { in_runs(drawn(seed), seed) } else { drawn(seed) })
}

const route = "Route: Corner Deli, Inn, School"

fn Goods.line(self, number: Int, tag: Str) -> Text {
  label = choose(["", "", "", "{number}. ", "  - ", "\t• L{number}: "], @label)
  count = choose(["8", "6", "10", "4", "8", "9", "12", "8", "6", "8"], @count)
  carton = choose(["tins", "pasta", "tins", "oil", "pasta", "foam"], @carton)
  stop = choose(["Deli", "Inn", "School", "Inn", "Corner", "stop 1"], @stop)
  "{label}{count} {carton}{if @gives_stop { " for {stop}" } else { "" }} # tag {tag}"
}

fn Plan.particulars(self) -> Text {
  choose(["", "", " euro", " 1000x1200"], @deck)
    + choose(["", "", "", " ambient", "", " chilled"], @temperature)
}

fn Plan.is_chilled(self) -> Bool { @particulars().ends_with("chilled") }

const names = ["A", "B", "C", "D"]

fn typed(plans: [Plan]) -> Text {
  var lines: List<Text> = [route]
  for at, plan in plans {
    lines.push(
      choose(["", "", "# next", "", "Van: 2", "", "", "", "", "", route, "what?"], plan.above)
    )
    lines.push("Pallet {names[at]}{plan.particulars()}")
    for row, goods in plan.layers { lines.push(goods.line(row + 1, "{at}.{row}")) }
  }

  lines.join("\n")
}

pub fn checked(sheet: Str) -> List<Pallet> {
  read_sheet(sheet, read_cartons(stock), house.deck()).map(section => Pallet(section, house))
}

data Marks {
  faults: Map<Text, Int> = Map(),
  stops: Map<Text, Int> = Map(),
  lifts: Int = 0,
  queries: Int = 0,
}

fn tag_of(pallet: Pallet, at: Size) -> Text { pallet.line_of(at).text.cut('#').1 else "" }

fn marks(sheet: Str) -> Marks {
  var found = Marks {}
  for pallet in checked(sheet) {
    found.queries += pallet.section.lines.count(line => line.meaning is :query(_))
    for at, layer in pallet.load.layers { found.stops[tag_of(pallet, at)] = layer.stop }
    for fault in pallet.faults {
      tag = fault.layer.map(at => tag_of(pallet, at)) else ""
      stage = "{fault.stage.stop() else 0} {fault.stage is :rebuilt(_)}"
      found.faults["{pallet.title()} {fault.kind.name} {stage} {tag}"] = fault.excess
      if fault.kind == :buried { found.lifts += fault.excess }
    }
  }

  found
}

fn helps(title: Str, before: Marks, after: Marks) -> Bool {
  after.queries == before.queries
    and after.stops == before.stops
    and after.faults.all((fault, excess) => excess <= (before.faults.get(fault) else 0))
    and before.faults.any(
      (fault, excess) => fault.starts_with(title) and excess > (after.faults.get(fault) else 0)
    )
}

// Puts the new lines in before `row`, in place of the line at `from`.
fn retyped(lines: [Text], from: Int, row: Int, heading: [Text]) -> Text {
  var line = copy lines[from]
  for number in 1..=5 {
    line = line.replace("L{number}: ", "").replace("{number}. ", "")
  }

  var result = List<Text>()
  for at in 0..=lines.size {
    if at == row { result.append(heading.list() + [line]) }
    if at != from and at < lines.size { result.push(lines[at]) }
  }

  result.join("\n")
}

// The sheet after the best move off the pallet that was made from `plans[from]`.
fn best(plans: [Plan], from: Int) -> Text? {
  sheet = typed(plans)
  (lines, pallets) = (sheet.split_text("\n").map(line => "{line}"), checked(sheet)[1..].list())
  rows = List.filled_by(plans.size, at => Int(pallets[at].section.lines[0].number))
  size = plans[from].layers.size
  if size == 1 or pallets[from].verdict() != :faulty { return none }

  var onto = List<Text>(), apart = List<Text>()
  for layer in reverse rows[from]..rows[from] + size {
    for to, plan in plans {
      between = lines[min(rows[from], rows[to])..max(rows[from], rows[to])]
      if to == from or plan.is_chilled() != plans[from].is_chilled() or between.has(route) {
        continue
      }

      if pallets[min(from, to)..=max(from, to)].any(it => it.verdict() == :queried) { continue }
      for level in reverse 0..=plan.layers.size {
        onto.push(retyped(lines, layer, rows[to] + level, []))
      }
    }

    end = rows[from] + size
    has_remark = end < lines.size and lines[end] is "# next" | "Van: 2"
    heading = "Pallet {"ABCDE"[plans.size..=plans.size]}{plans[from].particulars()}"
    apart.push(retyped(lines, layer, if has_remark { end + 1 } else { end }, ["", heading]))
  }

  before = marks(sheet)
  for tried in [onto, apart] {
    helpful = tried.filter(text => helps(pallets[from].title(), before, marks(text)))
    found = helpful.sorted_by(text => (marks(text).faults.size, marks(text).lifts))
    if found.first() is some(text) { return text }
  }

  none
}

// Returns the offers that it compared.
fn compare(plans: [Plan]) -> List<Offer?> {
  sheet = typed(plans)
  offered = offers(checked(sheet), read_cartons(stock))[1..].list()
  for index, offer in offered {
    match offer {
      some(:swap(_)) => continue
      some(:move(move)) => {
        (corrected, _) =
          accept(sheet, read_cartons(stock), house, move) else panic("an offer was refused")
        expect best(plans, index) == corrected
      }
      none => expect best(plans, index) is none
    }
  }

  offered
}

test "the move on offer is the one that a slow search finds" (seeds: [u32; 3]) {
  set_time_limit(120s)
  for seed in seeds { _ = compare(drawn(seed)) }
}

test "the drawn sheets have moves of both kinds" {
  set_time_limit(120s)
  var onto = 0, apart = 0
  for seed in 0..200 {
    for offer in compare(drawn(u32(seed))) {
      some(:move(move)) = offer else continue
      if move.to is :new_pallet(_) { apart += 1 } else { onto += 1 }
    }
  }

  expect onto >= 50 and apart >= 50
}

test "it's the same if stops are left off, and no move changes one" (seeds: [u32; 3]) {
  set_time_limit(120s)
  for seed in seeds { _ = compare(in_runs(drawn(seed), seed)) }
}

test "the drawn runs have moves of lines that give no stop" {
  set_time_limit(120s)
  var found = 0
  for seed in 0..200 {
    plans = in_runs(drawn(u32(seed)), u32(seed))
    found += compare(plans).count(
      offer => offer is some(:move(move)) and not plans[move.from - 1].layers[move.layer].gives_stop
    )
  }

  expect found >= 10
}
