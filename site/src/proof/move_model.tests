// Compares the moves on offer with a slow model, which types out every move and reads the whole
// sheet again. It shares nothing with the search, and knows each fault and stop by its line's tag.
import ../notation/cartons { read_cartons }
import ./drawn_sheets { Plan, checked, drawn, house, in_runs, route, stock, typed }
import ./offers { Offer, accept_move, offers }
import ./pallet { Pallet }

data Marks {
  faults: Map<Text, Int> = Map(),
  stops: Map<Text, Int> = Map(),
  lifts: Int = 0,
  queries: Int = 0,
}

fn tag_of(pallet: Pallet, at: Size) -> Text { pallet.line_of(at).text.cut('#').1 else "" }

fn marks(sheet: Str) -> Marks {
  var found = Marks {}
  for pallet in checked(sheet) {
    found.queries += pallet.section.lines.count(line => line.meaning is :query(_))
    for at, layer in pallet.load.layers { found.stops[tag_of(pallet, at)] = layer.stop }
    for fault in pallet.faults {
      tag = fault.layer.map(at => tag_of(pallet, at)) else ""
      stage = "{fault.stage.stop() else 0} {fault.stage is :rebuilt(_)}"
      found.faults["{pallet.title()} {fault.kind.name} {stage} {tag}"] = fault.excess
      if fault.kind == :buried { found.lifts += fault.excess }
    }
  }

  found
}

fn helps(title: Str, before: Marks, after: Marks) -> Bool {
  after.queries == before.queries
    and after.stops == before.stops
    and after.faults.all((fault, excess) => excess <= (before.faults.get(fault) else 0))
    and before.faults.any(
      (fault, excess) => fault.starts_with(title) and excess > (after.faults.get(fault) else 0)
    )
}

// Puts the new lines in before `row`, in place of the line at `from`.
fn retyped(lines: [Text], from: Int, row: Int, heading: [Text]) -> Text {
  var line = copy lines[from]
  for number in 1..=5 {
    line = line.replace("L{number}: ", "").replace("{number}. ", "")
  }

  var result = List<Text>()
  for at in 0..=lines.size {
    if at == row { result.append(heading.list() + [line]) }
    if at != from and at < lines.size { result.push(lines[at]) }
  }

  result.join("\n")
}

// The sheet after the best move off the pallet that was made from `plans[from]`.
fn best(plans: [Plan], from: Int) -> Text? {
  sheet = typed(plans)
  (lines, pallets) = (sheet.split_text("\n").map(line => "{line}"), checked(sheet)[1..].list())
  rows = List.filled_by(plans.size, at => Int(pallets[at].section.lines[0].number))
  size = plans[from].layers.size
  if size == 1 or pallets[from].verdict() != :faulty { return none }

  var onto = List<Text>(), apart = List<Text>()
  for layer in reverse rows[from]..rows[from] + size {
    for to, plan in plans {
      between = lines[min(rows[from], rows[to])..max(rows[from], rows[to])]
      if to == from or plan.is_chilled() != plans[from].is_chilled() or between.has(route) {
        continue
      }

      if pallets[min(from, to)..=max(from, to)].any(it => it.verdict() == :queried) { continue }
      for level in reverse 0..=plan.layers.size {
        onto.push(retyped(lines, layer, rows[to] + level, []))
      }
    }

    end = rows[from] + size
    has_remark = end < lines.size and lines[end] is "# next" | "Van: 2"
    heading = "Pallet {"ABCDE"[plans.size..=plans.size]}{plans[from].particulars()}"
    apart.push(retyped(lines, layer, if has_remark { end + 1 } else { end }, ["", heading]))
  }

  before = marks(sheet)
  for tried in [onto, apart] {
    helpful = tried.filter(text => helps(pallets[from].title(), before, marks(text)))
    found = helpful.sorted_by(text => (marks(text).faults.size, marks(text).lifts))
    if found.first() is some(text) { return text }
  }

  none
}

// Returns the offers that it compared.
fn compare(plans: [Plan]) -> List<Offer?> {
  sheet = typed(plans)
  offered = offers(checked(sheet), read_cartons(stock))[1..].list()
  for index, offer in offered {
    match offer {
      some(:swap(_)) => continue
      some(:move(move)) => {
        (corrected, _) =
          accept_move(sheet, read_cartons(stock), house, move) else panic("an offer was refused")
        expect best(plans, index) == corrected
      }
      none => expect best(plans, index) is none
    }
  }

  offered
}

test "the move on offer is the one that a slow search finds" (seeds: [u32; 3]) {
  set_time_limit(120s)
  for seed in seeds { _ = compare(drawn(seed)) }
}

test "the drawn sheets have moves of both kinds" {
  set_time_limit(120s)
  var onto = 0, apart = 0
  for seed in 0..200 {
    for offer in compare(drawn(u32(seed))) {
      some(:move(move)) = offer else continue
      if move.to is :new_pallet(_) { apart += 1 } else { onto += 1 }
    }
  }

  expect onto >= 50 and apart >= 50
}

test "it's the same if stops are left off, and no move changes one" (seeds: [u32; 3]) {
  set_time_limit(120s)
  for seed in seeds { _ = compare(in_runs(drawn(seed), seed)) }
}

test "the drawn runs have moves of lines that give no stop" {
  set_time_limit(120s)
  var found = 0
  for seed in 0..200 {
    plans = in_runs(drawn(u32(seed)), u32(seed))
    found += compare(plans).count(
      offer => offer is some(:move(move)) and not plans[move.from - 1].layers[move.layer].gives_stop
    )
  }

  expect found >= 10
}
