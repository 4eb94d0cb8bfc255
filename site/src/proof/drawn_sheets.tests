// Draws sheets of four pallets at random, under limits that are tight enough for many to need a
// move. Each layer's remark is a tag, by which a test can follow it.
import random
import ../rules/limits { Limits }
import ./fixtures { choose, pallets }
import ./pallet { Pallet }

pub const stock = """
  tins 400x300x200 10kg holds 100kg
  pasta 400x300x300 5kg holds 12kg
  oil 300x200x250 9kg holds 30kg
  foam 400x300x100 0kg holds 2kg
  """

pub const house = Limits { max_height: 1100, max_kg: 280 }

pub fn checked(sheet: Str) -> List<Pallet> { pallets(sheet, cartons: stock, limits: house) }

pub data Goods { count: Int, carton: Int, stop: Int, label: Int, gives_stop: Bool = true }
pub data Plan { above: Int, deck: Int, temperature: Int, layers: List<Goods> }

// Generated values lean toward the first of each choice, which would seldom need a move.
pub fn drawn(seed: u32) -> List<Plan> {
  var rng = random.new(seed)
  List.filled_by(4, _ => Plan {
    above: rng.below(60),
    deck: rng.below(60),
    temperature: rng.below(60),
    layers: List.filled_by(1 + rng.below(5), _ => Goods {
      count: rng.below(60),
      carton: rng.below(60),
      stop: rng.below(60),
      label: rng.below(60),
    }),
  })
}

// The same sheet, with the stop left off about half of the layers that stand on another.
pub fn in_runs(plans: [Plan], seed: u32) -> List<Plan> {
  var rng = random.new(Int(seed) + 1), shortened = plans.list()
  for edit plan in shortened {
    for row in 1..plan.layers.size { plan.layers[row].gives_stop = rng.below(2) == 0 }
  }

  shortened
}

pub fn drawn_sheet(seed: u32, has_runs: Bool) -> Text {
  typed(if has_runs { in_runs(drawn(seed), seed) } else { drawn(seed) })
}

pub const route = "Route: Corner Deli, Inn, School"

fn Goods.line(self, number: Int, tag: Str) -> Text {
  label = choose(["", "", "", "{number}. ", "  - ", "\t• L{number}: "], @label)
  count = choose(["8", "6", "10", "4", "8", "9", "12", "8", "6", "8"], @count)
  carton = choose(["tins", "pasta", "tins", "oil", "pasta", "foam"], @carton)
  stop = choose(["Deli", "Inn", "School", "Inn", "Corner", "stop 1"], @stop)
  "{label}{count} {carton}{if @gives_stop { " for {stop}" } else { "" }} # tag {tag}"
}

pub fn Plan.particulars(self) -> Text {
  choose(["", "", " euro", " 1000x1200"], @deck)
    + choose(["", "", "", " ambient", "", " chilled"], @temperature)
}

pub fn Plan.is_chilled(self) -> Bool { @particulars().ends_with("chilled") }

const names = ["A", "B", "C", "D"]

pub fn typed(plans: [Plan]) -> Text {
  var lines: List<Text> = [route]
  for at, plan in plans {
    lines.push(
      choose(["", "", "# next", "", "Van: 2", "", "", "", "", "", route, "what?"], plan.above)
    )
    lines.push("Pallet {names[at]}{plan.particulars()}")
    for row, goods in plan.layers { lines.push(goods.line(row + 1, "{at}.{row}")) }
  }

  lines.join("\n")
}
