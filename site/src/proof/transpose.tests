import ../notation/cartons { read_cartons }
import ./fixtures { pallets, stock }

fn accepted(sheet: Str, index: Size = 0) -> Text? {
  accept(sheet, read_cartons(stock), Limits {}, index, try offer(pallets(sheet)[index]))
}

test "a layer takes its remark with it, and labels, spaces and line endings stay" {
  before = "Pallet A\r\n  1. 8×Crisps @1 # café  \r\n\r\n# wrap well\r\n2)\ttins x8, stop 1"
  after = "Pallet A\r\n  1. tins x8, stop 1  \r\n\r\n# wrap well\r\n2)\t8×Crisps @1 # café"
  expect accepted(before) == after
}

test "only the chosen pallet changes, though another has the same lines" {
  wrong = "8 crisps stop 1\n8 tins stop 1\n"
  expect accepted("Pallet A\n{wrong}Pallet B\n{wrong}", 1)
    == "Pallet A\n{wrong}Pallet B\n8 tins stop 1\n8 crisps stop 1\n"
}

expect accepted("8 crisps stop 1\n8 tins stop 1\n8 anvils stop 1") is none

test "a swap that's no longer on offer is refused" {
  swap = Swap { lower: 0, upper: 1 }
  expect accept("8 tins stop 1\n8 crisps stop 1", read_cartons(stock), Limits {}, each(0, 1), swap)
    is none
}

type Goods = tins | pasta | crisps
type Cartons = Int where 1 <= it <= 12
type EarlyStop = Int where 1 <= it <= 3

// Each fault, known by the text of its line and not by its position.
fn faults_by_text(sheet: Str) -> Map<Text, Int> {
  pallet = pallets(sheet)[0]
  Map.of(pallet.faults, fault => {
    line = fault.layer.map(at => pallet.line_of(at).text) else ""
    place = "{fault.stage.stop() else 0} {fault.stage is :rebuilt(_)}"
    ("{fault.kind.name} {place} {line}", fault.excess)
  })
}

test "accepting swaps keeps every line, and adds no fault" (
  layers: [(Cartons, Goods, EarlyStop); 5],
) {
  var lines = List<Text>()
  for tag, (count, goods, stop) in layers {
    lines.push("{count} {goods.name} stop {stop} # tag {tag}")
  }

  var sheet = lines.join("\n")
  while offer(pallets(sheet)[0]) is not none {
    before = faults_by_text(sheet)
    sheet = accepted(sheet) else panic("an offer was refused")
    expect sheet.lines().sorted().join("\n") == lines.sorted().join("\n")
    expect faults_by_text(sheet) != before
    for fault, excess in faults_by_text(sheet) { expect excess <= (before.get(fault) else 0) }
  }
}
