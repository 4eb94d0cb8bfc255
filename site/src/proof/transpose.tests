import ../notation/cartons { read_cartons }
import ../rules/early_stops { EarlyStop }
import ./fixtures { Cartons, Goods, choose, pallets, stock }

fn accepted(sheet: Str, index: Size = 0) -> Text? {
  accept(sheet, read_cartons(stock), Limits {}, index, try offer(pallets(sheet)[index]))
}

test "a layer takes its remark with it, and labels, spaces and line endings stay" {
  before = "Pallet A\r\n  1. 8×Crisps @1 # café  \r\n\r\n# wrap well\r\n2)\ttins x8, stop 1"
  after = "Pallet A\r\n  1. tins x8, stop 1  \r\n\r\n# wrap well\r\n2)\t8×Crisps @1 # café"
  expect accepted(before) == after
}

test "only the chosen pallet changes, though another has the same lines" {
  wrong = "8 crisps stop 1\n8 tins stop 1\n"
  expect accepted("Pallet A\n{wrong}Pallet B\n{wrong}", 1)
    == "Pallet A\n{wrong}Pallet B\n8 tins stop 1\n8 crisps stop 1\n"
}

expect accepted("8 crisps stop 1\n8 tins stop 1\n8 anvils stop 1") is none

test "a swap that's no longer on offer is refused" {
  swap = Swap { lower: 0, upper: 1 }
  expect accept("8 tins stop 1\n8 crisps stop 1", read_cartons(stock), Limits {}, each(0, 1), swap)
    is none
}

test "a swap is refused if a mark would change lines when it's undone" {
  sheet = each("1. • 8 crisps @1\n8 tins @1", "1. 8 crisps @1\n... 8 tins @1")
  expect offer(pallets(sheet)[0]) is not none and accepted(sheet) is none
}

test "an arrow that starts a layer moves whole" {
  (label, arrow) = (each("", "- ", "1. "), each("->", "-->"))
  expect accepted("{label}{arrow} stop 1: 8 crisps\n8 tins @1")
    == "{label}8 tins @1\n{arrow} stop 1: 8 crisps"
}

const labels: List<Text> = ["", "  ", "\t", "- ", "• ", "N. ", " N)\t", "Layer N: ", "LN "]
const strays: List<Text> = ["", "... ", ": ", "· "]
const endings: List<Text> = ["", "  ", "\r", "\t\r"]

// All that's typed around a layer. The label and the ending stay where they are.
data Trimmings { label: u8, stray: u8?, remark: Text, ending: u8 }

// What stays in front of the layer, and what moves with it. Dots and colons after a number stay.
fn Trimmings.front(self) -> (Text, Text) {
  (label, stray) = (choose(labels, @label), choose(strays, @stray else 0))
  if label.has('N') and stray != "· " { (label + stray, "") } else { (label, stray) }
}

fn Trimmings.body(self, layer: Str) -> Text {
  remark = @remark.char_list().filter(c => not c.is_space()).map(c => "{c}").join("")
  "{@front().1}{layer} # é{remark}"
}

fn Trimmings.line(self, number: Int, body: Str) -> Text {
  "{@front().0.replace("N", "{number}")}{body}{choose(endings, @ending)}"
}

test "a swap moves just two layers and their remarks, and Undo restores every byte" (
  lower: Trimmings,
  upper: Trimmings,
) {
  (crisps, tins) = (lower.body("8×Crisps @1"), upper.body("tins x8, stop 1"))
  (top, middle) = ("8×Crisps @1\nwhat?\nPallet É\n", "\n\n# tins x8, stop 1\n")
  typed = "{top}{lower.line(1, crisps)}{middle}{upper.line(2, tins)}"
  corrected = accepted(typed, 1) else {
    expect lower.stray is not none or upper.stray is not none
    return
  }

  expect corrected == "{top}{lower.line(1, tins)}{middle}{upper.line(2, crisps)}"
  expect exchange(corrected, read_cartons(stock), Limits {}, 1, Swap { lower: 0, upper: 1 })
    == typed
}

// Each fault, known by the text of its line and not by its position.
fn faults_by_text(sheet: Str) -> Map<Text, Int> {
  pallet = pallets(sheet)[0]
  Map.of(pallet.faults, fault => {
    line = fault.layer.map(at => pallet.line_of(at).text) else ""
    place = "{fault.stage.stop() else 0} {fault.stage is :rebuilt(_)}"
    ("{fault.kind.name} {place} {line}", fault.excess)
  })
}

test "accepting swaps keeps every line, and adds no fault" (
  layers: [(Cartons, Goods, EarlyStop); 5],
) {
  var lines = List<Text>()
  for tag, (count, goods, stop) in layers {
    lines.push("{count} {goods.name} stop {stop} # tag {tag}")
  }

  var sheet = lines.join("\n")
  while offer(pallets(sheet)[0]) is not none {
    before = faults_by_text(sheet)
    sheet = accepted(sheet) else panic("an offer was refused")
    expect sheet.lines().sorted().join("\n") == lines.sorted().join("\n")
    expect faults_by_text(sheet) != before
    for fault, excess in faults_by_text(sheet) { expect excess <= (before.get(fault) else 0) }
  }
}

test "a swap that would change a layer's stop, or leave it with none, isn't offered" {
  sheet = each(
    // The tins would be the first layer.
    "8 crisps @1\n8 tins",
    // The tins would stand on those for stop 2.
    "8 tins @2\n8 crisps @1\n8 tins",
    // The tins would come just after the route.
    "Route: Inn\n8 tins @1\nRoute: Inn\n8 crisps @1\n8 tins",
  )
  pallet = pallets(sheet)[0]
  expect pallet.verdict() == :faulty and offer(pallet) is none and needs_stops_written(pallet)
  expect offer(pallets("{sheet} @1")[0]) is not none
}

test "a swap isn't offered if it would change the stop of a layer that stays where it is" {
  // With the first and the last exchanged, the middle one would be for stop 2.
  expect accepted("8 tins @1\ntins x8 @1\n8 tins @2") == "8 tins @2\ntins x8 @1\n8 tins @1"
  expect accepted("8 tins @1\ntins x8\n8 tins @2") is none
}

test "the best swap that keeps every stop is offered, and may move the line that gives one" {
  expect accepted("8 tins @1\n8 crisps @1\n8 pasta") == "8 tins @1\n8 pasta\n8 crisps @1"
  expect accepted("8 crisps @1\n8 tins\n8 pasta @1") == "8 pasta @1\n8 tins\n8 crisps @1"
}

type Gap = remark | route

// The slow model types each swap out, and reads the sheet again.
test "a swap is said to keep every stop just when its text does, and an offer is never refused" (
  layers: [(Goods, EarlyStop, Bool, Gap?); 5],
) {
  var lines: List<Text> = ["Route: Deli, Inn, School, Hotel"]
  for at, (goods, stop, gives_stop, gap) in layers {
    if gap is some(kind) {
      lines.push(if kind == :route { copy lines[0] } else { "# wrap" })
    }

    needs_stop = at == 0 or gap == :route
    lines.push("8 {goods.name}{if gives_stop or needs_stop { " stop {stop}" } else { "" }}")
  }

  sheet = lines.join("\n")
  pallet = pallets(sheet)[0]
  for upper in 0..5 {
    for lower in 0..upper {
      var typed = copy lines
      typed.swap(pallet.line_of(lower).number - 1, pallet.line_of(upper).number - 1)
      swap = Swap { lower, upper }
      expect swap.keeps_stops(pallet.load, pallet.runs())
        == (pallets(typed.join("\n"))[0].load == swap.applied_to(pallet.load))
    }
  }

  expect (accepted(sheet) is none) == (offer(pallet) is none)
}
