import ../notation/cartons { read_cartons }
import ./fixtures { choose, pallets, stock, swapped }
import ./swap_search { best_swap }

test "a layer takes its remark with it, and labels, spaces and line endings stay" {
  before = "Pallet A\r\n  1. 8×Crisps @1 # café  \r\n\r\n# wrap well\r\n2)\ttins x8, stop 1"
  after = "Pallet A\r\n  1. tins x8, stop 1  \r\n\r\n# wrap well\r\n2)\t8×Crisps @1 # café"
  expect swapped(before) == after
}

test "only the chosen pallet changes, though another has the same lines" {
  wrong = "8 crisps stop 1\n8 tins stop 1\n"
  expect swapped("Pallet A\n{wrong}Pallet B\n{wrong}", 1)
    == "Pallet A\n{wrong}Pallet B\n8 tins stop 1\n8 crisps stop 1\n"
}

test "a swap is refused if a mark would change lines when it's undone" {
  sheet = each("1. • 8 crisps @1\n8 tins @1", "1. 8 crisps @1\n... 8 tins @1")
  expect best_swap(pallets(sheet)[0]) is not none and swapped(sheet) is none
}

test "an arrow that starts a layer moves whole" {
  (label, arrow) = (each("", "- ", "1. "), each("->", "-->"))
  expect swapped("{label}{arrow} stop 1: 8 crisps\n8 tins @1")
    == "{label}8 tins @1\n{arrow} stop 1: 8 crisps"
}

const labels: List<Text> = ["", "  ", "\t", "- ", "• ", "N. ", " N)\t", "Layer N: ", "LN "]
const strays: List<Text> = ["", "... ", ": ", "· "]
const endings: List<Text> = ["", "  ", "\r", "\t\r"]

// All that's typed around a layer. The label and the ending stay where they are.
data Trimmings { label: u8, stray: u8?, remark: Text, ending: u8 }

// What stays in front of the layer, and what moves with it. Dots and colons after a number stay.
fn Trimmings.front(self) -> (Text, Text) {
  (label, stray) = (choose(labels, @label), choose(strays, @stray else 0))
  if label.has('N') and stray != "· " { (label + stray, "") } else { (label, stray) }
}

fn Trimmings.body(self, layer: Str) -> Text {
  remark = @remark.char_list().filter(c => not c.is_space()).map(c => "{c}").join("")
  "{@front().1}{layer} # é{remark}"
}

fn Trimmings.line(self, number: Int, body: Str) -> Text {
  "{@front().0.replace("N", "{number}")}{body}{choose(endings, @ending)}"
}

test "a swap moves just two layers and their remarks, and Undo restores every byte" (
  lower: Trimmings,
  upper: Trimmings,
) {
  (crisps, tins) = (lower.body("8×Crisps @1"), upper.body("tins x8, stop 1"))
  (top, middle) = ("8×Crisps @1\nwhat?\nPallet É\n", "\n\n# tins x8, stop 1\n")
  typed = "{top}{lower.line(1, crisps)}{middle}{upper.line(2, tins)}"
  corrected = swapped(typed, 1) else {
    expect lower.stray is not none or upper.stray is not none
    return
  }

  expect corrected == "{top}{lower.line(1, tins)}{middle}{upper.line(2, crisps)}"
  expect exchange(corrected, read_cartons(stock), Limits {}, 1, Swap { lower: 0, upper: 1 })
    == typed
}
