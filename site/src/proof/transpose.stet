// Makes a swap in the text that was typed, and takes it back.
import ../notation/catalog { Catalog }
import ../notation/headings { read_label }
import ../notation/section { Line, Section }
import ../notation/sheet { read_sheet }
import ../notation/tokens { Span }
import ../rules/limits { Limits }
import ../rules/swap { Swap }
import ./pallet { load_of }

// Exchanges two layers' lines, so doing it again undoes it. It's none if the new text would be read
// as anything but the same pallets with those two layers swapped, or couldn't be undone exactly.
pub fn exchange(sheet: Str, cartons: Catalog, limits: Limits, index: Size, swap: Swap) -> Text? {
  claim if result is some(corrected) {
    is_corrected(sheet, corrected, cartons, limits, index, swap)
  }

  sections = read_sheet(sheet, cartons, limits.deck())
  corrected = with_lines_swapped(sheet, sections[index], swap)
  var promised = sections.map(load_of)
  promised[index] = swap.applied_to(promised[index])
  reread = read_sheet(corrected, cartons, limits.deck())
  if reread.map(load_of) != promised { return none }

  // The dots of "... 8 flour" would join a label such as "1.", and Undo would leave them there.
  if with_lines_swapped(corrected, reread[index], swap) != sheet { return none }
  corrected
}

// Undo makes the same exchange again. That's never refused, and gives back just what she had typed.
pub proof fn undo_is_exact(
  sheet: Str,
  corrected: Str,
  cartons: Catalog,
  limits: Limits,
  index: Size,
  swap: Swap,
) {
  require exchange(sheet, cartons, limits, index, swap) == corrected
  claim if exchange(corrected, cartons, limits, index, swap) returns undone { undone == sheet }

  before = read_sheet(sheet, cartons, limits.deck()).map(load_of)
  after = read_sheet(corrected, cartons, limits.deck()).map(load_of)
  prove after == before.with_item_at(index, swap.applied_to(before[index]))
  prove swap.applied_to(after[index]) == before[index]
  prove before == after.with_item_at(index, swap.applied_to(after[index]))
}

// Only the two layers' lines have changed, and the new text reads as the same pallets but for that
// swap.
pub spec fn is_corrected(
  sheet: Str,
  corrected: Str,
  cartons: Catalog,
  limits: Limits,
  index: Size,
  swap: Swap,
) -> Bool {
  (before, after) =
    (read_sheet(sheet, cartons, limits.deck()), read_sheet(corrected, cartons, limits.deck()))
  section = before.get(index) else return false
  (lines, load) = (section.layer_lines(), load_of(section))
  swap.lower < swap.upper < load.layers.size
    and lines.size == load.layers.size
    and have_traded_layers(lines[swap.lower], lines[swap.upper], sheet, corrected)
    and after.map(load_of) == before.map(load_of).with_item_at(index, swap.applied_to(load))
}

spec fn have_traded_layers(first: Line, second: Line, sheet: [u8], corrected: [u8]) -> Bool {
  opaque

  first.is_in(sheet)
    and second.is_in(sheet)
    and first.end() < second.offset
    and corrected
      == sheet[..first.offset]
        + with_body(first.text, second.text)
        + sheet[first.end()..second.offset]
        + with_body(second.text, first.text)
        + sheet[second.end()..]
}

// The line keeps its own label and ending.
spec fn with_body(line: Str, other: Str) -> [u8] {
  (own, given) = (read_label(line).body, read_label(other).body)
  line.bytes[..own.start] + other.bytes[given.start..given.end] + line.bytes[own.end..]
}

fn with_lines_swapped(sheet: Str, section: Section, swap: Swap) -> Text {
  proved require section.is_in(sheet)
  require swap.lower < swap.upper
  spec typed = section.layer_lines()
  claim swap.upper < typed.size
    and have_traded_layers(typed[swap.lower], typed[swap.upper], sheet, result)

  lines = section.layer_lines()
  transposed(sheet, lines[swap.lower].body(), lines[swap.upper].body())
}

fn transposed(text: Str, first: Span, second: Span) -> Text {
  require first.start <= first.end <= second.start <= second.end <= text.size

  // The two parts change places, and all that's before, between and after them is as it was.
  spec typed = text.bytes
  claim result.bytes
    == typed[..first.start]
      + typed[second.start..second.end]
      + typed[first.end..second.start]
      + typed[first.start..first.end]
      + typed[second.end..]
  claim result.size == text.size

  between = text[first.end..second.start]
  "{text[..first.start]}{second.of(text)}{between}{first.of(text)}{text[second.end..]}"
}
