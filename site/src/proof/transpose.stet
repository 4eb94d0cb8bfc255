// Offers a pallet's swap, and makes it in the text that was typed.
import ../notation/cartons { Entry }
import ../notation/sheet { Section, read_sheet }
import ../notation/tokens { Span }
import ../rules/limits { Limits }
import ../rules/swap { Swap, brings_no_fault, suggest }
import ./pallet { Pallet, load_of }

// A queried line may be a layer, and nothing could be promised about what a swap would do to it.
pub fn offer(pallet: Pallet) -> Swap? {
  claim if result is some(swap) { brings_no_fault(swap, pallet.load, pallet.limits) }
  claim if pallet.verdict() == :queried { result is none }

  if pallet.verdict() == :faulty { suggest(pallet.load, pallet.limits) } else { none }
}

// Returns the sheet with the swap made in the section at `index`, or none if it isn't on offer.
pub fn accept(sheet: Str, cartons: [Entry], limits: Limits, index: Size, swap: Swap) -> Text? {
  pallet = Pallet(try read_sheet(sheet, cartons, limits.deck()).get(index), limits)
  if offer(pallet) == swap { exchange(sheet, cartons, limits, index, swap) } else { none }
}

// Exchanges two layers' lines, so doing it again undoes it. It's none if the new text would be read
// as anything but the same pallets with those two layers swapped, or couldn't be undone exactly.
pub fn exchange(sheet: Str, cartons: [Entry], limits: Limits, index: Size, swap: Swap) -> Text? {
  sections = read_sheet(sheet, cartons, limits.deck())
  corrected = with_lines_swapped(sheet, sections[index], swap)
  var promised = sections.map(load_of)
  promised[index] = swap.applied_to(promised[index])
  reread = read_sheet(corrected, cartons, limits.deck())
  if reread.map(load_of) != promised { return none }

  // The dots of "... 8 flour" would join a label such as "1.", and Undo would leave them there.
  if with_lines_swapped(corrected, reread[index], swap) != sheet { return none }
  corrected
}

fn with_lines_swapped(sheet: Str, section: Section, swap: Swap) -> Text {
  lines = section.layer_lines()
  transposed(sheet, lines[swap.lower].body(), lines[swap.upper].body())
}

fn transposed(text: Str, first: Span, second: Span) -> Text {
  require first.start <= first.end <= second.start <= second.end <= text.size

  // The two parts change places, and all that's before, between and after them is as it was.
  spec typed = text.bytes
  claim result.bytes
    == typed[..first.start]
      + typed[second.start..second.end]
      + typed[first.end..second.start]
      + typed[first.start..first.end]
      + typed[second.end..]
  claim result.size == text.size

  between = text[first.end..second.start]
  "{text[..first.start]}{second.of(text)}{between}{first.of(text)}{text[second.end..]}"
}
