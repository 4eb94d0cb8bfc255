import ../notation/cartons { read_cartons }
import ./move_model { checked, drawn_sheet, house, stock }
import ./offers { accept, offers }

data Draft { text: Text, changes: Changes = Changes {} }

// Returns false if that pallet is offered nothing.
fn Draft.accept(edit self, pallet: Size) -> Bool {
  entries = read_cartons(stock)
  (text, change) = match offers(checked(@text), entries)[pallet] {
    none => return false
    some(:swap(swap)) => {
      swapped = exchange(@text, entries, house, pallet, swap) else return false
      (swapped, Change.swap(pallet, swap))
    }
    some(:move(move)) => {
      (corrected, moved) = accept(@text, entries, house, move) else panic("an offer was refused")
      (corrected, Change.move(moved))
    }
  }

  self = Draft { text, changes: @changes.followed_by(change) }
  true
}

fn Draft.undo(edit self, pallet: Size) -> Bool {
  (text, changes) = @changes.undo(pallet, @text, read_cartons(stock), house) else return false
  self = Draft { text, changes }
  true
}

// The pallets whose margins offer to undo something.
fn Draft.undoable(self) -> List<Size> {
  all = List.filled_by(checked(@text).size, at => Size(at))
  all.filter(pallet => @changes.latest(pallet) is not none)
}

const top = "Route: Deli, Inn\n"
const wrong = "4 pasta for Inn\n6 tins for Deli\n"
const swappable = "4 tins for Deli\n4 tins for Inn\n"

test "a move can't be undone until a later one to the same pallet has been" {
  typed = "{top}Pallet A\n{wrong}Pallet B\n{wrong}Pallet C\n6 tins for Inn\n"
  var draft = Draft { text: typed }
  expect draft.accept(1) and draft.undoable() == [1]
  expect draft.accept(2) and draft.undoable() == [2] and not draft.undo(1)
  expect draft.undo(2) and draft.undoable() == [1]
  expect draft.undo(1) and draft.text == typed and draft.undoable() == []
}

test "changes follow their pallets as a new one comes and goes" {
  typed = "{top}Pallet A frozen\n{wrong}Pallet B\n{swappable}"
  var draft = Draft { text: typed }
  expect draft.accept(2) and draft.accept(1) and draft.undoable() == [1, 3]
  expect draft.undo(1) and draft.undoable() == [2]
  expect draft.text == typed.replace(swappable, "4 tins for Inn\n4 tins for Deli\n")
}

// Each pallet's layers as they're typed, by its title.
fn by_heading(text: Str) -> Map<Text, List<Text>> {
  Map.of(checked(text), it => (it.title(), it.section.layer_lines().map(line => line.text)))
}

test "whatever is accepted and undone, in any order, undoing the rest restores every byte" (
  seed: u32,
  steps: [(u8, u8); 16],
) {
  set_time_limit(120s)
  var draft = Draft { text: drawn_sheet(seed) }
  for turn, (kind, pick) in steps {
    pallet = Size((Int(pick) + turn) % checked(draft.text).size)
    if (Int(kind) + turn) % 4 < 3 {
      _ = draft.accept(pallet)
    } else {
      before = by_heading(draft.text)
      own = draft.changes.latest(pallet)?.pallets() else []
      others = before.keys().filter(title => not own.any(at => before.keys()[at] == title))
      _ = draft.undo(pallet)
      for title in others {
        expect by_heading(draft.text).get(title) == before.get(title)
      }
    }
  }

  while draft.undoable().first() is some(pallet) { expect draft.undo(pallet) }
  expect draft.text == drawn_sheet(seed) and draft.changes.made.is_empty()
}
