import ../notation/cartons { read_cartons }
import ./drawn_sheets { checked, drawn_sheet, house, stock }
import ./offers { accept_move, offers }

data Draft { text: Text, changes: Changes = Changes {} }

// Returns false if that pallet is offered nothing, or if its swap is refused.
fn Draft.accept(edit self, pallet: Size) -> Bool {
  entries = read_cartons(stock)
  (text, change) = match offers(checked(@text), entries)[pallet] {
    none => return false
    some(:swap(swap)) => {
      swapped = exchange(@text, entries, house, pallet, swap) else return false
      (swapped, Change.swap(pallet, swap))
    }
    some(:move(move)) => {
      (corrected, moved) =
        accept_move(@text, entries, house, move) else panic("an offer was refused")
      (corrected, Change.move(moved))
    }
  }

  self = Draft { text, changes: @changes.followed_by(change) }
  true
}

fn Draft.undo(edit self, pallet: Size) -> Bool {
  (text, changes) = @changes.undo(pallet, @text, read_cartons(stock), house) else return false
  self = Draft { text, changes }
  true
}

fn Draft.retype(edit self, old_text: Str, new_text: Str) {
  text = @text.replace(old_text, new_text)
  self = Draft { text, changes: @changes.after_typing(checked(@text), checked(text)) }
}

// The pallets whose margins offer to undo something.
fn Draft.undoable(self) -> List<Size> {
  all = List.filled_by(checked(@text).size, at => Size(at))
  all.filter(pallet => @changes.latest(pallet) is not none)
}

const top = "Route: Deli, Inn\n"
const wrong = "4 pasta for Inn\n6 tins for Deli\n"
const swappable = "4 tins for Deli\n4 tins for Inn\n"

test "a move can't be undone until a later one to the same pallet has been" {
  typed = "{top}Pallet A\n{wrong}Pallet B\n{wrong}Pallet C\n6 tins for Inn\n"
  var draft = Draft { text: typed }
  expect draft.accept(1) and draft.undoable() == [1]
  expect draft.accept(2) and draft.undoable() == [2] and not draft.undo(1)
  expect draft.undo(2) and draft.undoable() == [1]
  expect draft.undo(1) and draft.text == typed and draft.undoable() == []
}

test "changes follow their pallets as a new one comes and goes" {
  typed = "{top}Pallet A frozen\n{wrong}Pallet B\n{swappable}"
  var draft = Draft { text: typed }
  expect draft.accept(2) and draft.accept(1) and draft.undoable() == [1, 3]
  expect draft.undo(1) and draft.undoable() == [2]
  expect draft.text == typed.replace(swappable, "4 tins for Inn\n4 tins for Deli\n")
}

const spare = "Pallet X frozen\n4 oil for Inn\n"
const three = "{top}Pallet A\n{wrong}{spare}Pallet B\n6 tins for Inn\n"

test "typing on other pallets is kept when a move is undone" {
  (old_text, new_text, pallet) = each(
    ("4 oil", "5 oil", 1),
    ("4 oil", "4 oyl", 1),
    (spare, "", 1),
    (spare, "{spare}Pallet Y\n", 1),
    ("Pallet A", "# early\nPallet Y\nPallet Z\nPallet A", 3),
  )

  var draft = Draft { text: three }
  expect draft.accept(1)
  draft.retype(old_text, new_text)
  expect draft.undoable() == [pallet] and draft.undo(pallet)
  expect draft.text == three.replace(old_text, new_text)
}

test "typing on either pallet, or on their route, ends the offer to undo a move" {
  (old_text, new_text) = each(
    ("4 pasta", "5 pasta"),
    ("6 tins for Inn", "6 tins for Inn # x"),
    ("Pallet B", "Pallet B euro"),
    ("Deli, Inn", "Inn, Deli"),
    (spare, "{spare}Route: Inn, Deli\n"),
    ("Pallet X", "Pallet B"),
  )

  var draft = Draft { text: three }
  expect draft.accept(1)
  draft.retype(old_text, new_text)
  expect draft.undoable() == []
}

test "a swap isn't undone once its lines read differently, though they're typed the same" {
  // The second Route line has to be just like the first, or the layer under it is queried.
  var draft = Draft { text: "{top}Pallet A\n4 tins for Deli\n{top}4 tins for Inn" }
  expect draft.accept(1) and draft.undoable() == [1]
  draft.retype("{top}Pallet A", "Route 7: Deli, Inn\nPallet A")
  expect draft.undoable() == []
}

test "a move that can no longer be undone holds an earlier one in place" {
  var draft = Draft { text: "{top}Pallet A\n{wrong}Pallet B\n{wrong}Pallet C\n6 tins for Inn\n" }
  expect draft.accept(1) and draft.accept(2)
  draft.retype("Pallet B", "Pallet B # door")
  expect draft.undoable() == []
}

test "a new pallet isn't undone once another has been typed just above it" {
  var draft = Draft { text: "{top}Pallet A\n{wrong}Route: Inn\n" }
  expect draft.accept(1) and draft.undoable() == [1]
  draft.retype("Pallet B", "{spare}Pallet B")
  expect draft.undoable() == []
}

// Each pallet's layers as they're typed, by its title.
fn by_heading(text: Str) -> Map<Text, List<Text>> {
  Map.of(checked(text), it => (it.title(), it.section.layer_lines().map(line => line.text)))
}

test "whatever is accepted and undone, in any order, undoing the rest restores every byte" (
  seed: u32,
  steps: [(u8, u8); 16],
) {
  set_time_limit(120s)
  sheet = drawn_sheet(seed, each(false, true))
  var draft = Draft { text: sheet }
  for turn, (kind, pick) in steps {
    pallet = Size((Int(pick) + turn) % checked(draft.text).size)
    if (Int(kind) + turn) % 4 < 3 {
      _ = draft.accept(pallet)
    } else {
      before = by_heading(draft.text)
      own = draft.changes.latest(pallet)?.pallets() else []
      others = before.keys().filter(title => not own.any(at => before.keys()[at] == title))
      _ = draft.undo(pallet)
      for title in others {
        expect by_heading(draft.text).get(title) == before.get(title)
      }
    }
  }

  while draft.undoable().first() is some(pallet) { expect draft.undo(pallet) }
  expect draft.text == sheet and draft.changes.made.is_empty()
}
