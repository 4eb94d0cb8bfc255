// Remembers the swaps and moves that were accepted, so that the margin can undo them out of turn.
import ../notation/catalog { Catalog }
import ../notation/section { Meaning }
import ../notation/sheet { read_sheet }
import ../rules/limits { Limits }
import ../rules/swap { Swap }
import ./pallet { Pallet }
import ./relocate { Moved }
import ./transpose { exchange }

// Pallets are known by their present places among the sheet's sections.
pub type Change = swap(pallet: Size, swap: Swap) | move(Moved)

// The first is the one whose margin offered it.
fn Change.pallets(self) -> List<Size> {
  match self {
    :swap(pallet, _) => [pallet]
    :move(moved) => [moved.from, moved.to]
  }
}

fn Change.new_pallet(self) -> Size? {
  if self is :move(moved) and moved.made_pallet() { moved.to } else { none }
}

fn Change.renumbered(self, place: fn(Size) -> Size) -> Change {
  match self {
    :swap(pallet, swap) => :swap(place(pallet), swap)
    :move(moved) => :move(Moved { ..moved, from: place(moved.from), to: place(moved.to) })
  }
}

// The earliest comes first.
pub data Changes { made: List<Change> = [] }

pub fn Changes.followed_by(self, change: Change) -> Changes {
  added = change.new_pallet() else return Changes { made: @made + [change] }
  earlier = @made.map(it => it.renumbered(at => if at < added { at } else { at + 1 }))
  Changes { made: earlier + [change] }
}

// The change that this pallet's margin offers to undo.
pub fn Changes.latest(self, pallet: Size) -> Change? { @made[try @find_latest(pallet)] }

fn Changes.find_latest(self, pallet: Size) -> Size? {
  at = try @made.find_last_where(change => change.pallets()[0] == pallet)
  own = @made[at].pallets()
  if @made[at + 1..].any(later => later.pallets().any(it => own.has(it))) { none } else { at }
}

// Returns the sheet without that change, and the changes that it keeps.
pub fn Changes.undo(
  self,
  pallet: Size,
  sheet: Str,
  cartons: Catalog,
  limits: Limits,
) -> (Text, Changes)? {
  var kept = @made
  change = kept.remove(try @find_latest(pallet))
  if change.new_pallet() is some(gone) {
    kept = kept.map(it => it.renumbered(at => if at < gone { at } else { at - 1 }))
  }

  undone = match change {
    :swap(_, swap) =>
      exchange(sheet, cartons, limits, pallet, swap) else panic("a swap can be made again")
    :move(moved) => moved.taken_back(read_sheet(sheet, cartons, limits.deck()))
  }

  (undone, Changes { made: kept })
}

// Typing on a pallet is a later change that the margin can't undo, so it ends the offer for all the
// earlier ones, and for those that they stand in the way of.
pub fn Changes.after_typing(self, before: [Pallet], after: [Pallet]) -> Changes {
  var places = places_kept(before, after), kept = List<Change>()
  for _, change in reverse @made {
    own = change.pallets()
    now = own.filter_map(pallet => places[pallet])

    // Undoing a new pallet gives the lines below it back to the old one, so none may come between.
    if now.size == own.size
        and (change.new_pallet() is none or now[1] - now[0] == own[1] - own[0]) {
      kept.push(change.renumbered(pallet => now[if pallet == own[0] { 0 } else { 1 }]))
    } else {
      for pallet in own { places[pallet] = none }
    }
  }

  Changes { made: kept.reversed() }
}

// Where each section is after the typing, if it has the same route, and its lines are typed and
// read as they were. Pallets may have been added or deleted, so the sections are matched up from
// the top and then from the end.
fn places_kept(before: [Pallet], after: [Pallet]) -> List<Size?> {
  (earlier, later) = (before.map(as_typed), after.map(as_typed))
  top = earlier.common_prefix(later).size
  end = earlier[top..].common_suffix(later[top..]).size
  List.filled_by(earlier.size, at => {
    is_in_step = earlier.size == later.size and earlier[at] == later[at]
    is_kept = at < top or at >= earlier.size - end or is_in_step
    if not is_kept { return none }
    some(Size(if at < top { at } else { at + later.size - earlier.size }))
  })
}

fn as_typed(pallet: Pallet) -> (List<(Text, Meaning)>, List<Text>) {
  section = pallet.section
  (section.lines.map(line => (line.text, line.meaning)), section.route.map(stop => stop.text))
}
