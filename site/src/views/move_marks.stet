// The proofreader's marks for a move: "tr" in the margin to offer it, a caret where the line would
// go, and "stet" to put it back.
import ../desk
import ../proof/pallet { Pallet }
import ../proof/relocate { Move, Moved }
import ../rules/move { without_layer }
import ./offer_notes { MadeNote, OfferNote, benefit }

pub view MoveOffer(pallet: Pallet, move: Move, on.accept) {
  line = pallet.line_of(move.layer).number
  left = without_layer(pallet.load, move.layer).faults(pallet.limits)

  <OfferNote meaning="Transfer" change="move of line {line}" on.accept={on.accept()}>
    "Move line {line} to {destination(move)}? {benefit(pallet, left.size)}"
  </OfferNote>
}

fn destination(move: Move) -> Text {
  :onto(index, level) = move.to else return "a new pallet"
  target = desk.pallets[index]
  if level == 0 { return "{target.title()}, at the bottom" }
  "{target.title()}, on top of line {target.line_of(level - 1).number}"
}

// What each caret says, by the number of the line that it's under.
live carets = {
  var found = Map<Int, List<Text>>()
  pallets = desk.pallets
  for offer in desk.on_offer {
    some(:move(move)) = offer else continue
    line = pallets[move.from].line_of(move.layer).number
    pallet = if move.to is :new_pallet(name) { ", on a new Pallet {name}" } else { "" }
    under = move.to.follows(pallets[move.host()].section)
    found.get_or_insert(under, []).push("Line {line} would go here{pallet}")
  }

  found
}

pub view Carets(line: Int) {
  if @carets.get(line) is some(sayings) {
    for saying in sayings { <p class="caret">{saying}</p> }
  }
}

// This stays with the pallet that the layer left, since the other may be pages away.
pub view MoveMade(moved: Moved, on.undo) {
  target = desk.pallets[moved.to]
  line = target.line_of(moved.level).number

  <MadeNote change="move to line {line}" on.undo={on.undo()}>
    "You moved a layer to {target.title()}, where it's line {line}."
  </MadeNote>
}
