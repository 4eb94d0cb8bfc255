// What the searches for a swap and for a move have in common.
import ./faults { Fault }

// Every swap and move is tried at every keystroke, which is too slow for a long sheet that has lost
// its headings. No real pallet has so many layers.
pub const most_layers_searched = 24

// No fault is new or worse, and at least one is gone or eased.
pub fn is_improvement(before: [Fault], after: [Fault]) -> Bool {
  after.all(fault => fault.is_among(before)) and before.any(fault => not fault.is_among(after))
}

// Of two changes that leave as many faults, the better leaves the driver less to lift.
pub fn layers_to_lift(faults: [Fault]) -> Int {
  faults.filter(fault => fault.kind == :buried).sum(fault => fault.excess)
}
