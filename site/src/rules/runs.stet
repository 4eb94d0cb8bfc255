// A layer whose line gives no stop takes that of the layer it stands on. Swaps and moves never
// write a stop in, so they have to leave each such layer on one that has the right stop.
import ./stack { Layer, Stop }
import ./visit { Position }

// The `carried` layers give no stop. None can be carried to a position that's `after_route`.
pub data Runs { carried: List<Position> = [], after_route: List<Position> = [] }

// Whether a line that gave no stop would get this one, if it stood on the stack at `level`.
pub fn carries_to(stack: [Layer], level: Position, stop: Stop) -> Bool {
  0 < level <= stack.size and stack[level - 1].stop == stop
}

// Whether the layer above this one would keep its stop without it.
pub fn Runs.can_spare(self, stack: [Layer], at: Position) -> Bool {
  above = stack.get(at + 1) else return true
  not @carried.has(at + 1) or carries_to(stack, at, above.stop)
}
