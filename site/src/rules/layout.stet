// A sheet says how many cartons are in a layer, but not how they lie. This finds the pattern that a
// loader would use: plain rows, with some rows turned a quarter if that overhangs less.
import ./units { Count, Footprint, Length }

// Rows of cartons that all face one way. Each carton takes `along` of its row, and is `deep`.
data Block { count: Size, per_row: Size, along: Length, deep: Length }

fn Block.rows(self) -> Int {
  if @count == 0 { 0 } else { @count.ceil_div(@per_row) }
}

fn Block.span(self) -> Int { min(@count, @per_row) * @along }

// The rows run along the pallet, or across it if the layout `is_crosswise`.
pub type Layout { straight: Block, turned: Block, is_crosswise: Bool }

pub fn Layout.count(self) -> Int { @straight.count + @turned.count }

pub fn Layout.footprint(self) -> Footprint {
  span = max(@straight.span(), @turned.span())
  depth = @straight.rows() * @straight.deep + @turned.rows() * @turned.deep
  if @is_crosswise { return Footprint { length: depth, width: span } }
  Footprint { length: span, width: depth }
}

// The widths of the cartons that make the layer's outline, from the pallet's side or from its end.
pub fn Layout.faces(self, is_from_end: Bool) -> List<Int> {
  if is_from_end != @is_crosswise {
    return List.filled(@straight.rows(), Int(@straight.deep))
      + List.filled(@turned.rows(), Int(@turned.deep))
  }

  widest = if @straight.span() >= @turned.span() { @straight } else { @turned }
  List.filled(min(widest.count, widest.per_row), Int(widest.along))
}

// Where one carton lies, measured from a corner of its layer's footprint.
pub data Spot { x: Int, y: Int, length: Int, width: Int }

pub fn Spot.flipped(self) -> Spot { Spot { x: @y, y: @x, length: @width, width: @length } }

pub fn Layout.spots(self) -> List<Spot> {
  span = max(@straight.span(), @turned.span())
  var spots = List<Spot>(), y = 0
  for block in [@straight, @turned] {
    for row in 0..block.rows() {
      in_row = min(block.per_row, block.count - row * block.per_row)
      inset = (span - in_row * block.along) / 2
      for place in 0..in_row {
        spot = Spot { x: inset + place * block.along, y, length: block.along, width: block.deep }
        spots.push(if @is_crosswise { spot.flipped() } else { spot })
      }

      y += block.deep
    }
  }

  spots
}

// The least overhang comes first, then plain rows, and then the most compact shape.
fn Layout.rank(self, deck: Footprint) -> (Int, Bool, Int, Int) {
  footprint = @footprint()
  overhang = footprint.overhang(deck)
  (max(overhang, 0), @straight.count > 0 and @turned.count > 0, overhang, footprint.area())
}

pub fn arrange(count: Count, length: Length, width: Length, deck: Footprint) -> Layout {
  claim result.count() == count

  var best = in_rows(count, count, length, width, length)
  for per_row in 1..=count {
    for side in [length, width] {
      found = best_within(per_row * side, count, length, width, deck)
      if found.rank(deck) < best.rank(deck) { best = found }
    }
  }

  best
}

// The best layout whose rows are no longer than `span`, which has room for at least one carton.
fn best_within(span: Size, count: Count, length: Length, width: Length, deck: Footprint) -> Layout {
  claim result.count() == count

  per_row = span / length
  most_rows = if per_row == 0 { 0 } else { count.ceil_div(per_row) }
  fewest_rows = if span < width { most_rows } else { 0 }
  var best = in_rows(count, min(most_rows * per_row, count), length, width, span)
  for rows in fewest_rows..=most_rows {
    lengthwise = in_rows(count, min(rows * per_row, count), length, width, span)
    crosswise = Layout { ..lengthwise, is_crosswise: true }
    if lengthwise.rank(deck) < best.rank(deck) { best = lengthwise }
    if crosswise.rank(deck) < best.rank(deck) { best = crosswise }
  }

  best
}

// Lays `straight` of the cartons end to end, and the rest side by side.
fn in_rows(count: Count, straight: Size, length: Length, width: Length, span: Size) -> Layout {
  Layout {
    straight: Block { count: straight, per_row: span / length, along: length, deep: width },
    turned: Block { count: count - straight, per_row: span / width, along: width, deep: length },
    is_crosswise: false,
  }
}
