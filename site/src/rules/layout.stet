// A sheet says how many cartons are in a layer, but not how they lie. This finds the pattern that a
// loader would use: plain rows, with some rows turned a quarter if that overhangs less.
import ./units { Count, Footprint, Length }

// Rows of cartons that all face one way. Each carton takes `along` of its row, and is `deep`.
type Block { count: Size, per_row: Size, along: Length, deep: Length }
  claim @count == 0 or (@count <= 999 and @per_row >= 1)

fn Block.rows(self) -> Int {
  if @count == 0 { 0 } else { @count.ceil_div(@per_row) }
}

fn Block.span(self) -> Int { min(@count, @per_row) * @along }
fn Block.depth(self) -> Int { @rows() * @deep }

// The rows run along the pallet, or across it if the layout `is_crosswise`.
pub type Layout { straight: Block, turned: Block, is_crosswise: Bool }
  claim @turned.along == @straight.deep and @turned.deep == @straight.along

// Whether this lays out just so many cartons, of just this size, whichever side is given first.
pub spec fn Layout.is_of(self, count: Count, length: Length, width: Length) -> Bool {
  @count() == count
    and @straight.along == max(length, width)
    and @straight.deep == min(length, width)
}

pub fn Layout.count(self) -> Int { @straight.count + @turned.count }

pub fn Layout.footprint(self) -> Footprint {
  span = max(@straight.span(), @turned.span())
  depth = @straight.depth() + @turned.depth()
  if @is_crosswise { return Footprint { length: depth, width: span } }
  Footprint { length: span, width: depth }
}

// The widths of the cartons that make the layer's outline, from the pallet's side or from its end.
pub fn Layout.faces(self, is_from_end: Bool) -> List<Int> {
  if is_from_end != @is_crosswise {
    return List.filled(@straight.rows(), Int(@straight.deep))
      + List.filled(@turned.rows(), Int(@turned.deep))
  }

  widest = if @straight.span() >= @turned.span() { @straight } else { @turned }
  List.filled(min(widest.count, widest.per_row), Int(widest.along))
}

// Where one carton lies, measured from a corner of its layer's footprint.
pub data Spot { x: Int, y: Int, length: Int, width: Int }

pub fn Spot.flipped(self) -> Spot { Spot { x: @y, y: @x, length: @width, width: @length } }

pub spec fn Spot.measures(self, length: Int, width: Int) -> Bool {
  (@length == length and @width == width) or (@length == width and @width == length)
}

spec fn Spot.is_within(self, outline: Footprint) -> Bool {
  0 <= @x <= outline.length - @length and 0 <= @y <= outline.width - @width
}

spec fn Spot.is_clear_of(self, other: Spot) -> Bool {
  @x + @length <= other.x
    or other.x + other.length <= @x
    or @y + @width <= other.y
    or other.y + other.width <= @y
}

// Each of these is inside the outline, and no two overlap.
pub spec fn all_fit(spots: [Spot], outline: Footprint) -> Bool {
  every at, spot in spots {
    spot.is_within(outline) and every earlier in 0..at { spots[earlier].is_clear_of(spot) }
  }
}

pub fn Layout.spots(self) -> List<Spot> {
  claim result.size == @count()
  claim every spot in result { spot.measures(@straight.along, @straight.deep) }
  claim all_fit(result, @footprint())

  span = max(@straight.span(), @turned.span())
  spots = @straight.spots(span, 0) + @turned.spots(span, @straight.depth())
  if @is_crosswise { spots.map(spot => spot.flipped()) } else { spots }
}

// Each row is centred in `span`, and the first is at `start`.
fn Block.spots(self, span: Int, start: Size) -> List<Spot> {
  proved require span >= @span()
  spec outline = Footprint { length: span, width: start + @depth() }
  claim result.size == @count and all_fit(result, outline)
  claim every spot in result {
    spot.y >= start and spot.length == @along and spot.width == @deep
  }

  var spots = List<Spot>()
  for row in 0..@rows() {
    invariant spots.size == min(@count, row * @per_row) and all_fit(spots, outline)
    invariant every spot in spots { spot.length == @along and spot.width == @deep }

    in_row = min(@per_row, @count - row * @per_row)
    (inset, y) = ((span - in_row * @along) / 2, start + row * @deep)
    for place in 0..in_row {
      invariant spots.size == row * @per_row + place and all_fit(spots, outline)
      invariant every spot in spots {
        start <= spot.y <= y - @deep or (spot.y == y and spot.x <= inset + (place - 1) * @along)
      }

      spots.push(Spot { x: inset + place * @along, y, length: @along, width: @deep })
    }
  }

  spots
}

// The least overhang comes first, then plain rows, and then the most compact shape.
fn Layout.rank(self, deck: Footprint) -> (Int, Bool, Int, Int) {
  footprint = @footprint()
  overhang = footprint.overhang(deck)
  (max(overhang, 0), @straight.count > 0 and @turned.count > 0, overhang, footprint.area())
}

pub fn arrange(count: Count, length: Length, width: Length, deck: Footprint) -> Layout {
  claim result.is_of(count, length, width)

  // A square deck favours neither way round, but layers that lay across each other would overhang.
  claim if deck.length == deck.width { result.footprint().length >= result.footprint().width }

  best = best_of_all(count, max(length, width), min(length, width), deck)
  outline = best.footprint()
  if deck.length != deck.width or outline.length >= outline.width { return best }
  Layout { ..best, is_crosswise: not best.is_crosswise }
}

// Which of a carton's length and width she lists first never changes how it's laid.
pub proof fn listing_order_is_ignored(
  count: Count,
  length: Length,
  width: Length,
  deck: Footprint,
) {
  claim arrange(count, length, width, deck) == arrange(count, width, length, deck)
}

// Ties go to the first layout that's tried, so from here on `length` is always the longer side.
fn best_of_all(count: Count, length: Length, width: Length, deck: Footprint) -> Layout {
  proved require length >= width
  claim result.is_of(count, length, width)

  var best = in_rows(count, count, length, width, length)
  for per_row in 1..=count {
    for side in [length, width] {
      found = best_within(per_row * side, count, length, width, deck)
      if found.rank(deck) < best.rank(deck) { best = found }
    }
  }

  best
}

// The best layout whose rows are no longer than `span`, which has room for at least one carton.
fn best_within(span: Size, count: Count, length: Length, width: Length, deck: Footprint) -> Layout {
  proved require length >= width and span >= width
  claim result.is_of(count, length, width)

  per_row = span / length
  most_rows = if per_row == 0 { 0 } else { count.ceil_div(per_row) }
  var best = in_rows(count, min(most_rows * per_row, count), length, width, span)
  for rows in 0..=most_rows {
    lengthwise = in_rows(count, min(rows * per_row, count), length, width, span)
    crosswise = Layout { ..lengthwise, is_crosswise: true }
    if lengthwise.rank(deck) < best.rank(deck) { best = lengthwise }
    if crosswise.rank(deck) < best.rank(deck) { best = crosswise }
  }

  best
}

// Lays `straight` of the cartons end to end, and the rest side by side.
fn in_rows(count: Count, straight: Size, length: Length, width: Length, span: Size) -> Layout {
  proved require length >= width and straight <= count
  proved require (straight == 0 or span >= length) and (straight == count or span >= width)
  claim result.is_of(count, length, width)

  Layout {
    straight: Block { count: straight, per_row: span / length, along: length, deep: width },
    turned: Block { count: count - straight, per_row: span / width, along: width, deep: length },
    is_crosswise: false,
  }
}
