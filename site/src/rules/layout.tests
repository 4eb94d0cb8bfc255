const deck = Footprint { length: 1200, width: 1000 }

type Few = Int where 1 <= it <= 30
type Side = Int where 50 <= it <= 1500

expect arrange(8, 400, 300, deck).footprint() == Footprint { length: 1200, width: 800 }
expect arrange(4, 400, 300, deck).footprint() == Footprint { length: 800, width: 600 }
expect arrange(12, 400, 300, deck).footprint() == Footprint { length: 1200, width: 1200 }

test "ten cartons fit only if one row is turned" {
  expect arrange(10, 400, 300, deck).footprint() == deck
}

test "each carton has its own spot inside the footprint" (count: Few, length: Side, width: Side) {
  layout = arrange(count, length, width, deck)
  (spots, footprint) = (layout.spots(), layout.footprint())
  expect spots.size == count
  for i, a in spots {
    expect (a.length, a.width) == (length, width) or (a.width, a.length) == (length, width)
    expect 0 <= a.x <= footprint.length - a.length and 0 <= a.y <= footprint.width - a.width
    for b in spots[..i] {
      is_beside = a.x + a.length <= b.x or b.x + b.length <= a.x
      expect is_beside or a.y + a.width <= b.y or b.y + b.width <= a.y
    }
  }
}

// An outline that was too large would hide the ledge of the layer above it.
test "the cartons reach every side of their outline" (count: Few, length: Side, width: Side) {
  layout = arrange(count, length, width, deck)
  (spots, outline) = (layout.spots(), layout.footprint())
  expect spots.any(it => it.x == 0) and spots.any(it => it.x + it.length == outline.length)
  expect spots.any(it => it.y == 0) and spots.any(it => it.y + it.width == outline.width)
}

test "no plain grid overhangs less" (count: Few, length: Side, width: Side, columns: Few) {
  found = arrange(count, length, width, deck).footprint().overhang(deck)
  for (along, deep) in [(length, width), (width, length)] {
    grid = Footprint { length: columns * along, width: count.ceil_div(columns) * deep }
    expect found <= max(grid.overhang(deck), 0)
  }
}

test "the most cartons can be laid out, of the least size or the greatest" {
  (length, width) = (each(1, 10_000), each(1, 10_000))
  expect arrange(999, length, width, deck).spots().size == 999
}
