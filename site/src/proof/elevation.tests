import ./fixtures { pallets }

fn last_drawing(sheet: Str) -> Elevation {
  pallet = pallets(sheet)[0]
  illustrate(pallet, pallet.faults[pallet.faults.size - 1])
}

test "the side pile is drawn on the ground, upside down" {
  drawing = last_drawing("8 tins @1\n8 pasta @2\n8 crisps @2")
  expect drawing.deck is none
  expect drawing.tiers.map(it => "{it.caption} {it.bottom} {it.accent.name} {it.is_crushed}")
    == ["8 crisps 0 faulty true", "8 pasta 200 pressing false"]
}

test "only later stops are lifted off a buried layer" {
  expect last_drawing("8 tins @2\n8 tins @3\n8 tins @1").tiers.map(it => it.accent)
    == [:faulty, :lifted, :plain]
}

test "an overhang across the pallet is seen from its end" {
  drawing = last_drawing("12 tins @1")
  expect drawing.is_across and drawing.deck?.width == 1000 and drawing.tiers[0].width() == 1200
  expect drawing.guide == :edges(1000, 100)
}

test "a layer is drawn as wide as it was measured" {
  pallet = pallets("{each(1..=25)} tins @1")[0]
  is_across = each(false, true)
  drawn = Elevation(pallet, [0], is_across: is_across).tiers[0].width()
  expect drawn == extent(pallet.load.layers[0].footprint(), is_across)
}

test "a stop's scenes show what's lifted, and a crush only once it has happened" {
  scenes = scenes_at(pallets("8 tins @3\n8 tins @1\n8 pasta @2\n8 crisps @2")[0], 1)
  expect scenes[0].1.tiers.map(it => it.accent) == [:plain, :delivered, :lifted, :lifted]
  expect scenes.map(scene => scene.1.tiers.find_where(it => it.is_crushed)) == [none, 0, 2]
}
