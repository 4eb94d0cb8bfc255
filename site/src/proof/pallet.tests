import ./fixtures { pallets }

fn verdicts(sheet: Str) -> List<Verdict> { pallets(sheet).map(pallet => pallet.verdict()) }

test "each pallet gets its own verdict" {
  sheet = """
    Pallet A
    8 tins stop 2
    8 crisps stop 1
    Pallet B
    8 crisps stop 1
    8 tins stop 1
    Pallet C
    8 tins stop 1
    8 tnis stop 1
    Pallet D
    """

  expect verdicts(sheet) == [:sound, :faulty, :queried, :empty]
}

test "a slip in a layer's line never makes that layer vanish from a sound pallet" {
  line = "8 tins for stop 1"
  at = each(1..line.size)
  slipped = line[..at] + each("", "#", ":", "x", "?", "\n", " ") + line[at + 1..]
  pallet = pallets("8 tins for stop 1\n{slipped}")[0]
  expect pallet.verdict() != :sound or pallet.load.layers.size == 2
}
