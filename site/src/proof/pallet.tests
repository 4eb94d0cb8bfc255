import ./fixtures { pallets, verdicts }

test "each pallet gets its own verdict" {
  sheet = """
    Pallet A
    8 tins stop 2
    8 crisps stop 1
    Pallet B
    8 crisps stop 1
    8 tins stop 1
    Pallet C
    8 tins stop 1
    8 tnis stop 1
    Pallet D
    """

  expect verdicts(sheet) == [:sound, :faulty, :queried, :empty]
}

test "a layer is laid out for its own pallet's deck" {
  expect verdicts("Pallet A 1600x600\n8 tins @1\nPallet B\n8 tins @1") == [:sound, :sound]
}

test "a layer that just reaches the weight limit isn't the one blamed" {
  // With the pallet's 25 kg, the pasta brings it to exactly 750 kg.
  pallet = pallets("10 tins @1\n".repeat(7) + "5 pasta @1\n1 crisps @1")[0]
  too_heavy = pallet.faults.filter(fault => fault.kind == :too_heavy)
  expect too_heavy.map(fault => pallet.blamed_layer(fault)) == [8]
}
