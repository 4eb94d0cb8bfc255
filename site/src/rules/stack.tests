import ./fixtures { crisps, pasta, tins }

test "a layer carries everything above it, and not itself" {
  stack = [pasta(8, 1), tins(8, 1), tins(8, 1), crisps(8, 1)]
  expect overload(stack, 0) == 8_000  // It carries 80 + 80 + 8 kg, and bears 8 × 20 kg.
  expect overload(stack[..3], 0) == 0
  expect overload(stack, 3) == 0
}

test "a small layer presses only on the cartons under it" {
  // Shared among all eight, 20 kg would do no harm.
  expect overload([crisps(8, 1), tins(2, 1)], 0) == 12_000
}

test "a ledge is measured from the layer beneath" {
  stack = [tins(4, 1), tins(10, 1), tins(8, 1)]
  expect [ledge(stack, 0), ledge(stack, 1), ledge(stack, 2)] == [0, 200, 0]
}
