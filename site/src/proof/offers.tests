import ../notation/cartons { read_cartons }
import ./fixtures { sample_cartons, stock }

test "a swap that's no longer on offer is refused" {
  swap = Swap { lower: 0, upper: 1 }
  expect accept_swap(
    "8 tins stop 1\n8 crisps stop 1",
    read_cartons(stock),
    Limits {},
    each(0, 1),
    swap,
  ) is none
}

test "a move that's no longer on offer is refused" {
  sheet = """
    Route: Corner Deli, Hill School
    Pallet A
    8 eggs for School
    10 flour for Deli # side door
    Pallet B
    10 tinned tomatoes for School
    8 crisps for Deli
    """

  move = Move { from: each(1, 2, 3), layer: 0, to: :onto(2, 1) }
  expect accept_move(sheet, read_cartons(sample_cartons), Limits {}, move) is none
}
