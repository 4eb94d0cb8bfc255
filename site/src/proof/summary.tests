import ../rules/limits { Limits }
import ./fixtures { pallets }

fn summary(sheet: Str) -> Text? {
  summarize(pallets(sheet)).map(it => "{it.headline}: {it.detail}")
}

expect summary(each("", "# Monday", "Route: Deli")) is none

expect summary("# Monday\nPallet A\n8 tins @1")
  == "Passed for loading: 1 pallet followed through every stop, with no faults."

expect summary("Pallet A\n12 tins @1\nPallet B\nPallet C\n8 tins @1")
  == "Returned for correction: 1 fault and 1 empty pallet, with 1 of 3 pallets sound."

expect summary("hello") == "Returned for correction: 1 query."

test "a query above the first pallet holds the sheet back" {
  expect summary("8 tnis @1\nPallet A\n8 tins @1")
    == "Returned for correction: 1 query, with 1 of 1 pallet sound."
}

test "a remark above the first pallet isn't counted as a deck that's too heavy" {
  sheet = pallets("# Monday\nPallet A\n8 tins @1", limits: Limits { max_kg: 10 })
  expect summarize(sheet)?.detail == "1 fault, with 0 of 1 pallet sound."
}
