// The house limits, which every pallet is held to.
import json { Json }
import ./units { Footprint, Length }

pub type Allowance = Int where 0 <= it <= 10_000

// Lengths are in millimetres. `max_height` and `max_kg` include the pallet itself. `max_overhang`
// is measured past the deck, and `max_ledge` past the layer beneath.
pub data Limits {
  max_height: Length = 1600,
  max_kg: Allowance = 750,
  max_overhang: Allowance = 20,
  max_ledge: Allowance = 150,
  deck_length: Length = 1200,
  deck_width: Length = 1000,
  deck_height: Length = 150,
  deck_kg: Allowance = 25,
}

pub Limits is Json

pub fn Limits.deck(self) -> Footprint { Footprint { length: @deck_length, width: @deck_width } }
