// The house limits, which every pallet is held to.
import json { Json }
import ./units { Footprint, Length }

pub type Allowance = Int where 0 <= it <= 10_000

// Lengths are in millimetres. `max_height` and `max_kg` include the pallet itself. `max_overhang`
// is measured past the deck, and `max_ledge` past the layer beneath.
pub data Limits {
  max_height: Length = 1600,
  max_kg: Allowance = 750,
  max_overhang: Allowance = 20,
  max_ledge: Allowance = 150,
  deck_length: Length = 1200,
  deck_width: Length = 1000,
  deck_height: Length = 150,
  deck_kg: Allowance = 25,
}

pub Limits is Json

pub fn Limits.deck(self) -> Footprint { Footprint { length: @deck_length, width: @deck_width } }

pub table Setting | label: Str                        | hint: Str                | unit: Str {
  max_height      | "Greatest height"                 | "from the floor"         | "mm"
  max_kg          | "Greatest weight"                 | "with the pallet itself" | "kg"
  max_overhang    | "Overhang past the deck"          | "on each side"           | "mm"
  max_ledge       | "Overhang past the layer beneath" | "on each side"           | "mm"
  deck_length     | "Deck length"                     | "unless a heading says"  | "mm"
  deck_width      | "Deck width"                      | "unless a heading says"  | "mm"
  deck_height     | "Pallet height"                   | "when it's empty"        | "mm"
  deck_kg         | "Pallet weight"                   | "when it's empty"        | "kg"
}

pub fn Limits.get(self, setting: Setting) -> Int {
  match setting {
    :max_height => @max_height
    :max_kg => @max_kg
    :max_overhang => @max_overhang
    :max_ledge => @max_ledge
    :deck_length => @deck_length
    :deck_width => @deck_width
    :deck_height => @deck_height
    :deck_kg => @deck_kg
  }
}

// It's none if the figure is outside the setting's range.
pub fn Limits.with_setting(self, setting: Setting, figure: Int) -> Limits? {
  claim if 1 <= figure <= 10_000 { result is not none }
  claim if result is some(changed) {
    every other: Setting {
      changed.get(other) == if other == setting { figure } else { @get(other) }
    }
  }

  var limits = self
  match setting {
    :max_height => limits.max_height = try Length.of(figure)
    :max_kg => limits.max_kg = try Allowance.of(figure)
    :max_overhang => limits.max_overhang = try Allowance.of(figure)
    :max_ledge => limits.max_ledge = try Allowance.of(figure)
    :deck_length => limits.deck_length = try Length.of(figure)
    :deck_width => limits.deck_width = try Length.of(figure)
    :deck_height => limits.deck_height = try Length.of(figure)
    :deck_kg => limits.deck_kg = try Allowance.of(figure)
  }

  limits
}
