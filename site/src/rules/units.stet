// Lengths are whole millimetres and weights are whole grams, so no sum is ever rounded.

// Ten metres and ten tonnes are beyond any lorry, so a larger figure is a slip of the pen.
pub type Length = Int where 1 <= it <= 10_000
pub type Grams = Int where 0 <= it <= 10_000_000

// How many cartons there are in one layer.
pub type Count = Int where 1 <= it <= 999

// A rectangle seen from above. Its length runs along the pallet's length.
pub data Footprint { length: Int, width: Int }

pub fn Footprint.area(self) -> Int { @length * @width }

// How far this sticks out on each side when it's centred on `base`, in the worse direction. Half a
// millimetre counts as a whole one. It's negative if there's room to spare all round.
pub fn Footprint.overhang(self, base: Footprint) -> Int {
  claim 2 * result >= @length - base.length and 2 * result >= @width - base.width
  claim 2 * result <= @length - base.length + 1 or 2 * result <= @width - base.width + 1

  max(@length - base.length, @width - base.width).ceil_div(2)
}

pub fn Footprint.is_worse_across(self, base: Footprint) -> Bool {
  @width - base.width > @length - base.length
}

pub fn Footprint.describe(self) -> Text { "{@length} × {@width} mm" }

pub fn kg(grams: Int) -> Text {
  require grams >= 0

  figure = "{grams / 1000}.{(grams % 1000).zero_pad(3)}"
  "{figure.without_trailing_zeros()} kg"
}

expect kg(0) == "0 kg"
expect kg(120_000) == "120 kg"
expect kg(9_050) == "9.05 kg"
expect Footprint { length: 1000, width: 851 }.overhang(Footprint { length: 1200, width: 800 }) == 26
