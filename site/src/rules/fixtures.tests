// Cartons with round figures, so that the tests' sums can be checked by eye.
import ./stack { Carton, Layer, Stop }
import ./units { Count, Footprint, Grams }

pub const deck = Footprint { length: 1200, width: 1000 }

fn carton(name: Str, weight: Grams, bears: Grams) -> Carton {
  Carton { name, length: 400, width: 300, height: 200, weight, bears }
}

pub fn tins(count: Count, stop: Stop) -> Layer {
  Layer(carton("tins", 10_000, 100_000), count, stop, deck)
}

pub fn pasta(count: Count, stop: Stop) -> Layer {
  Layer(carton("pasta", 5_000, 20_000), count, stop, deck)
}

pub fn crisps(count: Count, stop: Stop) -> Layer {
  Layer(carton("crisps", 1_000, 4_000), count, stop, deck)
}
