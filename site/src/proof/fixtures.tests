import ../notation/cartons { read_cartons }
import ../notation/sheet { read_sheet }
import ../rules/limits { Limits }
import ./pallet { Pallet }

pub const stock = """
  tins 400x300x200 10kg holds 100kg
  pasta 400x300x200 5kg holds 20kg
  crisps 400x300x200 1kg holds 4kg
  """

pub fn pallets(sheet: Str, limits: Limits = Limits {}) -> List<Pallet> {
  read_sheet(sheet, read_cartons(stock), limits.deck()).map(section => Pallet(section, limits))
}
