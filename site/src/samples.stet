// Sample sheets, each with mistakes that teach something.
import json { Json }

// A sheet, and the carton list that goes with it.
pub data Job { sheet: Text = "", cartons: Text = "" }
pub Job is Json

// Each folder holds a job, so looking at a sample never disturbs the dispatcher's own work.
pub table Folder | title: Str            | lesson: Str {
  own            | "My sheets"           | "Paste your own here"
  monday         | "Monday's run"        | "Two mistakes, and a swap for each"
  kerbside       | "Trouble at the kerb" | "Fine on the dock, crushed on the way"
  tight          | "A tight fit"         | "Overhang, height and weight"
  next_door      | "Room next door"      | "No swap helps, but a move does"
  hurried        | "Written in a hurry"  | "What's forgiven, and what's queried"
}

pub Folder is Json

pub fn Folder.original(self) -> Job {
  match self {
    :own => Job {}
    :monday => Job { sheet: monday, cartons }
    :kerbside => Job { sheet: kerbside, cartons }
    :tight => Job { sheet: tight, cartons }
    :next_door => Job { sheet: next_door, cartons }
    :hurried => Job { sheet: hurried, cartons }
  }
}

const cartons = """
  # name, size, weight, stacking limit
  tinned tomatoes 400x300x130 10kg holds 120kg
  cherry tomatoes 400x300x110 3kg holds 15kg
  flour 400x300x200 12kg holds 90kg
  olive oil 300x200x280 9.2kg holds 60kg
  pasta 400x300x220 6kg holds 30kg
  apples 600x400x180 13kg holds 80kg
  lettuce 600x400x220 5kg holds 14kg
  eggs 400x300x240 7.5kg holds 12kg
  crisps 400x300x280 1.5kg holds 5kg

  """

const monday = """
  # Monday, van 3. Bottom layer first.
  Route: Corner Deli, Hill School, Bay Hotel

  Pallet A
  8 tinned tomatoes for Bay Hotel
  8 eggs for Hill School
  8 pasta for Hill School
  8 flour for Hill School
  6 crisps for Corner Deli

  Pallet B
  8 pasta for Corner Deli
  4 apples for Hill School
  16 olive oil for Bay Hotel

  Pallet C
  10 flour for Bay Hotel
  5 apples for Hill School
  4 lettuce for Corner Deli

  """

const kerbside = """
  # Nothing here is crushed on the dock.
  # Turn the pages to follow the van.
  Route: Quay Cafe, Mill Bakery, The Plough

  Pallet A
  10 tinned tomatoes for The Plough
  10 flour for Quay Cafe
  8 pasta for The Plough
  8 crisps for Mill Bakery

  Pallet B
  6 eggs for The Plough
  6 pasta for Mill Bakery
  3 olive oil for The Plough

  """

const tight = """
  # No swap will mend these. Try a move,
  # or change a count or a house limit.
  Route: Market Hall, County Hospital

  Pallet A (euro)
  8 flour for County Hospital
  5 apples for County Hospital
  8 pasta for Market Hall

  Pallet B
  20 olive oil for County Hospital
  20 olive oil for County Hospital
  10 flour for County Hospital
  10 flour for Market Hall
  10 flour for Market Hall
  10 pasta for Market Hall
  10 crisps for Market Hall

  Pallet C
  4 tinned tomatoes for County Hospital
  10 pasta for Market Hall

  """

const next_door = """
  # No swap helps here, but moves do.
  # Carets show where the lines would go.
  Route: Corner Deli, Hill School

  Pallet A
  8 eggs for Hill School
  10 flour for Corner Deli  # side door

  Pallet B
  10 tinned tomatoes for Hill School
  8 crisps for Corner Deli

  Pallet C
  10 flour for Hill School
  10 flour for Hill School
  8 pasta for Hill School
  8 pasta for Corner Deli
  8 pasta for Corner Deli
  8 crisps for Corner Deli
  6 crisps for Corner Deli

  Pallet D chilled
  # These can't join an ambient pallet.
  4 lettuce for Hill School
  5 apples for Corner Deli

  """

const hurried = """
  Driver: Sam
  route: Luigi's -> Park Kiosk -> Ferry Inn

  PALLET 1
  1. 10x Flour -> ferry
  2. tinned tomatoes x 10 (stop 3)
  3. Kiosk: 5 cases of apples
  4. 8 eggs @ luigis  # ring the bell

  PALLET 2
  - 10 fluor for Ferry Inn
  - 8 tomatoes for Park Kiosk
  - 8 pasta for Park Kiosk
  - lettuce for Luigi's
  - 6 crisps

  """
