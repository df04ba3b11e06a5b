// What the bakery makes, and how long each thing may spend in each place.
import ./clock { minute }

// A batch is a train of this many trays, which ride nose to tail.
pub const trays_per_batch = 6

// Every batch goes through these, in this order.
pub table Stage | verb: Str | station: Str     | stations: Str {
  mix           | "Mix"     | "mixer"          | "Mixers"
  rise          | "Rise"    | "rising room"    | "Rising rooms"
  bake          | "Bake"    | "oven"           | "Ovens"
  cool          | "Cool"    | "cooling spiral" | "Cooling spirals"
  ship          | "Ship"    | "dock"           | "Docks"
}

pub fn Stage.previous(self) -> Stage? { Stage.all.get(Int(self) - 1) }

pub fn Stage.next(self) -> Stage? { Stage.all.get(Int(self) + 1) }

pub table Heat | celsius: Int {
  gentle       | 180
  medium       | 210
  fierce       | 240
}

pub type Family = loaf | bun | pastry

pub table Recipe | title: Str        | family: Family | heat: Heat | per_tray: Int {
  sourdough      | "Sourdough"       | :loaf          | :fierce    | 1
  baguette       | "Baguettes"       | :loaf          | :fierce    | 3
  tin_loaf       | "Tin loaves"      | :loaf          | :medium    | 2
  croissant      | "Croissants"      | :pastry        | :medium    | 2
  milk_bun       | "Milk buns"       | :bun           | :gentle    | 4
  swirl          | "Cinnamon swirls" | :pastry        | :gentle    | 4
}

pub fn Recipe.pieces(self) -> Int { @per_tray * trays_per_batch }

// A length of time in ticks, from the least that will do to the most that does no harm.
pub data Limits { least: Int, most: Int }

fn minutes(least: u8, most: u8) -> Limits {
  Limits { least: Int(least) * minute, most: Int(most) * minute }
}

// A spiral is one belt that runs at one speed, so everything cools for the same time.
pub table stay_limits(recipe: Recipe, stage: Stage) -> Limits {
  :sourdough or :tin_loaf | :mix  => minutes(6, 8)
  _                       | :mix  => minutes(4, 6)
  :sourdough              | :rise => minutes(50, 62)
  :baguette               | :rise => minutes(36, 44)
  :tin_loaf               | :rise => minutes(42, 52)
  :croissant              | :rise => minutes(34, 40)
  :milk_bun               | :rise => minutes(24, 30)
  :swirl                  | :rise => minutes(28, 35)
  :sourdough              | :bake => minutes(33, 36)
  :baguette               | :bake => minutes(20, 22)
  :tin_loaf               | :bake => minutes(28, 31)
  :croissant              | :bake => minutes(16, 18)
  :milk_bun               | :bake => minutes(15, 17)
  :swirl                  | :bake => minutes(17, 19)
  _                       | :cool => minutes(20, 20)
  _                       | :ship => minutes(1, 1)
}

// The longest that a tray may ride the belts on its way to a stage. Dough goes on rising there, and
// a pastry's butter softens.
pub table longest_ride(family: Family, to: Stage) -> Int {
  _       | :mix  => 0
  :loaf   | :rise => 12 * minute
  _       | :rise => 9 * minute
  :loaf   | :bake => 20 * minute
  :bun    | :bake => 17 * minute
  :pastry | :bake => 14 * minute
  :loaf   | :cool => 20 * minute
  _       | :cool => 17 * minute
  _       | :ship => 20 * minute
}

// An oven has to stand empty for this long to go from one heat to another.
pub fn changeover(from: Heat, to: Heat) -> Int { (from.celsius - to.celsius).abs() / 10 * minute }

expect changeover(:gentle, :fierce) == 6 * minute
expect changeover(:medium, :gentle) == 3 * minute

claim every recipe: Recipe {
  every stage: Stage {
    0 < stay_limits(recipe, stage).least <= stay_limits(recipe, stage).most
  }
}
