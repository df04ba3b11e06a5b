// The standing orders, which come in every half hour until there's no time left to bake them.
import ./clock { hour, minute }
import ./recipes { Recipe }

const interval = 30 * minute
const last_orders = 5 * hour + 30 * minute

// Loaves keep, so they're wanted first. Pastries are best when they're baked last.
type Watch = early | middle | late

table usual_batches(recipe: Recipe, watch: Watch) -> Size {
  :sourdough | :early  => 14
  :sourdough | :middle => 4
  :sourdough | :late   => 0
  :baguette  | :early  => 9
  :baguette  | _       => 8
  :tin_loaf  | :early  => 12
  :tin_loaf  | :middle => 6
  :tin_loaf  | :late   => 2
  :croissant | :early  => 4
  :croissant | :middle => 9
  :croissant | :late   => 15
  :milk_bun  | :early  => 9
  :milk_bun  | _       => 12
  :swirl     | :early  => 6
  :swirl     | :middle => 9
  :swirl     | :late   => 13
}

// How many batches of a recipe are ordered at this very tick. `percent` is of the usual amount.
pub fn orders_at(time: Int, recipe: Recipe, percent: Size) -> Size {
  elapsed = clock.since_dusk(time)
  if elapsed % interval != 0 or elapsed > last_orders { return 0 }
  (usual_batches(recipe, Watch.all[elapsed / (2 * hour)]) * percent + 50) / 100
}

expect orders_at(0, :sourdough, 100) == 14
expect orders_at(1, :sourdough, 100) == 0
expect orders_at(clock.day + last_orders, :croissant, 120) == 18
expect orders_at(last_orders + interval, :croissant, 100) == 0
